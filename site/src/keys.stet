// The keyboard's commands. The help sheet is drawn from the same lists.
import widgets/shortcuts { Command, Listener }
import ./aiming
import ./panels/sheets
import ./play
import ./rules/color { Color }
import ./rules/point { Point }

pub type Action = pick(Color) | move(Point) | stretch(Point) | throw | cancel | help

pub const anywhere: List<Command<Action>> = [
  Command { id: :pick(:red), label: "Red", keys: "1" },
  Command { id: :pick(:yellow), label: "Yellow", keys: "2" },
  Command { id: :pick(:green), label: "Green", keys: "3" },
  Command { id: :pick(:blue), label: "Blue", keys: "4" },
  Command { id: :move(Point(-12, 0)), label: "Aim left", keys: "left" },
  Command { id: :move(Point(12, 0)), label: "Aim right", keys: "right" },
  Command { id: :move(Point(0, -12)), label: "Aim up", keys: "up" },
  Command { id: :move(Point(0, 12)), label: "Aim down", keys: "down" },
  Command { id: :stretch(Point(-28, 0)), label: "Streak left", keys: "shift+left" },
  Command { id: :stretch(Point(28, 0)), label: "Streak right", keys: "shift+right" },
  Command { id: :stretch(Point(0, -28)), label: "Streak up", keys: "shift+up" },
  Command { id: :stretch(Point(0, 28)), label: "Streak down", keys: "shift+down" },
  Command { id: :help, label: "Help", keys: "?" },
  Command { id: :cancel, label: "Call it off", keys: "escape" },
]

// Elsewhere, Space presses the button that has the focus.
pub const on_the_wall: List<Command<Action>> = [
  Command { id: :throw, label: "Throw", keys: "space" },
]

var listener = Listener()

pub fn handle(event: KeyEvent, commands: [Command<Action>]) {
  // A Space that's still held from the last throw mustn't press the result's button.
  if event.repeat and event.key == " " {
    event.prevent_default()
    return
  }

  chosen = @listener.press(event, commands) else return
  match chosen {
    :pick(color) => play.pick(color)
    :move(step) => aiming.nudge(target_step: step)
    :stretch(step) => aiming.nudge(sweep_step: step)
    :throw => aiming.throw()
    :cancel => aiming.drop_aim()
    :help => sheets.open(:help)
  }

  is_lining_up = chosen is :pick(_) | :move(_) | :stretch(_)
  if is_lining_up and play.outcome == :playing { Window.focus("scene") }
}
