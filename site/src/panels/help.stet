// The dialog that explains the game. Its pictures are real splashes.
import widgets/dialog
import widgets/shortcuts
import ../keys
import ../rules/aim { Aim }
import ../rules/point { Point }
import ../rules/polygon { Edge }
import ../rules/splash { Splash }
import ../scene/marks { Cross, Tag, Tick }
import ../scene/paint { Paint }
import ../scene/paths

const commands = keys.anywhere + keys.on_the_wall

pub view Help(on.close) {
  <dialog.Dialog class="sheet-of-paper" aria-label="Rules" on.close={on.close()}>
    <header>
      <h2>"How to play"</h2>
      <button on.click={on.close()}>"Close"</button>
    </header>
    <p>"Color every patch, with no two neighbors alike, before the balloons run out."</p>
    <div class="lessons">
      <Lesson title="Click or tap to lob" text="A steep arc makes a round splash.">
        <Paint splash={Splash(:red, Aim(Point(180, 100)), 3)}/>
      </Lesson>
      <Lesson
        title="Drag to glance"
        text="A glancing arc makes a streak that drips. Drag down to the quay to call it off."
      >
        <Paint splash={Splash(:blue, Aim(Point(55, 80), sweep: Point(240, -30)), 5)}/>
      </Lesson>
      <Lesson
        title="Most paint wins"
        text="A patch takes the color that covers most of it, so one drip colors a bare patch. A tie changes nothing."
      >
        <rect class="pane paint-green" width="360" height="200"/>
        <Paint splash={Splash(:yellow, Aim(Point(330, 150)), 8)}/>
        <Paint splash={Splash(:green, Aim(Point(130, 100)), 2)}/>
      </Lesson>
      <Lesson
        title="Corners don't count"
        text="Neighbors share an edge, which flashes if they match. These four are fine."
      >
        <path class="pane paint-red" d="M0 0H150L185 105L0 80ZM185 105L360 90V200H205Z"/>
        <path class="pane paint-yellow" d="M150 0H360V90L185 105ZM0 80L185 105L205 200H0Z"/>
      </Lesson>
      <ForecastLessons/>
      <FingerLessons/>
    </div>
    <p id="about-links">
      "Every wall has a link, to try it again or to dare a friend. Open Choose a wall, and press "
      "Copy link to this wall. A link carries no paint and no score."
    </p>
    <div class="keyboard">
      <shortcuts.Sheet commands={commands}/>
    </div>
  </dialog.Dialog>
}

view ForecastLessons() {
  <Lesson
    title="See what it will do"
    text="While you aim, a dashed tag shows the color that a patch will take, and a line by the wall sums the throw up."
  >
    <path class="outline paint-blue" d={outline_at(Point(150, 100))}/>
    <Tag place={Point(270, 100)} color={:blue}/>
  </Lesson>
  <Lesson
    title="Crosses and ticks"
    text="A cross marks a border that will clash, and a tick marks a clash that will be mended."
  >
    <path class="pane paint-red" d="M0 0H120V200H0Z"/>
    <path class="pane paint-green" d="M120 0H240V200H120ZM240 0H360V200H240Z"/>
    <Tag place={Point(180, 100)} color={:red}/>
    <Cross edges={[Edge { from: Point(120, 0), to: Point(120, 200) }]}/>
    <Tick edges={[Edge { from: Point(240, 0), to: Point(240, 200) }]}/>
  </Lesson>
}

view FingerLessons() {
  <Lesson
    title="Line up by finger"
    text="A mouse or a pen throws as you let go. A finger's aim stays until you press Throw or Call it off."
  >
    <path class="outline paint-red" d={outline_at(Point(110, 100))}/>
    <rect class="key paint-red" x="210" y="70" width="130" height="60" rx="14"/>
    <text x="275" y="110">"Throw"</text>
  </Lesson>
  <Lesson
    title="Slide from the canal"
    text="Drag a finger on the canal or the quay, and the aim slides half as far."
  >
    <path class="outline paint-red" d={outline_at(Point(140, 80))}/>
    <rect class="canal" y="145" width="360" height="55"/>
    <path class="arrow" d="M140 80h100l-14 -12m14 12l-14 12"/>
    <path class="arrow on-canal" d="M80 172h200l-14 -12m14 12l-14 12"/>
  </Lesson>
}

fn outline_at(target: Point) -> Text { paths.of_polygon(Splash(:red, Aim(target), 3).body) }

view Lesson(title: Str, text: Str, children: view()) {
  <figure>
    <svg viewBox="0 0 360 200" aria-hidden="true">children()</svg>
    <figcaption><h3>{title}</h3>{text}</figcaption>
  </figure>
}
