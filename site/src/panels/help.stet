// The dialog that explains the game. Its pictures are real splashes.
import widgets/dialog
import widgets/shortcuts
import ../keys
import ../rules/aim { Aim }
import ../rules/point { Point }
import ../rules/splash { Splash }
import ../scene/paint { Paint }

const commands = keys.anywhere + keys.on_the_wall

pub view Help(on.close) {
  <dialog.Dialog class="sheet-of-paper" aria-label="Rules" on.close={on.close()}>
    <header>
      <h2>"How to play"</h2>
      <button on.click={on.close()}>"Close"</button>
    </header>
    <p>"Color every patch, with no two neighbors alike, before the balloons run out."</p>
    <div class="lessons">
      <Lesson title="Tap to lob" text="A steep arc makes a round splash.">
        <Paint splash={Splash(:red, Aim(Point(180, 100)), 3)}/>
      </Lesson>
      <Lesson
        title="Drag to glance"
        text="A glancing arc makes a streak that drips. Drag down to the quay to call it off."
      >
        <Paint splash={Splash(:blue, Aim(Point(55, 80), sweep: Point(240, -30)), 5)}/>
      </Lesson>
      <Lesson
        title="Most paint wins"
        text="A patch takes the color that covers most of it, so one drip colors a bare patch. A tie changes nothing."
      >
        <rect class="pane paint-green" width="360" height="200"/>
        <Paint splash={Splash(:yellow, Aim(Point(330, 150)), 8)}/>
        <Paint splash={Splash(:green, Aim(Point(130, 100)), 2)}/>
      </Lesson>
      <Lesson
        title="Corners don't count"
        text="Neighbors share an edge, which flashes if they match. These four are fine."
      >
        <path class="pane paint-red" d="M0 0H150L185 105L0 80ZM185 105L360 90V200H205Z"/>
        <path class="pane paint-yellow" d="M150 0H360V90L185 105ZM0 80L185 105L205 200H0Z"/>
      </Lesson>
    </div>
    <div class="keyboard">
      <shortcuts.Sheet commands={commands}/>
    </div>
  </dialog.Dialog>
}

view Lesson(title: Str, text: Str, children: view()) {
  <figure>
    <svg viewBox="0 0 360 200" aria-hidden="true">children()</svg>
    <figcaption><h3>{title}</h3>{text}</figcaption>
  </figure>
}
