// How the game ended. It takes the tray's place, so the wall stays in view.
import ../play
import ./stars { Stars }

pub view Verdict() {
  <section class="panel verdict" aria-label="Result">
    if play.outcome == :won { <Won/> } else { <Lost/> }
  </section>
}

view Won() {
  live used = play.game.splashes.size

  <Stars count={play.level.stars(@used)}/>
  <hgroup role="alert">
    <h2>"What a wall!"</h2>
    <p>
      "You finished it with {@used} balloons."
      if @used > play.level.par { " Three stars takes {play.level.par}." }
    </p>
  </hgroup>
  <div class="row">
    <button on.click={play.start(play.level)}>"Paint it again"</button>
    if play.level.next() is some(next) {
      <button class="primary" autofocus on.click={play.start(next)}>"Next wall"</button>
    } else {
      <button class="primary" autofocus on.click={play.start_surprise()}>"Surprise wall"</button>
    }
  </div>
}

view Lost() {
  <hgroup role="alert">
    <h2>"Out of balloons"</h2>
    <p>
      if play.shows_answer {
        "Here is one way to color this wall."
      } else {
        "You left {play.bare_count.with_noun("bare patch", "bare patches")}"
        " and {play.clashes.size.with_noun("clash", "clashes")}."
      }
    </p>
  </hgroup>
  <div class="row">
    <button on.click={play.toggle_answer()}>
      if play.shows_answer { "Show my paint" } else { "Show an answer" }
    </button>
    <button class="primary" autofocus on.click={play.start(play.level)}>"Try again"</button>
  </div>
}
