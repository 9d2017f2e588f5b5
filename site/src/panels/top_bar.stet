import ../play
import ../rules/level { tour }

pub view TopBar() {
  <header>
    <hgroup>
      <h1>"Four Buckets of Paint"</h1>
      <p id="wall-name">
        if play.level.number() is some(number) { "Wall {number} of {tour.size}: " }
        {play.level.name}
      </p>
    </hgroup>
  </header>
}
