// The dialog in which the player picks a wall.
import widgets/dialog
import ../play
import ../rules/level { Level, tour }
import ../rules/quilt
import ../scene/paths
import ../scoring
import ./copy_link { CopyLink }
import ./stars { Stars }

pub view Gallery(on.close) {
  live total = tour.sum(level => scoring.scores.stars(level))

  <dialog.Dialog class="sheet-of-paper" aria-label="Walls" on.close={on.close()}>
    <header>
      <hgroup>
        <h2>"Along the canal"</h2>
        <p>"{@total} of {3 * tour.size} stars"</p>
      </hgroup>
      <div class="row">
        <button
          on.click={
            play.start_surprise()
            on.close()
          }
        >
          "Surprise me"
        </button>
        <button on.click={on.close()}>"Close"</button>
      </div>
    </header>
    <CopyLink/>
    <ol>
      for level in tour {
        <li><Card level={level} on.pick={on.close()}/></li>
      }
    </ol>
  </dialog.Dialog>
}

view Card(level: Level, on.pick) {
  live stars = scoring.scores.stars(level)
  live is_current = level == play.level

  // Picking the wall that's half painted goes back to it, and doesn't wipe it.
  fn pick() {
    if not @is_current or play.outcome != :playing { play.start(level) }
    on.pick()
  }

  <button
    id="wall-{level.seed}"
    class="plain"
    aria-current={@is_current}
    autofocus={@is_current}
    on.click={pick()}
  >
    <Thumbnail level={level} is_painted={@stars > 0}/>
    <strong>"{level.seed}. {level.name}"</strong>
    <small>"{level.patches} patches, {level.balloons} balloons"</small>
    <Stars count={@stars}/>
  </button>
}

view Thumbnail(level: Level, is_painted: Bool) {
  live wall = level.wall()

  <svg viewBox="0 0 {quilt.width} {quilt.height}" aria-hidden="true">
    for i, patch in @wall.patches key i {
      paint = if is_painted { @wall.answer[i].name } else { "none" }
      <path class="paint-{paint}" d={paths.of_polygon(patch)}/>
    }
  </svg>
}
