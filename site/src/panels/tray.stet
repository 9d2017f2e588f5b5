// What the painter has on the quay: the balloons, the buckets and a tally of the work.
import ../play
import ../rules/color { Color }
import ../scene/emblem { Emblem }
import ./coverage { Coverage }
import ./hint { Hint }

pub view Tray() {
  <footer class="tray" class.packed-up={play.outcome != :playing}>
    <Balloons/>
    <div class="buckets" role="group" aria-label="Buckets">
      for color in Color.all { <Bucket color={color}/> }
    </div>
    <Tally/>
    <Hint/>
  </footer>
}

view Balloons() {
  live left = play.game.balloons_left()

  <section class="panel supply" aria-label="Balloons">
    <p>
      <strong id="balloons-left" class.alarm={@left <= 3}>
        "{@left.with_noun("balloon", "balloons")} left"
      </strong>
      <span id="par" class="muted">
        "{play.game.splashes.size} used, 3 stars in {play.level.par}"
      </span>
    </p>
    <div class="rack paint-{play.bucket.name}" aria-hidden="true">
      for i in 0..play.game.balloons { <span class="balloon" class.spent={i >= @left}></span> }
    </div>
  </section>
}

view Bucket(color: Color) {
  <button
    class="plain bucket paint-{color.name}"
    aria-label={color.label}
    aria-pressed={play.bucket == color}
    on.click={play.pick(color)}
  >
    <svg viewBox="-40 -48 80 84" aria-hidden="true">
      <path class="handle" d="M-31 -20C-34 -53 34 -53 31 -20"/>
      <path class="pail" d="M-32 -20L-26 26Q0 38 26 26L32 -20Z"/>
      <path class="spill" d="M-31 -20L-28 2a4 4 0 0 0 8 0V-8H17v4a4 4 0 0 0 8 0V-10L31 -13V-20Z"/>
      <ellipse class="brim" cy="-20" rx="32" ry="9"/>
      <g transform="translate(0 12)"><Emblem color={color}/></g>
    </svg>
  </button>
}

view Tally() {
  <section class="panel tally" aria-label="Tally">
    <p role="status">
      <strong id="painted">"{play.game.painted_count()} of {play.game.coats.size} painted "</strong>
      <span id="clashes" class.alarm={not play.clashes.is_empty()}>
        {play.clashes.size.with_noun("clash", "clashes")}
      </span>
    </p>
    <Coverage/>
  </section>
}
