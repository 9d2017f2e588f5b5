// The painter, seen from behind, and the balloon in their hand or in the air.
import ../aiming
import ../play
import ../rules/aim { Aim }
import ../rules/color { Color }
import ../rules/point { Point }
import ./arc
import ./paths

live current_aim = if play.flight is some(flight) { some(flight.aim) } else { aiming.aim }

pub view Painter() {
  var stance = arc.stance_for(Aim(Point(550, 0)))

  // With nothing to aim at, the painter stays put.
  task follow_aim {
    restart on @current_aim

    if @current_aim is some(aim) { @stance = arc.stance_for(aim) }
  }

  <g
    class="painter paint-{play.bucket.name}"
    class.throwing={play.flight is not none}
    style.translate="{@stance.x}px {@stance.y}px"
  >
    <ellipse class="shadow" rx="26" ry="5"/>
    <g class="figure-{play.outcome.name}">
      <path class="limb" d="M-7 -34V-4h-5M7 -34V-4h5M-13 -66L-27 -52L-16 -40"/>
      <g class="throwing-arm">
        <path class="limb" d="M13 -66L28 -72L31 -86"/>
        <circle class="skin" cx="31" cy="-88" r="5"/>
      </g>
      <path class="smock" d="M-14 -71Q0 -76 14 -71L19 -29Q0 -24 -19 -29Z"/>
      <path class="stripes" d="M-14 -62h28M-15 -52h30M-16 -42h32M-17 -33h34"/>
      <ellipse class="skin" cy="-84" rx="15" ry="4"/>
      <circle class="hair" cy="-85" r="12"/>
      <path class="beret" d="M-18 -88C-20 -106 16 -110 15 -94Q0 -87 -18 -88ZM-3 -104l-1 -5"/>
      if play.can_throw {
        <g transform="translate({paths.of_point(arc.reach)})"><Balloon color={play.bucket}/></g>
      }
    </g>
  </g>
}

pub view FlyingBalloon() {
  flight = play.flight else return
  place = paths.of_point(arc.place_at(flight.aim, flight.progress))
  size = 1.0 + 2.4 * flight.progress * (1.0 - flight.progress)

  <g id="flying" transform="translate({place}) scale({size}) rotate({500.0 * flight.progress})">
    <Balloon color={flight.color}/>
  </g>
}

view Balloon(color: Color) {
  <path class="rubber paint-{color.name}" d="M0 13C-19 6 -14 -15 0 -15S19 6 0 13l4 5h-8Z"/>
  <path class="shine" d="M-7 -3q0 -6 5 -7"/>
}
