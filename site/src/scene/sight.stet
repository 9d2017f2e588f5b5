// The outline of the splash that the player is about to make.
import ../aiming
import ../play
import ./arc
import ./marks { Marks }
import ./paths

pub view Sight() {
  aim = aiming.aim else return
  forecast = aiming.forecast else return
  splash = forecast.splash
  outline = paths.of_polygon(splash.body)
  cross = "M{paths.of_point(aim.target)}m-8 0h16m-8 -8v16"
  trail = List.filled_by(41, step => paths.of_point(arc.place_at(aim, F64(step) / 40.0)))

  // The marks lie over the body's shade, which would muddy them, and under the rest of the outline.
  <path class="shade paint-{play.bucket.name}" clip-path="url(#wall-face)" d={outline}/>
  <g class="marks"><Marks forecast={forecast}/></g>
  <g class="sight paint-{play.bucket.name}">
    <g class="shade" clip-path="url(#wall-face)">
      <g class="drip-halos">
        for i, drip in splash.drips key i {
          <path d={paths.of_edges([drip.run])} stroke-width={2.0 * drip.radius + 5.0}/>
        }
      </g>
      for i, drip in splash.drips key i {
        <path class="drip" d={paths.of_edges([drip.run])} stroke-width={2.0 * drip.radius}/>
      }
    </g>
    <polyline class="trail" points={trail.join(" ")}/>
    <path class="halo" d={outline}/>
    <path class="rim" d={outline}/>
    for i, droplet in splash.droplets key i {
      <circle class="droplet" cx={droplet.center.x} cy={droplet.center.y} r={droplet.radius}/>
    }
    <path class="halo" d={cross}/>
    <path class="cross" d={cross}/>
  </g>
}
