// The drawing of a splash.
import ../rules/splash { Splash }
import ./paths

pub view Paint(splash: Splash) {
  <g class="splash paint-{splash.color.name}">
    for i, drip in splash.drips key i {
      <path
        class="drip"
        d={paths.of_edges([drip.run])}
        stroke-width={2.0 * drip.radius}
        pathLength="1"
      />
    }
    <g class="burst">
      <path class="body" d={paths.of_polygon(splash.body)}/>
      for i, droplet in splash.droplets key i {
        <circle cx={droplet.center.x} cy={droplet.center.y} r={droplet.radius}/>
      }
    </g>
  </g>
}
