// The forecast in words, right by the wall. The status is always on the page, since a screen
// reader may miss one that comes with its text.
import ../aiming
import ../scene/over_scene { OverScene }

pub view ForecastLine() {
  <OverScene role="status">
    if aiming.forecast is some(forecast) { <p id="forecast">{forecast.line()}</p> }
  </OverScene>
}
