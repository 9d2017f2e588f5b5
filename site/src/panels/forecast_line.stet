// The forecast in words, right by the wall. The status is always on the page, since a screen
// reader may miss one that comes with its text.
import ../aiming

pub view ForecastLine() {
  <div class="over-scene" role="status">
    if aiming.forecast is some(forecast) { <p id="forecast">{forecast.line()}</p> }
  </div>
}
