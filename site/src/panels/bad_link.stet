// Says that the page was opened by a bad link. It takes no room, so nothing moves as it goes.
import ../scene/over_scene { OverScene }

pub view BadLink() {
  <OverScene><p id="bad-link" role="alert">"That link doesn't lead to a wall"</p></OverScene>
}
