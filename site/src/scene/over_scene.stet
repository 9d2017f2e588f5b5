// A layer with the scene's own box, for a line of words by the wall. Its styles get the camera's
// numbers from here, so the words follow any change to the view.
import ../rules/quilt
import ./camera { view_height, view_middle, view_width }

pub view OverScene(children: view(), ...div) {
  <div
    class="over-scene"
    style.--view-width="{view_width}"
    style.--view-height="{view_height}"
    style.--middle-to-wall-top="{view_middle.y}"
    style.--middle-to-wall-foot="{quilt.height - view_middle.y}"
    ...
  >
    children()
  </div>
}
