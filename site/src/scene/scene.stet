// The whole picture, from back to front.
import ./camera { view_box, view_height, view_width }
import ./mural { Mural }

pub view Scene() {
  <svg
    id="scene"
    viewBox="{view_box.left} {view_box.top} {view_width} {view_height}"
    role="img"
    aria-label="The wall"
  >
    <Mural/>
  </svg>
}
