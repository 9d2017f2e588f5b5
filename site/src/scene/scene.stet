// The whole picture, from back to front.
import ../play
import ../rules/aim { Aim }
import ./camera { place_of, view_box, view_height, view_width }
import ./mural { Mural }

pub view Scene() {
  <svg
    id="scene"
    viewBox="{view_box.left} {view_box.top} {view_width} {view_height}"
    role="img"
    aria-label="The wall"
    on.click={play.throw(Aim(place_of(event)))}
  >
    <Mural/>
  </svg>
}
