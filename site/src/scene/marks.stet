// The forecast's marks, on the patches and borders that the throw would change.
import ../play
import ../rules/borders { Border, shared_edges }
import ../rules/color { Color }
import ../rules/forecast { Forecast }
import ../rules/point { Point }
import ../rules/polygon { Edge, Polygon }
import ./emblem { Emblem }
import ./paths

// A tag this far across or down from the middle of its patch leaves the real emblem in view.
const tag_offset = 34.0

live patches = play.game.wall.patches
live tag_places = @patches.map(tag_place)

// The tags come first, since in a small patch one could hide a whole sign.
pub view Marks(forecast: Forecast) {
  for i, change in forecast.changes key i {
    color = change else continue
    <Tag id="will-turn-{i}" place={@tag_places[i]} color={color}/>
  }
  for border in forecast.new_clashes key (border.first, border.second) {
    <Cross id="will-clash-{border.first}-{border.second}" edges={edges_of(border)}/>
  }
  for border in forecast.mended_clashes key (border.first, border.second) {
    <Tick id="will-mend-{border.first}-{border.second}" edges={edges_of(border)}/>
  }
}

pub view Tag(place: Point, color: Color, ...g) {
  <g class="mark" transform="translate({paths.of_point(place)})" ...>
    <rect class="tag" x="-19" y="-19" width="38" height="38" rx="5"/>
    <rect class="stitches" x="-19" y="-19" width="38" height="38" rx="5" pathLength="16"/>
    <g transform="scale(1.25)"><Emblem color={color}/></g>
  </g>
}

pub view Cross(edges: [Edge], ...g) {
  line = paths.of_edges(edges)

  <g class="mark will-clash" ...>
    <path class="rails" d={line}/>
    <path class="hollow" d={line}/>
    <Sign place={middle_of(edges)} shape="M-10 -10L10 10M-10 10L10 -10"/>
  </g>
}

pub view Tick(edges: [Edge], ...g) {
  <g class="mark will-mend" ...><Sign place={middle_of(edges)} shape="M-13 1L-4 10L13 -11"/></g>
}

view Sign(place: Point, shape: Str) {
  <g class="sign" transform="translate({paths.of_point(place)})">
    <path class="edging" d={shape}/>
    <path class="stroke" d={shape}/>
  </g>
}

fn edges_of(border: Border) -> List<Edge> {
  shared_edges(@patches[border.first], @patches[border.second])
}

// Beside the patch's emblem, on the side that has the most room.
fn tag_place(patch: Polygon) -> Point {
  center = patch.center()
  steps = [(1, 0), (0, 1), (-1, 0), (0, -1), (1, 1), (-1, 1), (-1, -1), (1, -1)]
  sides = steps.map(((x, y)) => center + Point(F64(x), F64(y)) * tag_offset)
  sides.filter(side => patch.contains(side)).max_by(side => patch.distance_to_outline(side))
    else center
}

// A place on the border that's well away from its ends, where other borders meet it.
fn middle_of(edges: [Edge]) -> Point {
  places = edges.map(edge => edge.from.toward(edge.to, 0.5))
  places.min_by(place => places.sum(other => place.distance_to(other)))
    else panic("a border has an edge")
}
