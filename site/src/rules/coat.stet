// The paint on one patch, and the color that the patch takes from it.
import ./color { Color }
import ./point { Point }
import ./polygon { Polygon }
import ./splash { Splash }

// Coverage is counted at spots this far apart. Counts are whole numbers, so a tie is exact.
const spot_spacing = 3.0

// Each row of spots is shifted by this share of the spacing. If they stood in columns, a drip would
// count for too much or too little all the way down. The golden ratio spreads them most evenly.
const row_shift = 0.618034

// `paint` is the top layer, since newer paint hides what's under it.
pub data Spot { place: Point, paint: Color? = none }

pub type Coat { pub readonly spots: List<Spot>, pub readonly color: Color? }
  // A color that covers more of the patch than each of the others is the patch's color.
  claim every color: Color {
    if covers_most(color, @spots) { @color == color }
  }
  // A patch has a color exactly when there's paint on it.
  claim (@color is none) == (every spot in @spots { spot.paint is none })

pub spec fn covers_most(color: Color, spots: [Spot]) -> Bool {
  every other: Color {
    other == color
      or spots.count(spot => spot.paint == color) > spots.count(spot => spot.paint == other)
  }
}

// The coat has a spot at each of the patch's places on the grid, and no others.
pub spec fn Coat.is_on(self, patch: Polygon) -> Bool {
  identical(@spots.map(spot => spot.place), places_in(patch))
}

pub spec fn Coat.is_bare(self) -> Bool {
  @color is none and every spot in @spots { spot.paint is none }
}

pub fn Coat.bare(patch: Polygon) -> Coat {
  claim result.is_bare() and result.is_on(patch)

  Coat { spots: places_in(patch).map(place => Spot { place }), color: none }
}

// All the patches use one grid, so every spot stands for the same area.
fn places_in(patch: Polygon) -> List<Point> {
  claim every place in result { patch.contains(place) }

  bounds = patch.bounds()
  var places = List<Point>()
  for row in cell_of(bounds.top)..=cell_of(bounds.bottom) {
    shift = (0.5 + F64(row) * row_shift).floor_mod(1.0)
    for column in cell_of(bounds.left)..=cell_of(bounds.right) {
      place = Point(F64(column) + shift, F64(row) + 0.5) * spot_spacing
      if patch.contains(place) { places.push(place) }
    }
  }

  places
}

fn cell_of(coordinate: F64) -> Int { (coordinate / spot_spacing).floor().to_int_clamped() }

// How many spots show this color.
pub fn Coat.coverage(self, color: Color) -> Size { @spots.count(spot => spot.paint == color) }

// The patch's own color, even if none of it shows, and then the others that show, largest first.
pub fn Coat.ranking(self) -> List<Color> {
  claim result.first() == @color
  claim every color: Color {
    result.count(it => it == color) == if @color == color or @coverage(color) > 0 { 1 } else { 0 }
  }

  claim every i in 2..result.size { @coverage(result[i - 1]) >= @coverage(result[i]) }

  own = @color else return []
  others = Color.all.filter(color => color != own and @coverage(color) > 0)
  [own] + others.sorted_by(color => -@coverage(color))
}

// Whether the patch's own color covers more of it than each other color does.
pub fn Coat.color_leads(self) -> Bool {
  claim result == (@color is some(own) and covers_most(own, @spots))

  // If it doesn't, that's a true tie, and never a color that has been passed over.
  claim result or not any color: Color { covers_most(color, @spots) }

  leading_color(@spots) is not none
}

pub spec fn Spot.under(self, splash: Splash) -> Spot {
  Spot { place: @place, paint: if splash.covers(@place) { splash.color } else { @paint } }
}

pub fn Coat.receive(edit self, splash: Splash) {
  // Paint lands on just the spots that the splash covers.
  claim identical(@spots, (old @spots).map(spot => spot.under(splash)))

  // A tie leaves the color unchanged.
  claim (any color: Color { covers_most(color, @spots) }) or @color == old @color

  // The player's work is safe: a patch never goes bare again, or changes without new paint.
  claim if old @color is not none { @color is not none }
  claim if identical(@spots, old @spots) { @color == old @color }

  for edit spot in @spots {
    if splash.covers(spot.place) { spot.paint = splash.color }
  }

  if leading_color(@spots) is some(leader) { @color = leader }
}

fn leading_color(spots: [Spot]) -> Color? {
  claim every color: Color { (result == color) == covers_most(color, spots) }

  counts = Color.all.map(color => spots.count(spot => spot.paint == color))
  Color.all.first_where(color => {
    Color.all.all(other => other == color or counts[Int(other)] < counts[Int(color)])
  })
}
