// Makes a wall as one makes a crazy quilt, by cutting the largest piece in two again and again.
import random { Rng }
import ./point { Point }
import ./polygon { Polygon }
import ./seam { Seam, stitches_between }
import ./wall { Wall }

pub const width = 840.0
pub const height = 480.0
pub const frame = Polygon.rectangle(0, 0, width, height)

// Seams meet at exactly the same point or at least this far apart, so that nobody has to squint to
// tell a corner from a short edge.
const shortest_border = 32.0

// Each cut is the best of this many. With more, the patches would be dull and even.
const cuts_to_compare = 5

// Above this, there may be no room for another seam.
pub type PatchCount = Int where 1 <= it <= 30

// The same seed always gives the same wall.
pub fn generate(seed: Int, patch_count: PatchCount) -> Wall {
  var rng = random.new(seed)
  var quilt = Quilt.uncut()
  for _ in 1..patch_count { quilt.cut_one(edit rng) }

  // The search for an answer backs up least if each patch comes soon after its neighbors.
  patches = quilt.patches.sorted_by(patch => patch.center().x)
  Wall.of_patches(patches) else panic("four colors are enough for any flat map")
}

// A junction is a point where a seam ends, or a corner of the frame.
type Quilt { patches: List<Polygon>, junctions: List<Point> }

fn Quilt.uncut() -> Quilt {
  corners = frame.edges().flat_map(side => [side.from] + stitches_between(side.from, side.to))
  Quilt { patches: [Polygon { corners }], junctions: frame.corners }
}

fn Quilt.cut_one(edit self, edit rng: Rng) {
  @patches.sort_by(patch => -patch.area())
  for i in 0..@patches.size {
    patch = @patches[i]
    seam = @propose_seams(patch, edit rng).max_by(choice => @appeal(choice, patch)) else continue
    (first, second) = seam.split(patch)
    @junctions.extend([patch.corners[seam.start], patch.corners[seam.end]])
    @patches[i] = first
    @patches.push(second)
    return
  }

  panic("no patch has room for a seam")
}

fn Quilt.propose_seams(self, patch: Polygon, edit rng: Rng) -> List<Seam> {
  var ends = @possible_ends(patch), seams = List<Seam>()
  rng.shuffle(edit ends)
  for (start, end) in ends {
    (bow, wave) = (0.2 * (rng.float() - 0.5), 0.1 * (rng.float() - 0.5))
    stitches = stitches_between(patch.corners[start], patch.corners[end], bow: bow, wave: wave)
    seam = Seam { start, end, stitches }
    if is_fair_split(seam, patch) and seam.fits(patch) { seams.push(seam) }
    if seams.size == cuts_to_compare { break }
  }

  seams
}

fn Quilt.possible_ends(self, patch: Polygon) -> List<(Size, Size)> {
  var anchors = List<Size>(), ends = List<(Size, Size)>()
  for end, corner in patch.corners {
    if not @can_anchor(corner) { continue }
    for start in anchors { ends.push((start, end)) }
    anchors.push(end)
  }

  ends
}

fn Quilt.can_anchor(self, corner: Point) -> Bool {
  @junctions.has(corner) or @junctions.all(other => other.distance_to(corner) >= shortest_border)
}

fn is_fair_split(seam: Seam, patch: Polygon) -> Bool {
  0.36 <= seam.split(patch).0.area() / patch.area() <= 0.64
}

// Plump halves are easier to hit. Ending at a junction makes patches that touch only at a corner,
// which a sharp-eyed player can use.
fn Quilt.appeal(self, seam: Seam, patch: Polygon) -> F64 {
  (first, second) = seam.split(patch)
  meetings = [seam.start, seam.end].count(end => @junctions.has(patch.corners[end]))
  min(first.roundness(), second.roundness()) + 0.04 * F64(meetings)
}
