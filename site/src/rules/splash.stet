// The shape that a balloon leaves. The page draws the same shapes that coverage is measured by.
import math { pi, tau }
import random { Rng }
import ./aim { Aim }
import ./color { Color }
import ./point { Point }
import ./polygon { Bounds, Edge, Polygon }
import ./stencil { Stencil }

// The paint spreads thinner as it skids further.
const steep_radius = 56.0
const glancing_radius = 25.0

const body_corners = 140
const finger_count = 9
const droplet_count = 8
const most_drips = 5.0

// A line of paint with round ends, which runs straight down.
pub data Drip { run: Edge, radius: F64 }
pub data Droplet { center: Point, radius: F64 }

// A forecast asks about every spot on the wall whenever the aim moves. `stencil` and `reach` only
// make that quick.
pub type Splash {
  pub readonly color: Color,
  pub readonly body: Polygon,
  pub readonly drips: List<Drip>,
  pub readonly droplets: List<Droplet>,
  stencil: Stencil,
  reach: Bounds,
}
  claim identical(@stencil, Stencil(@body))
  claim identical(@reach, reach_of(@body, @drips, @droplets))

pub fn Splash.of_shape(
  color: Color,
  take body: Polygon,
  take drips: List<Drip> = [],
  take droplets: List<Droplet> = [],
) -> Splash {
  Splash {
    color,
    stencil: Stencil(body),
    reach: reach_of(body, drips, droplets),
    body,
    drips,
    droplets,
  }
}

// There's no paint outside this. It has a little to spare, for rounding.
fn reach_of(body: Polygon, drips: [Drip], droplets: [Droplet]) -> Bounds {
  var corners = copy body.corners, margin = 0.0
  for drip in drips {
    corners += [drip.run.from, drip.run.to]
    margin = max(margin, drip.radius)
  }

  for droplet in droplets {
    corners.push(droplet.center)
    margin = max(margin, droplet.radius)
  }

  Polygon { corners }.bounds().widened(margin + 1.0)
}

// Each balloon is lopsided in its own way, which `balloon` picks. A small change of aim then makes
// only a small change of shape, so the player can line a splash up.
pub fn Splash.new(color: Color, aim: Aim, balloon: Int) -> Splash {
  var rng = random.new(balloon)
  body = make_body(aim, edit rng)
  droplets = List.filled_by(droplet_count, _ => make_droplet(aim, edit rng))
  Splash.of_shape(color, body, drips: make_drips(aim, edit rng), droplets: droplets)
}

pub fn Splash.covers(self, point: Point) -> Bool {
  if not @reach.contains(point) { return false }

  @stencil.contains(point)
    or @drips.any(drip => drip.covers(point))
    or @droplets.any(droplet => droplet.covers(point))
}

// Most points are too far to one side, which is quicker to see than their distance.
fn Drip.covers(self, point: Point) -> Bool {
  (point.x - @run.from.x).abs() <= @radius and @run.distance_to(point) <= @radius
}

fn Droplet.covers(self, point: Point) -> Bool {
  (point.x - @center.x).abs() <= @radius and @center.distance_to(point) <= @radius
}

fn between(low: F64, high: F64, edit rng: Rng) -> F64 { low + (high - low) * rng.float() }

fn radius_of(aim: Aim) -> F64 {
  steep_radius + (glancing_radius - steep_radius) * aim.glance().pow(0.6)
}

// A point of an egg that's fat where the balloon hits, and thin where the skid ends. An angle of 0
// points along the skid, and `swell` pushes the point outward by that many radii.
fn rim_point(aim: Aim, angle: F64, swell: F64) -> Point {
  (glance, skid) = (aim.glance(), aim.sweep.length())
  forward = if skid == 0.0 { Point(1, 0) } else { aim.sweep / skid }
  reach = radius_of(aim) * (1.0 + swell)

  // Whatever sticks out of the egg is dragged forward with the skid.
  along = reach * angle.cos() + skid * ((1.0 + angle.cos()) / 2.0 + 0.16 * swell)
  across = reach * angle.sin() * (1.0 - 0.55 * glance * angle.cos())
  aim.target + forward * along + forward.quarter_turn() * across
}

// A narrow tongue of paint that sticks out of the rim.
type Finger { angle: F64, length: F64, width: F64 }

fn Finger.swell_at(self, angle: F64) -> F64 {
  offset = ((angle - @angle + pi).floor_mod(tau) - pi) / @width
  @length * (-offset * offset).exp()
}

fn make_body(aim: Aim, edit rng: Rng) -> Polygon {
  (lean, twist) = (between(0, tau, edit rng), between(0, tau, edit rng))
  fingers = List.filled_by(finger_count, i => Finger {
    angle: (F64(i) + between(0, 0.6, edit rng)) * tau / F64(finger_count),
    length: between(0.1, 0.42, edit rng),
    width: between(0.08, 0.15, edit rng),
  })

  corners = List.filled_by(body_corners, i => {
    angle = F64(i) * tau / F64(body_corners)
    lopsidedness = 0.1 * (angle + lean).sin() + 0.07 * (3.0 * angle + twist).sin()
    rim_point(aim, angle, lopsidedness + fingers.sum(finger => finger.swell_at(angle)))
  })

  Polygon { corners }
}

fn make_droplet(aim: Aim, edit rng: Rng) -> Droplet {
  (angle, swell) = (between(0, tau, edit rng), between(0.3, 0.55, edit rng))
  Droplet { center: rim_point(aim, angle, swell), radius: between(2.5, 6, edit rng) }
}

fn make_drips(aim: Aim, edit rng: Rng) -> List<Drip> {
  count = (aim.glance() * most_drips).round().to_int_clamped(low: 0)
  drips = List.filled_by(count, i => {
    top = aim.target + aim.sweep * ((F64(i) + between(0.1, 0.8, edit rng)) / F64(count))
    length = 1.3 * radius_of(aim) + between(12, 80, edit rng)
    Drip {
      run: Edge { from: top, to: top + Point(0, length) },
      radius: between(2.5, 4.5, edit rng),
    }
  })

  // Paint that flew over the top of the wall can't run down it.
  drips.filter(drip => drip.run.from.y >= 0.0)
}
