// Draws all of a field that never changes: the land, and the things that stand on it.
import math { tau }
import random { Rng }
import ../rules/collisions { hedges }
import ../rules/field {
  Barn, Field, Pond, barn_depth, barn_width, hedge_width, molehill_radius, tree_radius,
}
import ../rules/shapes { Line, Patch }
import ../rules/vector { Vector }
import ./colors { dark_brown, paper, shadow }
import ./land
import ./pen { Pen }

// This spot is open, gentle ground in every field.
const north_arrow = Vector(4.0, 16.0)

// The bales' tracks go over what's drawn with `turf`, and under what's drawn with `pen`.
pub fn draw(turf: Pen, pen: Pen, field: Field) {
  // No wedge is drawn over any writing.
  claim before land.draw_wedge(_) { Pen.label never called }

  // The seed is fixed, so the leaves stay where they are when the map is drawn again.
  var chance = random.new(7)
  land.draw_turf(turf, field.ground)
  for patch in field.mud { draw_mud(turf, patch, edit chance) }

  land.draw(pen, field.ground, spot => is_clear(field, spot))
  for pond in field.ponds { draw_pond(pen, pond, edit chance) }
  for molehill in field.molehills { draw_molehill(pen, molehill, edit chance) }
  draw_barn(pen, field.barn)
  draw_hedges(pen, edit chance)
  for tree in field.trees { draw_tree(pen, tree, edit chance) }
  draw_north_arrow(pen)
}

// Whether a point is well away from anything that would hide a contour.
pub fn is_clear(field: Field, spot: Vector) -> Bool {
  hedges.all(hedge => hedge.nearest_to(spot).distance_to(spot) > 4.0)
    and field.fence_sections.all(fence => fence.nearest_to(spot).distance_to(spot) > 2.0)
    and field.ponds.all(pond => pond.water.remoteness(spot) > 1.4)
    and field.mud.all(patch => patch.remoteness(spot) > 1.4)
    and (field.trees + field.molehills + field.bales).all(thing => thing.distance_to(spot) > 4.0)
    and north_arrow.distance_to(spot) > 4.0
    and field.barn.point(barn_depth / 2.0, 0.0).distance_to(spot) > 9.0
}

fn any_direction(edit chance: Rng) -> Vector { Vector.along(chance.float() * tau) }

fn draw_mud(pen: Pen, patch: Patch, edit chance: Rng) {
  pen.polygon(patch.outline(), "#7b5632c8")
  pen.polygon(patch.outline(remoteness: 0.75), "#5a3b2055")
  for _ in 0..(patch.radii.x * patch.radii.y * 1.5).to_int_clamped() {
    spot = patch.point_at(chance.float() * tau, chance.float().sqrt() * 0.8)
    size = 0.2 + chance.float() * 0.4
    pen.oval(spot, size, size * 0.4, if chance.chance(0.4) { "#d9c7a855" } else { "#40291566" })
  }
}

fn draw_pond(pen: Pen, pond: Pond, edit chance: Rng) {
  for (remoteness, color) in [
    (1.08, "#6f8a4c"), (1.0, "#9ed0d8"), (0.88, "#74b7cf"), (0.62, "#62a8c7"),
  ] {
    pen.polygon(pond.water.outline(remoteness: remoteness), color)
  }

  for _ in 0..9 {
    root = pond.water.point_at(chance.float() * tau, 1.04)
    reeds = [-0.35, 0.0, 0.3].map(lean => Line(root, root + Vector(lean, lean.abs() - 1.0)))
    pen.lines(reeds, 0.11, "#3d5f2c")
  }

  pen.label(pond.name, pond.water.center, 0.95, "#17475f", halo: "transparent")
}

fn draw_molehill(pen: Pen, center: Vector, edit chance: Rng) {
  pen.disc(center, molehill_radius * 1.2, "#7b563244")
  pen.disc(center, molehill_radius * 0.8, "#5f4027")
  for _ in 0..36 {
    offset = any_direction(edit chance) * (chance.float().sqrt() * molehill_radius * 0.9)
    lightness = 32.0 - 12.0 * (offset.x + offset.y)
    pen.disc(center + offset, 0.1 + chance.float() * 0.14, "hsl(28 40% {lightness}%)")
  }

  // The mole is at home.
  pen.disc(center, 0.34, "#2b2630")
  pen.disc(center + Vector(0.0, 0.12), 0.12, "#f2a0a8")
}

fn draw_hedges(pen: Pen, edit chance: Rng) {
  pen.placed(Vector(0.4, 0.4), 0.0, () => pen.lines(hedges, hedge_width * 2.0, shadow))
  pen.lines(hedges, hedge_width * 1.7, "#33552c")
  for piece in hedges.flat_map(hedge => hedge.divide(0.7)) {
    center = piece.from + any_direction(edit chance) * 0.45
    pen.disc(center, 0.45 + chance.float() * 0.3, "hsl(105 32% {26 + chance.below(13)}%)")
  }
}

fn draw_tree(pen: Pen, center: Vector, edit chance: Rng) {
  pen.disc(center + Vector(0.8, 0.8), tree_radius, shadow)
  for index, color in ["#2f5429", "#427036", "#5c8c44"] {
    layer = F64(index)
    crown = center - Vector(0.2, 0.2) * layer
    spread = tree_radius * (0.7 - 0.22 * layer)
    pen.disc(crown, spread, color)
    for clump in 0..9 {
      pen.disc(
        crown + Vector.along(F64(clump) * tau / 9.0) * spread,
        0.5 + chance.float() * 0.3,
        color,
      )
    }
  }
}

// The barn is drawn with its door at the origin, opening along the x axis.
fn draw_barn(pen: Pen, barn: Barn) {
  side = barn_width / 2.0
  pen.placed(barn.door, barn.outward.angle(), () => draw_yard(pen, side))
  pen.polygon(barn.corners().map(corner => corner + Vector(0.9, 0.9)), shadow)
  pen.placed(barn.door, barn.outward.angle(), () => {
    pen.rectangle(Vector(-barn_depth, -side), Vector(0.0, side), "#33211a")
    for eave in [-side - 0.2, side + 0.2] {
      is_sunny = (barn.outward.right() * eave).dot(Vector(1.0, 1.0)) < 0.0
      pen.rectangle(
        Vector(-barn_depth - 0.2, 0.0),
        Vector(-1.1, eave),
        if is_sunny { "#c8503a" } else { "#9b3628" },
      )
      pen.rectangle(Vector(-1.1, eave * 0.91), Vector(0.2, eave), "#f6ecd4")
    }

    seams = Line(Vector(-barn_depth, 0.0), Vector(-1.1, 0.0)).divide(0.6).map(piece => piece.to.x)
    pen.lines(seams.map(x => Line(Vector(x, -side), Vector(x, side))), 0.07, "#4a150e44")
    pen.path([Vector(-barn_depth, 0.0), Vector(-1.2, 0.0)], 0.3, "#e58a6e")
    pen.path([Vector(-1.1, -side), Vector(-1.1, side)], 0.3, "#f6ecd4")
  })
}

// Arrows on the trodden earth show the way in.
fn draw_yard(pen: Pen, side: F64) {
  pen.oval(Vector {}, 3.6, side, "#ecd9a4aa")
  for y in [-2.4, 0.0, 2.4] {
    pen.path([Vector(1.8, y - 0.7), Vector(1.0, y), Vector(1.8, y + 0.7)], 0.28, "#9b3628")
  }
}

fn draw_north_arrow(pen: Pen) {
  needle = [Vector(0.0, -1.0), Vector(0.7, 1.4), Vector(0.0, 0.8), Vector(-0.7, 1.4)]
  pen.oval(north_arrow - Vector(0.0, 0.4), 1.3, 2.5, paper)
  pen.polygon(needle.map(corner => north_arrow + corner), dark_brown)
  pen.label("N", north_arrow - Vector(0.0, 1.9), 1.2, dark_brown, halo: "transparent")
}
