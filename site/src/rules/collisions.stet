// What happens when a rolling bale runs into something.
import ./bale { Bale }
import ./fences { Fences }
import ./field { Field, hedge_width, tree_radius }
import ./ground { extent }
import ./motion { Motion, corner_radius }
import ./shapes { Line }
import ./vector { Vector }

// A fence gives way to a bale that comes at it faster than this, and takes some of its speed.
const breaking_speed = 3.0
const speed_kept_through_fence = 0.8

// Anything gentler than this is a nudge, and isn't worth a mention.
const least_thump = 0.8

pub const hedges = [
  Line(Vector(0.0, 0.0), Vector(extent.x, 0.0)),
  Line(Vector(extent.x, 0.0), extent),
  Line(extent, Vector(0.0, extent.y)),
  Line(Vector(0.0, extent.y), Vector(0.0, 0.0)),
]

// `girth` is how far the thing reaches from its center line, and `spring` is how well it bounces.
table Solid    | girth: F64    | spring: F64 {
  hedge        | hedge_width   | 0.15
  wall         | 0.2           | 0.3
  fence        | 0.1           | 0.4
  tree         | tree_radius   | 0.5
  bale_on_end  | motion.radius | 0.85
  bale_on_side | corner_radius | 0.85
}

// Something worth a sound or a puff of dust.
pub type Happening = thump | crack | splash

// Bounces the bale off whatever it has met, unless that's a fence and it's going fast enough.
pub fn collide(
  edit moving: Motion,
  edit fences: Fences,
  field: Field,
  bales: [Bale],
) -> List<Happening> {
  claim fences.is_broken.size == old fences.is_broken.size
  claim every i, was_broken in old fences.is_broken {
    if was_broken { fences.is_broken[i] }
  }

  var heard = List<Happening>()
  for index, section in field.fence_sections {
    contact = section.nearest_to(moving.position)
    if fences.is_broken[index] or not moving.touches(contact, Solid.fence.girth) { continue }
    if moving.speed_toward(contact) > breaking_speed {
      fences.flatten(index)
      moving.velocity *= speed_kept_through_fence
      heard.push(:crack)
    } else {
      meet(edit moving, contact, :fence, edit heard)
    }
  }

  meet_unbreakable(edit moving, field, bales, edit heard)
  heard
}

fn meet_unbreakable(edit moving: Motion, field: Field, bales: [Bale], edit heard: List<Happening>) {
  for other in bales {
    if other.fate == :tipped {
      meet(edit moving, other.motion.position, :bale_on_end, edit heard)
    } else if other.is_bumper() {
      meet(edit moving, nearest_in_core(other.motion, moving.position), :bale_on_side, edit heard)
    }
  }

  for tree in field.trees { meet(edit moving, tree, :tree, edit heard) }
  for wall in field.barn.walls() {
    meet(edit moving, wall.nearest_to(moving.position), :wall, edit heard)
  }

  // The hedges come last, so that nothing else can shove a bale out of the field.
  for hedge in hedges {
    meet(edit moving, hedge.nearest_to(moving.position), :hedge, edit heard)
  }
}

fn meet(edit moving: Motion, center: Vector, solid: Solid, edit heard: List<Happening>) {
  if not moving.touches(center, solid.girth) { return }
  if moving.speed_toward(center) > least_thump { heard.push(:thump) }
  moving.bounce(center, solid.girth, solid.spring)
}

// From above, a bale on its side is a square with rounded corners. Its core is the smaller square
// that's left once the rounding has been taken off all round.
fn nearest_in_core(lying: Motion, point: Vector) -> Vector {
  half = motion.radius - corner_radius
  (offset, forward) = (point - lying.position, lying.forward())
  ahead = offset.dot(forward).clamp(-half, half)
  aside = offset.dot(forward.right()).clamp(-half, half)
  lying.position + forward * ahead + forward.right() * aside
}
