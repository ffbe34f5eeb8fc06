// What happens when a rolling bale runs into something.
import ./bale { Bale }
import ./fences { Fences, charges_what_fell, repair_fee }
import ./field { Field, hedge_width, tree_radius }
import ./ground { extent }
import ./motion { Motion, corner_radius, tick_seconds }
import ./shapes { Line }
import ./vector { Vector }

// A fence gives way to a bale that comes at it faster than this, and takes some of its speed.
const breaking_speed = 3.0
const speed_kept_through_fence = 0.8

// Anything gentler than this is a nudge, and isn't worth a mention.
const least_thump = 0.8

pub const hedges = [
  Line(Vector(0.0, 0.0), Vector(extent.x, 0.0)),
  Line(Vector(extent.x, 0.0), extent),
  Line(extent, Vector(0.0, extent.y)),
  Line(Vector(0.0, extent.y), Vector(0.0, 0.0)),
]

// `girth` is how far the thing reaches from its center line, and `spring` is how well it bounces.
table Solid    | girth: F64    | spring: F64 {
  hedge        | hedge_width   | 0.15
  wall         | 0.2           | 0.3
  fence        | 0.1           | 0.4
  tree         | tree_radius   | 0.5
  bale_on_end  | motion.radius | 0.85
  bale_on_side | corner_radius | 0.85
}

// Something worth a sound or a puff of dust. A section that has been mended cracks again for free.
pub type Happening = thump | crack | crack_again | splash

spec fn gap_to(moving: Motion, section: Line) -> F64 {
  moving.position.distance_to(section.nearest_to(moving.position))
}

spec fn is_touching(moving: Motion, section: Line) -> Bool { gap_to(moving, section) < 1.3 }

spec fn hits_hard(moving: Motion, section: Line) -> Bool {
  is_touching(moving, section) and moving.speed_toward(section.nearest_to(moving.position)) > 3.0
}

// Of the standing sections that the bale touches, this is the nearest, or the first if they tie.
spec fn is_met(index: Int, moving: Motion, sections: [Line], is_down: [Bool]) -> Bool {
  if not (0 <= index < sections.size <= is_down.size) { return false }
  gap = gap_to(moving, sections[index])
  not is_down[index] and is_touching(moving, sections[index]) and every i, other in sections {
    is_ahead = if i < index { gap_to(moving, other) <= gap } else { gap_to(moving, other) < gap }
    is_down[i] or not is_ahead
  }
}

// The section that the bale met is now down if it was hit hard, and the others are as they were.
pub spec fn breaks_what_it_hits(
  moving: Motion,
  sections: [Line],
  was: [Bool],
  now: [Bool],
) -> Bool {
  was.size == sections.size and now.size == sections.size and every i, section in sections {
    now[i] == (was[i] or (is_met(i, moving, sections, was) and hits_hard(moving, section)))
  }
}

// No section has broken while another that was standing was nearer to the bale.
spec fn spares_the_rest(moving: Motion, sections: [Line], was: [Bool], now: [Bool]) -> Bool {
  was.size == sections.size and now.size == sections.size and every i, broken in sections {
    every j, other in sections {
      not (now[i] and not was[i] and not was[j] and gap_to(moving, other) < gap_to(moving, broken))
    }
  }
}

// Bounces the bale off whatever it has met, unless that's a fence and it's going fast enough.
pub fn collide(
  edit moving: Motion,
  edit fences: Fences,
  field: Field,
  bales: [Bale],
) -> List<Happening> {
  proved require fences.is_down.size == field.fence_sections.size

  spec sections = field.fence_sections
  claim breaks_what_it_hits(old moving, sections, old fences.is_down, fences.is_down)
  claim spares_the_rest(old moving, sections, old fences.is_down, fences.is_down)

  // A bale that's clear of every fence costs nothing.
  spec is_clear = every fence in sections { not is_touching(old moving, fence) }
  claim if is_clear { identical(fences, old fences) }

  // The page shows one fee for each section's first crack.
  claim charges_what_fell(old fences, fences)
  claim fences.bill == old fences.bill + repair_fee * result.count(it => it == :crack)

  // Each section that falls is heard, whether or not it's charged.
  claim fences.down_count()
    == (old fences).down_count()
      + result.count(it => it == :crack)
      + result.count(it => it == :crack_again)

  var heard = List<Happening>()
  if section_met(moving, field.fence_sections, fences.is_down) is some(index) {
    contact = field.fence_sections[index].nearest_to(moving.position)
    if moving.speed_toward(contact) > breaking_speed {
      heard.push(if fences.is_charged[index] { :crack_again } else { :crack })
      fences.flatten(index)
      moving.velocity *= speed_kept_through_fence
    } else {
      meet(edit moving, contact, :fence, edit heard)
    }
  }

  meet_unbreakable(edit moving, field, bales, edit heard)
  heard
}

// A bale sinks in a little during a tick, and may then touch the next section's post too. It's
// heading for that post at a different speed, so only the nearest section counts.
fn section_met(moving: Motion, sections: [Line], is_down: [Bool]) -> Size? {
  proved require is_down.size == sections.size

  claim if result is some(index) { is_met(index, moving, sections, is_down) }
  claim if result is none {
    every i, section in sections { is_down[i] or not is_touching(moving, section) }
  }

  var nearest: Size? = none, least_gap = motion.radius + Solid.fence.girth
  for index, section in sections {
    invariant if nearest is some(best) {
      best < index
        and is_met(best, moving, sections[..index], is_down)
        and least_gap == gap_to(moving, sections[best])
    } else {
      least_gap == 1.3
        and every i in 0..index { is_down[i] or not is_touching(moving, sections[i]) }
    }

    gap = moving.position.distance_to(section.nearest_to(moving.position))
    if not is_down[index] and gap < least_gap { (nearest, least_gap) = (index, gap) }
  }

  nearest
}

fn meet_unbreakable(edit moving: Motion, field: Field, bales: [Bale], edit heard: List<Happening>) {
  claim heard.count(it => it == :crack) == (old heard).count(it => it == :crack)
  claim heard.count(it => it == :crack_again) == (old heard).count(it => it == :crack_again)

  (arrived, step) = (moving.position, moving.velocity.length() * tick_seconds)
  for other in bales {
    if other.fate == :tipped {
      meet(edit moving, other.motion.position, :bale_on_end, edit heard)
    } else if other.is_bumper() {
      meet(edit moving, nearest_in_core(other.motion, moving.position), :bale_on_side, edit heard)
    }
  }

  // A bale can begin its roll inside the corner of one that stopped against it. It's eased out no
  // faster than it's rolling.
  shove = moving.position - arrived
  if shove.length() > step { moving.position = arrived + shove.unit() * step }

  for tree in field.trees { meet(edit moving, tree, :tree, edit heard) }

  // As with a fence, only the nearest wall counts, and not the end of the next.
  contacts = field.barn.walls().map(wall => wall.nearest_to(moving.position))
  if contacts.min_by(contact => contact.distance_to(moving.position)) is some(contact) {
    meet(edit moving, contact, :wall, edit heard)
  }

  // The hedges come last, so that nothing else can shove a bale out of the field.
  for hedge in hedges {
    meet(edit moving, hedge.nearest_to(moving.position), :hedge, edit heard)
  }
}

fn meet(edit moving: Motion, center: Vector, solid: Solid, edit heard: List<Happening>) {
  if not moving.touches(center, solid.girth) { return }
  if moving.speed_toward(center) > least_thump { heard.push(:thump) }
  moving.bounce(center, solid.girth, solid.spring)
}

// From above, a bale on its side is a square with rounded corners. Its core is the smaller square
// that's left once the rounding has been taken off all round.
fn nearest_in_core(lying: Motion, point: Vector) -> Vector {
  half = motion.radius - corner_radius
  (offset, forward) = (point - lying.position, lying.forward())
  ahead = offset.dot(forward).clamp(-half, half)
  aside = offset.dot(forward.right()).clamp(-half, half)
  lying.position + forward * ahead + forward.right() * aside
}
