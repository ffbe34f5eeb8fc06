// A day's work in one field. Only `turn`, `push`, `tick`, `mend` and `take_back` can change it.
import ./aim { Aim }
import ./bale { Bale, side_slope, tipping_limit }
import ./collisions { Happening, breaks_what_it_hits, collide }
import ./fences { Fences, charges_what_fell, repair_fee }
import ./field { Field, Pond }
import ./motion { Motion, ticks_per_second }
import ./shapes { Line }
import ./vector { Vector }

// A section stays down if it's no further than this from the middle of a bale, in meters.
pub const mending_room = 1.3

// A bale has had an end or its middle in a pond. Each is known by its place in the field's list.
pub data Visit { bale: Size, pond: Size }

// A push that stands, with the fences as they were just before it.
pub data Push { bale: Size, aim: Aim, fences_before: Fences }

pub type Day {
  pub readonly field: Field,
  pub readonly bales: List<Bale>,
  pub readonly fences: Fences,
  pub readonly visits: List<Visit> = [],
  // The latest is last.
  pub readonly pushes: List<Push> = [],
}
  claim @fences.is_down.size == @field.fence_sections.size

  // No bale lies in a pond that the report will leave out.
  claim every i, bale in @bales {
    if bale.fate == :sunk {
      @field.ponds.any(pond => pond.water.has(bale.motion.position))
        and every j, pond in @field.ponds {
          if pond.water.has(bale.motion.position) { @visits.has(Visit { bale: i, pond: j }) }
        }
    }
  }

  // Only one bale rolls at a time.
  claim every i, first in @bales {
    every j, second in @bales {
      if first.fate == :rolling and second.fate == :rolling { i == j }
    }
  }

  // A waiting bale is dry, and at its starting place.
  claim @bales.size == @field.bales.size and every i, bale in @bales {
    if bale.fate == :waiting {
      identical(bale.motion.position, @field.bales[i]) and @visits.all(it => it.bale != i)
    }
  }

  // Each bale that isn't waiting has just one push to take back, and a rolling one has the latest.
  claim every i, bale in @bales {
    @pushes.count(it => it.bale == i) == if bale.fate == :waiting { 0 } else { 1 }
  }
  claim every i, bale in @bales {
    if bale.fate == :rolling { @pushes.last()?.bale == i }
  }
  claim every made in @pushes {
    made.bale < @bales.size and made.fences_before.is_down.size == @field.fence_sections.size
  }

  // These hold of each method below, which doesn't say them again, and of any that's added later.
  // Nothing changes the field, and nothing but taking back moves a bale that's at rest or lowers
  // the bill.
  claim every pub method {
    identical(@field, old @field) and @bales.size == old @bales.size
  }
  claim every pub method except [take_back] {
    every i, earlier in old @bales {
      if earlier.is_at_rest() { identical(@bales[i], earlier) }
    }
  }
  claim every pub method except [take_back] { charges_what_fell(old @fences, @fences) }
  claim every pub method except [mend, take_back] {
    every i, was_down in old @fences.is_down {
      if was_down { @fences.is_down[i] }
    }
  }
  claim every pub method except [tick, mend, take_back] { identical(@fences, old @fences) }
  claim every pub method except [tick, take_back] {
    @fences.bill == old @fences.bill and @visits == old @visits
  }
  claim every pub method except [push, take_back] { identical(@pushes, old @pushes) }

  // No section is put up through a bale. Taking back only returns to how things stood before.
  claim every pub method except [take_back] {
    every i, section in @field.fence_sections {
      if old @fences.is_down[i] and not @fences.is_down[i] { is_clear_of(@bales, section) }
    }
  }

spec fn is_clear_of(bales: [Bale], section: Line) -> Bool {
  every bale in bales {
    middle = bale.motion.position
    bale.fate == :delivered or middle.distance_to(section.nearest_to(middle)) > 1.3
  }
}

pub fn Day.new(field: Field) -> Day {
  claim identical(result.field, field) and result.fences.bill == 0 and result.visits.is_empty()
  claim result.pushes.is_empty()
  claim result.bales.size == field.bales.size and result.bales.all(it => it.fate == :waiting)
  claim every i, bale in result.bales { identical(bale.motion.position, field.bales[i]) }

  Day {
    field,
    bales: field.bales.map(start => Bale(start)),
    fences: Fences(field.fence_sections.size),
  }
}

pub fn Day.rolling_bale(self) -> Size? { @bales.find_where(it => it.fate == :rolling) }
pub fn Day.first_waiting_bale(self) -> Size? { @bales.find_where(it => it.fate == :waiting) }
pub fn Day.is_over(self) -> Bool { @rolling_bale() is none and @first_waiting_bale() is none }
pub fn Day.was_visited(self, pond: Size) -> Bool { @visits.any(visit => visit.pond == pond) }
pub fn Day.is_soggy(self, index: Size) -> Bool { @visits.any(visit => visit.bale == index) }

// A waiting bale can be turned on the spot, which changes how the others bounce off it.
pub fn Day.turn(edit self, index: Size, aim: Aim) {
  require index < @bales.size

  claim every i, earlier in old @bales {
    if i == index and earlier.fate == :waiting {
      @bales[i].fate == :waiting
        and identical(@bales[i].motion.position, earlier.motion.position)
        and identical(@bales[i].motion.heading, aim.heading())
    } else {
      identical(@bales[i], earlier)
    }
  }

  @bales[index].turn(aim.heading())
}

// Returns false if that bale has had its push, or if another is still rolling.
pub fn Day.push(edit self, index: Size, aim: Aim) -> Bool {
  require index < @bales.size

  claim result == old (@bales[index].fate == :waiting and @bales.all(it => it.fate != :rolling))
  claim if result { @bales[index].fate == :rolling } else { identical(self, old self) }
  claim if result { @bales[index].sets_off_along(aim) }
  claim if result {
    identical(@pushes, old @pushes + [Push { bale: index, aim, fences_before: @fences }])
  }

  claim identical(@bales[index].motion.position, old @bales[index].motion.position)
  claim every i, earlier in old @bales {
    if i != index { identical(@bales[i], earlier) }
  }

  if @bales[index].fate != :waiting or @rolling_bale() is not none { return false }
  @bales[index].push(aim)
  @pushes.push(Push { bale: index, aim, fences_before: @fences })
  true
}

// Mending is done between pushes, while there's still a bale to aim.
spec fn can_go_up(today: Day, index: Int) -> Bool {
  today.bales.all(it => it.fate != :rolling)
    and today.bales.any(it => it.fate == :waiting)
    and 0 <= index < today.field.fence_sections.size
    and today.fences.is_down[index]
    and is_clear_of(today.bales, today.field.fence_sections[index])
}

// The sections that mending would put up now.
pub fn Day.mendable(self) -> List<Size> {
  claim every index: Size { result.has(index) == can_go_up(self, index) }

  var found = List<Size>()
  if @rolling_bale() is not none or @is_over() { return found }
  for index, section in @field.fence_sections {
    if @fences.is_down[index] and not @bales.any(bale => holds_down(bale, section)) {
      found.push(index)
    }
  }

  found
}

fn holds_down(bale: Bale, section: Line) -> Bool {
  middle = bale.motion.position
  has_room = middle.distance_to(section.nearest_to(middle)) > mending_room
  bale.is_bumper() and not has_room
}

// Puts up every section that can go up, and returns how many did.
pub fn Day.mend(edit self) -> Size {
  claim every i, was_down in old @fences.is_down {
    @fences.is_down[i] == (was_down and not can_go_up(old self, i))
  }

  claim result == (old @fences.is_down).count(it => it) - @fences.is_down.count(it => it)

  // It moves no bale, turns none, isn't a push, and neither costs nor refunds anything.
  claim identical(self, Day { ..old self, fences: @fences })
  claim @fences.is_charged == old @fences.is_charged

  (sections, were_down) = (@mendable(), @fences.down_count())
  for done, section in sections {
    invariant every i, was_down in old @fences.is_down {
      @fences.is_down[i] == (was_down and not sections[..done].has(i))
    }

    @fences.mend(section)
  }

  were_down - @fences.down_count()
}

// Undoes the latest push and any mending since, and returns its bale. The others are left alone, so
// one that has been turned since stays turned.
pub fn Day.take_back(edit self) -> Size? {
  claim result == (old @pushes).last()?.bale
  claim (result is none) == (old @bales).all(it => it.fate == :waiting)
  claim if result is none { identical(self, old self) }
  claim if (old @pushes).last() is some(undone) { identical(@fences, undone.fences_before) }

  // That bale is waiting and dry, nothing is rolling, and no other bale is touched.
  claim if result is some(index) { @bales[index].fate == :waiting and not @is_soggy(index) }
  claim @bales.all(it => it.fate != :rolling)
  claim every i, earlier in old @bales {
    if result != i {
      identical(@bales[i], earlier) and @is_soggy(i) == (old self).is_soggy(i)
    }
  }

  latest = try @pushes.pop()
  var waiting = Bale(@field.bales[latest.bale])
  waiting.turn(latest.aim.heading())
  @bales[latest.bale] = waiting
  @fences = latest.fences_before
  @visits.retain(visit => visit.bale != latest.bale)
  latest.bale
}

spec fn rolled_on(moving: Motion, field: Field) -> Motion {
  var next = moving
  next.roll(field)
  next
}

// Moves the rolling bale on by one tick, and returns what happened to it.
pub fn Day.tick(edit self) -> List<Happening> {
  // A bale that has tipped or stopped stays put, whatever hits it, and none gets a second push.
  claim every i, earlier in old @bales {
    if earlier.fate == :rolling {
      @bales[i].fate != :waiting
    } else {
      identical(@bales[i], earlier)
    }
  }

  // The rolling one tips exactly when the side slope where it has got to is over the limit.
  claim every i, earlier in old @bales {
    if earlier.fate == :rolling {
      (@bales[i].fate == :tipped)
        == (side_slope(@field.ground, @bales[i].motion).abs() > tipping_limit)
    }
  }

  // Otherwise it's delivered just when it's in this field's barn. It isn't given up as stopped
  // unless it has moved less than a fifth of a millimeter.
  claim every i, earlier in old @bales {
    if earlier.fate == :rolling and @bales[i].fate != :tipped {
      (@bales[i].fate == :delivered) == @field.barn.has(@bales[i].motion.position)
    }
  }

  claim every i, earlier in old @bales {
    if earlier.fate == :rolling and @bales[i].fate is :stranded | :sunk {
      earlier.motion.position.distance_to(@bales[i].motion.position) < 0.0002
    }
  }

  // A section breaks exactly when the rolling bale hits it hard, whether or not it has been mended.
  claim if (old @bales).all(it => it.fate != :rolling) { identical(self, old self) }
  claim every earlier in old @bales {
    if earlier.fate == :rolling {
      breaks_what_it_hits(
        rolled_on(earlier.motion, @field),
        @field.fence_sections,
        old @fences.is_down,
        @fences.is_down,
      )
    }
  }

  claim @fences.bill == old @fences.bill + repair_fee * result.count(it => it == :crack)

  // The rolling bale visits each pond that it's now in, and no visit is forgotten.
  claim every i, earlier in old @bales {
    if earlier.fate == :rolling {
      notes_wet_ponds(old @visits, @visits, i, @bales[i].motion, @field.ponds)
    }
  }

  // The other bales' visits are as they were, which taking back relies on.
  claim every i, earlier in old @bales {
    if earlier.fate == :rolling {
      @visits.filter(it => it.bale != i) == (old @visits).filter(it => it.bale != i)
    }
  }

  index = @rolling_bale() else return []
  var moving = copy @bales[index].motion
  moving.roll(@field)
  var happenings = collide(edit moving, edit @fences, @field, @bales)
  @bales[index].move_to(moving, @field)
  note_visits(edit @visits, index, moving, @field.ponds, edit happenings)
  happenings
}

// A bank curves, so a bale that noses over it can get its middle wet and neither end.
spec fn is_wet(moving: Motion, pond: Pond) -> Bool {
  ends = moving.ends()
  pond.water.has(ends[0]) or pond.water.has(moving.position) or pond.water.has(ends[1])
}

spec fn notes_wet_ponds(
  was: [Visit],
  now: [Visit],
  bale: Int,
  moving: Motion,
  ponds: [Pond],
) -> Bool {
  every visit: Visit {
    is_new = visit.bale == bale and visit.pond < ponds.size and is_wet(moving, ponds[visit.pond])
    now.has(visit) == (was.has(visit) or is_new)
  }
}

fn note_visits(
  edit visits: List<Visit>,
  bale: Size,
  moving: Motion,
  ponds: [Pond],
  edit heard: List<Happening>,
) {
  claim notes_wet_ponds(old visits, visits, bale, moving, ponds)
  claim visits.filter(it => it.bale != bale) == (old visits).filter(it => it.bale != bale)
  claim heard.count(it => it == :crack) == (old heard).count(it => it == :crack)

  [left, right] = moving.ends()
  for index, pond in ponds {
    invariant notes_wet_ponds(old visits, visits, bale, moving, ponds[..index])

    visit = Visit { bale, pond: index }
    if not visits.has(visit) and [left, moving.position, right].any(it => pond.water.has(it)) {
      visits.push(visit)
      heard.push(:splash)
    }
  }
}

// Where a push would take a bale, at each fifth of a second. It stops after the first few seconds,
// since the rest is for the player to read from the contours.
pub fn Day.forecast(self, index: Size, aim: Aim) -> List<Vector> {
  var trial = copy self
  var points = List<Vector>()
  if not trial.push(index, aim) { return points }
  while points.size < 13 and trial.rolling_bale() is not none {
    for _ in 0..ticks_per_second / 5 { _ = trial.tick() }
    points.push(trial.bales[index].motion.position)
  }

  points
}
