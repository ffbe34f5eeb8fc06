// Lemmas for the proofs about contours, on how far rounding can move a number that's part of the
// way between two whole ones. None of this file runs.

// The number is `share` of the way between `from` and `to`, give or take `error`.
pub spec fn is_between(number: F64, from: Int, to: Int, share: F64, error: F64) -> Bool {
  from.abs() <= 2_000_000
    and to.abs() <= 2_000_000
    and 0.0 <= share <= 1.0
    and number.abs() <= 3e6
    and (number - F64(from) - F64(to - from) * share).abs() <= error
}

pub spec fn is_at_start(share: F64) -> Bool { share <= 1e-12 }
pub spec fn is_at_finish(share: F64) -> Bool { share >= 1.0 - 1e-12 }

// These could be the columns or the rows of two pegs that are next to each other.
spec fn is_short_step(from: Int, to: Int) -> Bool { from.abs() <= 80 and -1 <= to - from <= 1 }

pub proof fn interpolates(from: Int, to: Int, share: F64) {
  require 0 <= from <= 80, 0 <= to <= 80, is_short_step(from, to), 0.0 <= share <= 1.0

  spec number = F64(from) + (F64(to) - F64(from)) * share
  claim 0.0 <= number <= 80.0
  claim if from <= 50 and to <= 50 { number <= 50.0 }
  claim is_between(number, from, to, share, 1e-13)

  prove F64(to) - F64(from) == F64(to - from)
}

pub proof fn place_is_at_an_end(place: F64, from: Int, to: Int, share: F64) {
  require 0.0 <= place <= 80.0, is_short_step(from, to), is_between(place, from, to, share, 1e-13)

  claim if is_at_start(share) { is_between(place, from, from, share, 2e-12) }
  claim if is_at_finish(share) { is_between(place, to, to, share, 2e-12) }

  cases to - from
}

pub proof fn height_is_at_an_end(height: F64, from: Int, to: Int, share: F64) {
  require from.abs() <= 1_000_000, to.abs() <= 1_000_000
  require (is_at_start(share) and is_between(height, from, from, share, 1e-4))
    or (is_at_finish(share) and is_between(height, to, to, share, 1e-4))

  claim is_between(height, from, to, share, 2e-4)
}

pub proof fn shifts(place: F64, from: Int, to: Int, share: F64, error: F64, origin: Int) {
  require 0.0 <= place <= 80.0, is_short_step(from, to), 0 <= origin <= 80, 0.0 <= error <= 1e-11
  require is_between(place, from, to, share, error)

  claim is_between(place - F64(origin), from - origin, to - origin, share, error + 2e-13)

  cases to - from
}

// A step that's between 0 and 1 partway along is between them at both ends.
pub proof fn keeps_its_ends(place: F64, from: Int, to: Int, share: F64) {
  require 0.0 <= place <= 1.0, is_short_step(from, to), is_between(place, from, to, share, 4e-13)

  claim 0 <= from <= 1 or is_at_finish(share)
  claim 0 <= to <= 1 or is_at_start(share)

  prove -1 <= from <= 2
}

// Likewise, one that's on one side of the diagonal partway along is on that side at both ends.
pub proof fn keeps_its_side(more: F64, less: F64, from: (Int, Int), to: (Int, Int), share: F64) {
  require 0.0 <= less <= 1.0, 0.0 <= more <= 1.0, less <= more
  require is_short_step(from.0, to.0), is_short_step(from.1, to.1)
  require -1 <= (to.0 - to.1) - (from.0 - from.1) <= 1
  require is_between(more, from.0, to.0, share, 4e-13), is_between(less, from.1, to.1, share, 4e-13)

  claim from.1 <= from.0 or is_at_finish(share)
  claim to.1 <= to.0 or is_at_start(share)

  cases to.0 - from.0, to.1 - from.1
}

// What a rise of so many millimeters in a meter comes to, after 0 meters or 1.
pub spec fn climb(rise: Int, meters: Int) -> Int {
  if meters == 0 { 0 } else { rise }
}

pub proof fn scales(place: F64, from: Int, to: Int, share: F64, rise: Int) {
  require 0.0 <= place <= 1.0, 0 <= from <= 1, 0 <= to <= 1, rise.abs() <= 2_000_000
  require is_between(place, from, to, share, 4e-12)

  spec meters = F64(rise) / 1000.0 * place
  claim meters.abs() <= 2001.0
  claim is_between(meters * 1000.0, climb(rise, from), climb(rise, to), share, 1e-5)

  prove (meters * 1000.0 - F64(rise) * place).abs() <= 1e-8
  if from == 0 and to == 0 {
    prove place <= 4.1e-12
  } else if from == 0 {
    prove (place - share).abs() <= 4.1e-12
    prove (F64(rise) * place - F64(rise) * share).abs() <= 9e-6
  } else if to == 0 {
    prove (place - 1.0 + share).abs() <= 4.1e-12
    prove (F64(rise) * place - F64(rise) + F64(rise) * share).abs() <= 9e-6
  } else {
    prove 1.0 - place <= 4.1e-12
    prove (F64(rise) * place - F64(rise)).abs() <= 9e-6
  }
}

// `base` and the ends are in millimeters, and the two climbs that are added to it are in meters.
pub proof fn adds(
  base: Int,
  first: F64,
  second: F64,
  from: (Int, Int),
  to: (Int, Int),
  share: F64,
) {
  spec start = base + from.0 + from.1
  spec finish = base + to.0 + to.1

  require base.abs() <= 1_000_000, start.abs() <= 1_000_000, finish.abs() <= 1_000_000
  require first.abs() <= 2001.0, is_between(first * 1000.0, from.0, to.0, share, 1e-5)
  require second.abs() <= 2001.0, is_between(second * 1000.0, from.1, to.1, share, 1e-5)

  claim is_between((F64(base) / 1000.0 + (first + second)) * 1000.0, start, finish, share, 1e-4)
}

pub proof fn divides(low: Int, level: Int, high: Int, height: F64) {
  require -1_000_000 <= low < level <= high <= 1_000_000

  spec share = F64(level - low) / F64(high - low)
  claim 0.0 <= share <= 1.0
  claim if is_between(height, low, high, share, 2e-4) { (height - F64(level)).abs() <= 0.001 }
}
