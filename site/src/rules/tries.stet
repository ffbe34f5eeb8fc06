// What's remembered of a bale's latest pushes, so that the player can compare them.
import ./aim { Aim }
import ./bale { Fate }
import ./day { Day }
import ./vector { Vector }

pub const most_listed = 3

pub type Ending = cut_short | at_rest(fate: Fate, is_soggy: Bool)

pub data Try { aim: Aim, ending: Ending, sections_broken: Int, path: List<Vector> }

// The day's latest push, as far as it has got. `track` has the points that it passed on the way.
pub fn latest_try(today: Day, track: [Vector]) -> Try {
  require not today.pushes.is_empty()

  claim result.aim == today.pushes[today.pushes.size - 1].aim
  claim (result.ending == :cut_short) == today.bales.any(it => it.fate == :rolling)

  latest = today.pushes[today.pushes.size - 1]
  bale = today.bales[latest.bale]
  Try {
    aim: latest.aim,
    ending: if bale.fate == :rolling {
      :cut_short
    } else {
      :at_rest(bale.fate, today.is_soggy(latest.bale))
    },
    sections_broken: Int(today.fences.down_count()) - latest.fences_before.down_count(),
    path: [today.field.bales[latest.bale]] + track + [bale.motion.position],
  }
}

// One bale's tries, newest first.
pub type Tries { pub readonly listed: List<Try> = [] }
  claim @listed.size <= 3

  // No aim is listed twice.
  claim every later in 0..@listed.size {
    every earlier in 0..later { @listed[earlier].aim != @listed[later].aim }
  }

pub fn Tries.new() -> Tries { Tries {} }

pub fn Tries.add(edit self, newest: Try) {
  spec others = (old @listed).filter(it => it.aim != newest.aim)
  claim identical(@listed, [newest] + others[..min(others.size, 2)])

  @listed.retain(it => it.aim != newest.aim)
  @listed.insert(0, newest)
  @listed.truncate(most_listed)
}
