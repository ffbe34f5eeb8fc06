// The bursts that are on show. They're only decoration, and nothing in the rules reads them.
import ./cues { Cue }
import ./paint/bursts { Burst }
import ./rules/bale { Bale }
import ./rules/collisions { Happening }
import ./rules/fences { repair_fee }
import ./rules/motion { Motion }
import ./rules/report { dry_price, soggy_price }
import ./sound
import ./words { money }

pub var showing: List<Burst> = []

pub fn show(cue: Cue, motion: Motion, caption: Str = "") {
  claim sound.play(cue) called and sound.play.calls.size == 1

  @showing.push(Burst { cue, motion, caption })
  sound.play(cue)
}

pub fn mark_happening(happening: Happening, motion: Motion) {
  claim happening != :thump or sound.play(:thump) called
  claim happening is not :crack | :crack_again or sound.play(:crack) called
  claim happening != :splash or sound.play(:splash) called

  // A price floats over a section only when it's charged.
  claim before money(_) { happening == :crack }

  match happening {
    :thump => show(:thump, motion)
    :crack => show(:crack, motion, caption: money(-repair_fee))
    :crack_again => show(:crack, motion, caption: "No charge")
    :splash => show(:splash, motion, caption: "Quack!")
  }
}

pub fn mark_fate(bale: Bale, is_soggy: Bool) {
  claim bale.fate != :delivered or sound.play(:delivery) called
  claim bale.fate != :tipped or sound.play(:tip) called

  price = if is_soggy { soggy_price } else { dry_price }
  if bale.fate == :delivered { show(:delivery, bale.motion, caption: "+{money(price)}") }
  if bale.fate == :tipped { show(:tip, bale.motion, caption: "Tipped!") }
}

pub fn grow_older(seconds: F64) { bursts.grow_older(edit @showing, seconds) }

pub fn clear() { @showing = [] }
