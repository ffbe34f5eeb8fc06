// Changing a bale's aim, both in the day and as the browser keeps it.
import ./game { BaleId }
import ./kept_aims
import ./rules/aim { Aim }

// A bale's aim as it's shown and as it's kept, which differ if another tab has aimed it since.
pub type AimNote { pub readonly bale: BaleId, shown: Aim, kept: Aim }

pub fn note_aim() -> AimNote {
  kept = kept_aims.recall(game.place, game.today.field)[game.chosen]
  AimNote { bale: game.chosen_id, shown: game.chosen_aim, kept }
}

pub fn set_aim(next: Aim) {
  // Just the chosen bale gets the aim, and the browser is given the same.
  claim game.aims.size == old game.aims.size and every index, earlier in old game.aims {
    game.aims[index] == if index == old game.chosen and old game.is_aiming { next } else { earlier }
  }

  claim kept_aims.keep.calls.size == if old game.is_aiming { 1 } else { 0 }
  claim before kept_aims.keep(where_kept, _, index, aim) {
    where_kept == old game.place and index == old game.chosen and aim == next
  }

  apply(AimNote { bale: game.chosen_id, shown: next, kept: next })
}

pub fn put_back(note: AimNote) {
  // Just the noted bale gets an aim, which is the one that it had, and so does the browser.
  spec is_here = note.bale.place == old game.place
  spec can_turn = old (game.is_aiming and game.today.bales[note.bale.index].fate == :waiting)
  claim game.aims.size == old game.aims.size and every index, earlier in old game.aims {
    game.aims[index]
      == if is_here and index == note.bale.index and can_turn { note.shown } else { earlier }
  }

  claim kept_aims.keep.calls.size == if not is_here or can_turn { 1 } else { 0 }
  claim before kept_aims.keep(where_kept, _, index, aim) {
    where_kept == note.bale.place and index == note.bale.index and aim == note.kept
  }

  apply(note)
}

// A bale in a field that has been left has only its kept aim to change.
fn apply(note: AimNote) {
  (place, index) = (note.bale.place, note.bale.index)
  if place != game.place {
    kept_aims.keep(place, place.field(), index, note.kept)
  } else if game.turn(index, note.shown) {
    kept_aims.keep(place, game.today.field, index, note.kept)
  }
}
