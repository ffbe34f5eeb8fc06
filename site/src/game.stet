// The day that's being played, and the moves that change it.
import ./clock
import ./effects
import ./history
import ./kept_aims
import ./news
import ./records
import ./rules/aim { Aim }
import ./rules/day { Day }
import ./rules/farm { Place }
import ./rules/field { Field }
import ./rules/report { Report }
import ./sound { Speaker }

pub var place = records.last_place
live field = @place.field()

// Each bale keeps its aim when the day starts over, so that a near miss can be corrected. These
// are recalled only on coming to a field, so another tab can't turn a bale in this one's day.
pub var aims = kept_aims.recall(@place, @field)

pub var today = morning(@field, @aims)

// The bale that's being aimed or is rolling, or in the evening the one that went last.
pub var chosen: Size = 0

// A drag or a note can outlast its field, so it knows a bale by its field as well as its index.
pub data BaleId { place: Place, index: Size }

pub live chosen_id = BaleId { place: @place, index: @chosen }
pub live chosen_aim = @aims[@chosen]
pub live chosen_bale = @today.bales[@chosen]
pub live chosen_tries = history.tries_of(@chosen)
pub live is_aiming = @chosen_bale.fate == :waiting
pub live is_rolling = @chosen_bale.fate == :rolling
pub live is_evening = @today.is_over()
pub live can_take_back = not @today.pushes.is_empty()
pub live can_mend = not @today.mendable().is_empty()
pub live tally = Report(@today)
pub live forecast = if @is_aiming { @today.forecast(@chosen, @chosen_aim) } else { [] }

fn morning(field: Field, bale_aims: [Aim]) -> Day {
  var fresh = Day(field)
  for index, aim in bale_aims { fresh.turn(index, aim) }
  fresh
}

pub fn go_to(next: Place) {
  // The aims and the tries are only ever replaced on leaving their field.
  claim if next == old @place {
    @aims == old @aims and identical(history.bale_tries, old history.bale_tries)
  }

  // A day that's under way goes on.
  if next == @place {
    if @is_evening { start_over() }
    return
  }

  @place = next
  @aims = kept_aims.recall(next, @field)
  history.clear_tries()
  begin_day()
  records.note_visit(next)
}

pub fn start_over() {
  claim @aims == old @aims
  claim if not old @is_rolling { identical(history.bale_tries, old history.bale_tries) }

  if @is_rolling { history.note_try(@today, @chosen) }
  begin_day()
}

fn begin_day() {
  @today = morning(@field, @aims)
  @chosen = 0
  history.clear_tracks()
  news.clear()
  effects.clear()
}

pub fn choose(index: Size) {
  if @is_aiming and @today.bales[index].fate == :waiting { @chosen = index }
}

pub fn choose_next() {
  count = @today.bales.size
  following = List.filled_by(count, step => (@chosen + 1 + step) % count)
  choose(following.first_where(index => @today.bales[index].fate == :waiting) else return)
}

// Returns false if it can't be turned. A bale that has been pushed keeps the aim that it went with,
// and no bumper turns during a roll. This saves nothing, so aim a bale through aiming.stet.
pub fn turn(index: Size, aim: Aim) -> Bool {
  if not @is_aiming or @today.bales[index].fate != :waiting { return false }
  @aims[index] = aim
  @today.turn(index, aim)
  true
}

pub fn push() {
  claim not (Day.push returned true) or sound.play(:shove) called

  if not @today.push(@chosen, @chosen_aim) { return }
  clock.stop_hurrying()
  history.begin_track(@chosen)
  effects.show(:shove, @chosen_bale.motion)
}

pub fn mend_fences() {
  claim identical(@today.bales, old @today.bales) and @chosen == old @chosen
  claim @aims == old @aims and identical(history.bale_tries, old history.bale_tries)
  claim never uses Storage

  sections = @today.mend()
  if sections > 0 { news.announce(:mended(sections)) }
}

pub fn take_back() {
  // It saves nothing, so no kept aim changes and no best day is lowered.
  claim never uses Storage
  claim not (Day.take_back returned some(_)) or Speaker.hush called

  if undo_latest_push() { sound.hush() }
}

// This is apart from `take_back` for the sake of its claim. The prover has to suppose that a port,
// such as the speaker, could change any var.
fn undo_latest_push() -> Bool {
  claim @aims == old @aims

  if @is_rolling { history.note_try(@today, @chosen) }
  @chosen = @today.take_back() else return false
  history.remove_track(@chosen)
  news.clear()
  effects.clear()
  true
}

task roll {
  run while @is_rolling

  await clock.run(() => if @is_rolling { tick() })
}

fn tick() {
  happenings = @today.tick()
  for happening in happenings { effects.mark_happening(happening, @chosen_bale.motion) }
  history.extend_track(@chosen, @chosen_bale.motion.position)
  if @is_rolling { return }

  effects.mark_fate(@chosen_bale, @today.is_soggy(@chosen))
  history.note_try(@today, @chosen)
  news.announce(:settled(@chosen))
  @chosen = @today.first_waiting_bale() else @chosen
  if @is_evening { records.note_day(@place, @tally) }
}
