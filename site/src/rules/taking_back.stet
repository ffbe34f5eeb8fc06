// This never runs. It proves that a push that's taken back might as well have been a turn.
//
// All that can come between a push and its take-back is ticks, mending, turns of waiting bales, and
// later pushes that have been taken back themselves. There's a rule here for the push, for a tick,
// for mending and for a turn, and each compares the whole of the day.
import ./aim { Aim }
import ./day { Day }

pub proof fn undoes_a_push(today: Day, index: Size, aim: Aim) {
  require index < today.bales.size and today.bales[index].fate == :waiting
  require today.bales.all(it => it.fate != :rolling)

  claim if pushed(today, index, aim) returns rolling
      and taken_back(rolling) returns undone
      and turned(today, index, aim) returns only_turned {
    identical(undone, only_turned)
  }
}

pub proof fn undoes_a_tick(today: Day) {
  claim identical(taken_back(ticked(today)), taken_back(today))
}

pub proof fn undoes_mending(today: Day) {
  require not today.pushes.is_empty()

  claim if mended(today) returns after { identical(taken_back(after), taken_back(today)) }
}

pub proof fn keeps_a_turn(today: Day, index: Size, aim: Aim) {
  require index < today.bales.size and today.bales[index].fate == :waiting

  claim identical(taken_back(turned(today, index, aim)), turned(taken_back(today), index, aim))
}

fn turned(take today: Day, index: Size, aim: Aim) -> Day {
  today.turn(index, aim)
  today
}

fn pushed(take today: Day, index: Size, aim: Aim) -> Day {
  _ = today.push(index, aim)
  today
}

fn ticked(take today: Day) -> Day {
  _ = today.tick()
  today
}

fn mended(take today: Day) -> Day {
  _ = today.mend()
  today
}

fn taken_back(take today: Day) -> Day {
  _ = today.take_back()
  today
}
