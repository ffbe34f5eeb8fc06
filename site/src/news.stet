// The line of news in the panel.
import ./rules/bale { side_slope }
import ./rules/day { Day }
import ./words

pub type Headline = settled(bale: Size) | mended(sections: Size)

// What happened most recently, unless a push has been taken back since.
var headline: Headline? = none

pub fn announce(latest: Headline) { @headline = latest }
pub fn clear() { @headline = none }

// While it rolls, or if there's no headline, the news is of the chosen bale.
pub fn text(today: Day, chosen: Size) -> Text {
  if today.bales[chosen].fate == :rolling { return of_bale(today, chosen) }
  match @headline {
    some(:settled(index)) => of_bale(today, index)
    some(:mended(sections)) => words.mending_news(sections)
    none => of_bale(today, chosen)
  }
}

fn of_bale(today: Day, index: Size) -> Text {
  bale = today.bales[index]
  slope = side_slope(today.field.ground, bale.motion)
  "Bale {index + 1} {words.fate_news(bale.fate, today.is_soggy(index), slope)}"
}
