// How the page puts things into words.
import ./rules/bale { Fate, tipping_limit }
import ./rules/report { Stars }
import ./rules/tries { Try }

pub table fate_label(fate: Fate, is_soggy: Bool) -> Str {
  :waiting   | _     => "Waiting"
  :rolling   | _     => "Rolling"
  :delivered | false => "In the barn"
  :delivered | true  => "In the barn, soggy"
  :stranded  | _     => "Stranded"
  :tipped    | _     => "On its end"
  :sunk      | _     => "In a pond"
}

pub fn outcome(attempt: Try) -> Text {
  ending = match attempt.ending {
    :cut_short => "Cut short"
    :at_rest(fate, is_soggy) => fate_label(fate, is_soggy)
  }

  if attempt.sections_broken == 0 { return ending }
  "{ending}, broke {attempt.sections_broken.with_noun("section", "sections")}"
}

// What follows the bale's name in the news.
pub fn fate_news(fate: Fate, is_soggy: Bool, side_slope: F64) -> Text {
  match fate {
    :waiting => "is ready for its one push."
    :rolling => "is away!"
    :delivered if is_soggy => "is home, but soggy hay fetches half price."
    :delivered => "is home and dry."
    :stranded => "is stranded. It stays there as a bumper."
    :tipped => "tipped on a side slope of {slope_reading(side_slope)}%."
    :sunk => "has gone to live with the ducks."
  }
}

pub fn mending_news(sections: Int) -> Text {
  "{sections.with_noun("section of fence was", "sections of fence were")} mended."
}

pub table verdict(stars: Stars) -> Str {
  3    => "A perfect day. The tractor stays in the shed."
  2    => "A fair day. For a third star, bring every bale home dry and spare the fences."
  1    => "It paid for supper, but the neighbors are talking."
  else => "The farmer sighs, and goes to fetch the tractor."
}

pub fn money(pounds: Int) -> Text {
  // A best day comes from the browser's storage, where it could be anything.
  claim never panics

  if pounds < 0 { "−£{-i128(pounds)}" } else { "£{pounds}" }
}

pub fn percent(share: F64) -> Text { "{(share * 100.0).to_fixed(0)}%" }

// The side slope as a whole percentage. One that's just over the limit isn't rounded down to it.
pub fn slope_reading(slope: F64) -> Int {
  claim (result > 25) == (slope.abs() > tipping_limit)

  nearest = (slope.abs() * 100.0).round().to_int_clamped()
  if slope.abs() > tipping_limit { max(nearest, 26) } else { nearest }
}

const compass_points = ["N", "NE", "E", "SE", "S", "SW", "W", "NW"]

pub fn compass_point(bearing: Int) -> Str { compass_points[((bearing + 22) / 45).floor_mod(8)] }

expect [0, 22, 23, 90, 247, 338].map(it => compass_point(it)) == ["N", "N", "NE", "E", "SW", "N"]
