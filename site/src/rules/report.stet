// The evening report, which adds up a day. Money is in whole pounds.
import ./day { Day }
import ./fences { repair_fee }

pub const dry_price = 40
pub const soggy_price = 20

pub data Report {
  bales: Size,
  delivered_dry: Size,
  delivered_soggy: Size,
  // Those that have been down at any time today. The page calls them the fences flattened.
  sections_charged: Size,
  repairs: Int,
  ponds_visited: List<Text>,
}

// The prices are written out, so that the claims don't take them from the code.
spec fn earned_by(today: Day, index: Int) -> Int {
  if not (0 <= index < today.bales.size) or today.bales[index].fate != :delivered { return 0 }
  if today.visits.any(visit => visit.bale == index) { 20 } else { 40 }
}

pub fn Report.new(today: Day) -> Report {
  claim result.sections_charged == today.fences.is_charged.count(it => it)
  claim result.repairs == repair_fee * result.sections_charged
  claim result.delivered() == today.bales.count(it => it.fate == :delivered)
  claim result.bales == today.bales.size

  // The takings are the hay, less one fee for each section that has been broken, mended or not.
  spec hay = range_list(0, today.bales.size).sum(index => earned_by(today, index))
  claim result.hay_value() == hay
  claim result.takings() == hay - 15 * today.fences.is_charged.count(it => it)

  claim result.ponds_visited
    == range_list(0, today.field.ponds.size)
      .filter(pond => today.visits.any(visit => visit.pond == pond))
      .map(pond => today.field.ponds[pond].name)

  var dry = 0, soggy = 0
  for index, bale in today.bales {
    if bale.fate != :delivered { continue }
    if today.is_soggy(index) { soggy += 1 } else { dry += 1 }
  }

  Report {
    bales: today.bales.size,
    delivered_dry: dry,
    delivered_soggy: soggy,
    sections_charged: today.fences.charged_count(),
    repairs: today.fences.bill,
    ponds_visited: ponds_visited(today),
  }
}

// A pond is listed once, however many bales have been in it.
fn ponds_visited(today: Day) -> List<Text> {
  var names = List<Text>()
  for index, pond in today.field.ponds {
    if today.was_visited(index) { names.push(pond.name) }
  }

  names
}

pub fn Report.delivered(self) -> Int { Int(@delivered_dry) + @delivered_soggy }
pub fn Report.hay_value(self) -> Int { dry_price * @delivered_dry + soggy_price * @delivered_soggy }
pub fn Report.takings(self) -> Int { @hay_value() - @repairs }

pub type Stars = Int where 0 <= it <= 3

// Three stars are for a perfect day, two for half of its takings, and one for any profit.
pub fn Report.stars(self) -> Stars {
  // A bale that's lost or wet, or any repair, costs the third star.
  claim if @delivered() <= @bales and @repairs >= 0 {
    (result == 3) == (0 < @bales == @delivered_dry and @repairs == 0)
  }

  claim (result == 0) == (@takings() <= 0)
  claim if @bales > 0 { (result >= 2) == (@takings() >= 20 * @bales) }

  perfect = dry_price * @bales
  if @takings() <= 0 { return 0 }
  if @takings() == perfect { 3 } else if @takings() * 2 >= perfect { 2 } else { 1 }
}
