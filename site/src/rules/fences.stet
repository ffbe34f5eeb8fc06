// Which sections of fence are down, and what the farmer owes for them.

// In pounds.
pub const repair_fee = 15

// A section is known by its place in the field's list. The bill is always one fee for each section
// that's broken, however many times it has been hit.
pub type Fences { pub readonly is_broken: List<Bool>, pub readonly bill: Int }
  claim @bill == repair_fee * @is_broken.count(it => it)

pub fn Fences.new(sections: Size) -> Fences {
  claim result.is_broken.size == sections and result.bill == 0

  Fences { is_broken: List.filled(sections, false), bill: 0 }
}

pub fn Fences.broken_count(self) -> Size { @is_broken.count(it => it) }

pub fn Fences.flatten(edit self, section: Size) {
  require section < @is_broken.size

  claim @is_broken.size == old @is_broken.size
  claim every i, was_broken in old @is_broken { @is_broken[i] == (was_broken or i == section) }

  if @is_broken[section] { return }
  @is_broken[section] = true
  @bill += repair_fee
}
