// Which sections of fence are down, and what the farmer owes for them.

// In pounds.
pub const repair_fee = 15

// A section is known by its place in the field's list. The bill is always one fee for each section
// that has been broken, however many times it has been hit, mended or broken again.
pub type Fences {
  pub readonly is_down: List<Bool>,
  // Whether it has been down at any time today.
  pub readonly is_charged: List<Bool>,
  pub readonly bill: Int,
}
  claim @bill == repair_fee * @is_charged.count(it => it)
  claim @is_charged.size == @is_down.size and every i, is_down_now in @is_down {
    if is_down_now { @is_charged[i] }
  }

// No charge has been dropped, and the only new ones are for sections that are down.
pub spec fn charges_what_fell(was: Fences, now: Fences) -> Bool {
  now.is_charged.size == was.is_charged.size and every i, is_charged in now.is_charged {
    is_charged == (was.is_charged[i] or now.is_down[i])
  }
}

pub fn Fences.new(sections: Size) -> Fences {
  claim result.is_down.size == sections and result.bill == 0

  none_yet = List.filled(sections, false)
  Fences { is_down: none_yet, is_charged: none_yet, bill: 0 }
}

pub fn Fences.down_count(self) -> Size { @is_down.count(it => it) }
pub fn Fences.charged_count(self) -> Size { @is_charged.count(it => it) }

pub fn Fences.is_mended(self, section: Size) -> Bool {
  @is_charged[section] and not @is_down[section]
}

pub fn Fences.flatten(edit self, section: Size) {
  require section < @is_down.size

  claim @is_down.size == old @is_down.size
  claim every i, was_down in old @is_down { @is_down[i] == (was_down or i == section) }
  claim charges_what_fell(old self, self)

  @is_down[section] = true
  if @is_charged[section] { return }
  @is_charged[section] = true
  @bill += repair_fee
}

pub fn Fences.mend(edit self, section: Size) {
  require section < @is_down.size

  @is_down[section] = false
}
