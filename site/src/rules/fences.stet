// Which sections of fence are down, and what the farmer owes for them.

// In pounds.
pub const repair_fee = 15

// A section is known by its place in the field's list. The bill is always one fee for each section
// that has been broken, however many times it has been hit, mended or broken again.
pub type Fences {
  // Whether it's down now.
  pub readonly is_broken: List<Bool>,
  // Whether it has been down today.
  pub readonly is_charged: List<Bool>,
  pub readonly bill: Int,
}
  claim @bill == repair_fee * @is_charged.count(it => it)
  claim @is_charged.size == @is_broken.size and every i, is_down in @is_broken {
    if is_down { @is_charged[i] }
  }

// No charge has been dropped, and the only new ones are for sections that are down.
pub spec fn charges_what_fell(was: Fences, now: Fences) -> Bool {
  now.is_charged.size == was.is_charged.size and every i, is_charged in now.is_charged {
    is_charged == (was.is_charged[i] or now.is_broken[i])
  }
}

pub fn Fences.new(sections: Size) -> Fences {
  claim result.is_broken.size == sections and result.bill == 0

  none_yet = List.filled(sections, false)
  Fences { is_broken: none_yet, is_charged: none_yet, bill: 0 }
}

pub fn Fences.broken_count(self) -> Size { @is_broken.count(it => it) }
pub fn Fences.charged_count(self) -> Size { @is_charged.count(it => it) }

pub fn Fences.is_mended(self, section: Size) -> Bool {
  @is_charged[section] and not @is_broken[section]
}

pub fn Fences.flatten(edit self, section: Size) {
  require section < @is_broken.size

  claim @is_broken.size == old @is_broken.size
  claim every i, was_broken in old @is_broken { @is_broken[i] == (was_broken or i == section) }
  claim charges_what_fell(old self, self)

  @is_broken[section] = true
  if @is_charged[section] { return }
  @is_charged[section] = true
  @bill += repair_fee
}

pub fn Fences.mend(edit self, section: Size) {
  require section < @is_broken.size

  @is_broken[section] = false
}
