// The farm's fields, in the order that they're meant to be played.
import ./field { Field }
import ./layouts

pub table Place | title: Str {
  home_paddock  | "Home Paddock"
  sidelong      | "Sidelong"
  gate_close    | "Gate Close"
  mole_meadow   | "Mole Meadow"
  the_scarp     | "The Scarp"
  duck_bottom   | "Duck Bottom"
  skittle_alley | "Skittle Alley"
  long_way_home | "The Long Way Home"
}

pub table advice(place: Place) -> Text {
  :home_paddock  => "It's downhill all the way, and the valley helps to steer. "
    + "Drag on the map to aim, then push."
  :sidelong      => "The field leans south, and so will your bale. "
    + "Aim uphill, and let the slope bring it round."
  :gate_close    => "The gate is open, but the knoll is in the way. "
    + "A fast bale makes its own gate, at a price."
  :mole_meadow   => "The door faces the wrong way. "
    + "Catch one end on mud or a molehill, and the bale swings to that side."
  :the_scarp     =>
    "Red wedges mark ground that can tip a bale over. " + "Cross it the way that they point."
  :duck_bottom   =>
    "Everything rolls toward the pond. " + "Ride round the side of the bowl, and keep the hay dry."
  :skittle_alley => "Bale 4 has an easy run, but leave it until last. "
    + "Turn it first, and bounce the others off its side."
  :long_way_home => "Five bales, one great hollow, and the tractor is still in the shed. "
    + "The order of the bales matters."
}

pub fn Place.field(self) -> Field {
  match self {
    :home_paddock => layouts.home_paddock()
    :sidelong => layouts.sidelong()
    :gate_close => layouts.gate_close()
    :mole_meadow => layouts.mole_meadow()
    :the_scarp => layouts.the_scarp()
    :duck_bottom => layouts.duck_bottom()
    :skittle_alley => layouts.skittle_alley()
    :long_way_home => layouts.long_way_home()
  }
}

pub fn Place.next(self) -> Place? { Place.all.get(Int(self) + 1) }
