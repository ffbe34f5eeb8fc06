// Aiming on the map. The arrow follows a drag, and a press on a waiting bale chooses that one.
import ./camera { Camera }
import ./game { BaleId }
import ./rules/aim { Aim }
import ./rules/vector { Vector }
import ./tentative_aims

// A press counts as being on a bale if it's this many meters from its middle.
const reach = 2.2

data Drag { pointer: Int, bale: BaleId }

var drag: Drag? = none

fn meters_of(event: PointerEvent) -> Vector {
  Camera { width: event.width, height: event.height }.to_field(Vector(event.x, event.y))
}

pub fn press(event: PointerEvent) {
  if event.button != 0 or not game.is_aiming or @drag is not none { return }
  if tentative_aims.are_called_off { return }
  if waiting_bale_at(meters_of(event)) is some(index) { game.choose(index) }
  @drag = Drag { pointer: event.id, bale: game.chosen_id }
  move(event)
}

fn waiting_bale_at(spot: Vector) -> Size? {
  game.today.bales.find_where(bale => {
    bale.fate == :waiting and bale.motion.position.distance_to(spot) < reach
  })
}

// A drag can outlast its bale or its field, if a key is pressed. It mustn't go on to aim another.
fn is_dragging(event: PointerEvent) -> Bool {
  @drag == Drag { pointer: event.id, bale: game.chosen_id }
}

pub fn move(event: PointerEvent) {
  arrow = meters_of(event) - game.chosen_bale.motion.position
  if is_dragging(event) and arrow.length() >= reach { tentative_aims.set(Aim.from_arrow(arrow)) }
}

pub fn release(event: PointerEvent) {
  if @drag?.pointer == event.id { @drag = none }
}

pub fn cancel(event: PointerEvent) {
  if is_dragging(event) { tentative_aims.put_back() }
  release(event)
}
