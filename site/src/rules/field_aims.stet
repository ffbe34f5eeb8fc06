// The aims of all the bales in a field, and the text in which they're saved.
import json
import ./aim { Aim }
import ./field { Field }

// Each bale faces the barn's door.
fn opening(field: Field) -> List<Aim> {
  field.bales.map(start => Aim(Aim.from_arrow(field.barn.door - start).bearing, 50))
}

pub fn to_text(aims: List<Aim>) -> Text { json.encode(aims) }

// The text may have been damaged, or saved when the field had other bales.
pub fn restore(saved: Str?, field: Field) -> List<Aim> {
  claim result.size == field.bales.size
  claim match json.try_decode<List<Aim>>(saved else "") {
    some(aims) if aims.size == field.bales.size => result == aims
    else => result == opening(field)
  }

  aims = json.try_decode<List<Aim>>(saved else "") else return opening(field)
  if aims.size == field.bales.size { aims } else { opening(field) }
}

pub proof fn reads_back(aims: List<Aim>, field: Field) {
  require aims.size == field.bales.size

  claim restore(to_text(aims), field) == aims
}
