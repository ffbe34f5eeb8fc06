// The aims that the browser remembers. Each field has a key of its own, so that neither damage nor
// another tab's work in one field can touch another's.
import ./rules/aim { Aim }
import ./rules/farm { Place }
import ./rules/field { Field }
import ./rules/field_aims

// The aims that the browser refused to save, by their field and bale.
var unsaved = Map<(Place, Size), Aim>()

fn key_of(place: Place) -> Text { "hay-bale-aims/{place.name}" }

pub fn recall(place: Place, field: Field) -> List<Aim> {
  claim result.size == field.bales.size

  var aims = field_aims.restore(Storage.get(:local, key_of(place)), field)
  for index, edit aim in aims {
    if @unsaved.get((place, index)) is some(newer) { aim = newer }
  }

  aims
}

// The other bales' aims are read afresh, since another tab may have set them.
pub fn keep(place: Place, field: Field, index: Size, aim: Aim) {
  claim before Storage.set(_, key, _) { key == key_of(place) }

  @unsaved[(place, index)] = aim
  if Storage.set(:local, key_of(place), field_aims.to_text(recall(place, field))) {
    @unsaved.retain((key, _) => key.0 != place)
  }
}
