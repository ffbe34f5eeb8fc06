// The dialog in which to choose a field, with a small map of each.
import browser
import widgets/dialog
import ./camera { Camera }
import ./game
import ./paint/bales
import ./paint/fences
import ./paint/pen { Pen }
import ./paint/scenery
import ./records
import ./rules/day { Day }
import ./rules/farm { Place }
import ./stars { StarRow }
import ./words

pub view FieldPicker(on.close) {
  fn pick(place: Place) {
    game.go_to(place)
    on.close()
  }

  <dialog.Dialog class="picker light" aria-label="The farm" on.close={on.close()}>
    <header>
      <h2>"The farm"</h2>
      <p class="muted">"{records.total_stars} of {3 * Place.all.size} stars"</p>
      <button on.click={on.close()}>"Close"</button>
    </header>
    <div class="places">
      for place in Place.all { <PlaceCard place={place} on.pick={pick(place)}/> }
    </div>
  </dialog.Dialog>
}

view PlaceCard(place: Place, on.pick) {
  <button class="plain place" aria-pressed={place == game.place} on.click={on.pick()}>
    <canvas aria-hidden="true" on.mount={await keep_painted(element, place)}></canvas>
    <b>{place.title}</b>
    <span class="best">
      if records.best_in(place) is some(best) {
        "Best {words.money(best.takings)} " <StarRow earned={best.stars}/>
      } else {
        "Not yet finished"
      }
    </span>
  </button>
}

// A canvas that the browser has lost comes back blank.
fn keep_painted(canvas: HTMLCanvasElement, place: Place) {
  loop {
    await paint_thumbnail(canvas, place)
    _ = await canvas.next_contextrestored()
  }
}

// The maps are painted one to a frame, so that the dialog opens at once.
fn paint_thumbnail(canvas: HTMLCanvasElement, place: Place) {
  for _ in 0..=Int(place) { _ = await Window.next_frame() }
  pen = Pen.on_blank(canvas, Camera { width: 480.0, height: 300.0 }) else return
  morning = Day(place.field())
  scenery.draw(pen, pen, morning.field)
  fences.draw(pen, morning)
  bales.draw(pen, morning)
}
