// The map is a stack of canvases. The turf is lowest, and the bales' tracks lie on it. The contours
// and the scenery go over those, so that no track can dim them, and whatever moves is on top.
import browser
import ./camera { Camera }
import ./effects
import ./game
import ./history
import ./paint/bales
import ./paint/bursts
import ./paint/captions
import ./paint/ducks
import ./paint/fences
import ./paint/guides
import ./paint/pen { Pen }
import ./paint/scenery
import ./paint/tracks
import ./pointer

// This is none until the map has been measured.
var lens: Camera? = none

// A browser that loses its canvases, as when its graphics process restarts, gives them back blank.
var restorations = 0

fn watch_frame(frame: HTMLElement) {
  frame.on_contextrestored(_ => @restorations += 1, capture: true)
  ResizeObserver(_ => measure(frame)).observe(frame)

  // A window that's moved to a sharper screen has more pixels, though its size is the same.
  loop {
    density = window.device_pixel_ratio
    _ = await Window.next_frame()
    if window.device_pixel_ratio != density { measure(frame) }
  }
}

fn measure(frame: HTMLElement) {
  box = frame.get_bounding_client_rect()
  density = window.device_pixel_ratio
  @lens = Camera { width: (box.width * density).round(), height: (box.height * density).round() }
}

fn wipe(canvas: HTMLCanvasElement) -> Pen? { Pen.on_blank(canvas, try @lens) }

task paint_land {
  restart on @lens, @restorations, game.place

  await next_draw()
  turf = wipe(document.element("canvas#turf")) else return
  pen = wipe(document.element("canvas#land")) else return
  scenery.draw(turf, pen, game.today.field)
}

task paint_tracks {
  restart on @lens, @restorations, history.tracks

  await next_draw()
  pen = wipe(document.element("canvas#tracks")) else return
  for _, track in history.tracks { tracks.draw(pen, track) }
}

fn animate(canvas: HTMLCanvasElement) {
  prefers_stillness = window.match_media("(prefers-reduced-motion: reduce)").matches
  var last_frame = await Window.next_frame()
  loop {
    now = await Window.next_frame()
    effects.grow_older((now - last_frame) / 1000.0)
    last_frame = now

    pen = wipe(canvas) else continue
    ducks.draw(pen, game.today, if prefers_stillness { 0.0 } else { now / 1000.0 })
    paint_action(pen)
    for burst in effects.showing { bursts.draw(pen, burst) }
    captions.draw(pen, effects.showing)
  }
}

fn paint_action(pen: Pen) {
  fences.draw(pen, game.today)
  if game.is_aiming { paint_aim(pen) }
  if not game.is_evening {
    guides.draw_farmer(pen, game.today.field.bales[game.chosen], game.chosen_aim)
  }

  bales.draw(pen, game.today)
  if game.is_aiming {
    guides.draw_letters(pen, game.chosen_tries, game.today.bales)
  }
}

fn paint_aim(pen: Pen) {
  guides.draw_tries(pen, game.chosen_tries)
  guides.draw_arrow(pen, game.chosen_bale.motion.position, game.chosen_aim)
  guides.draw_forecast(pen, game.forecast)
}

pub view FieldMap() {
  <div
    id="map"
    class="map"
    class.evening={game.is_evening}
    tabindex="-1"
    role="img"
    aria-label="Contour map of {game.place.title}"
    on.mount={await watch_frame(element)}
    on.pointerdown={pointer.press(event)}
    on.pointermove={pointer.move(event)}
    on.pointerup={pointer.release(event)}
    on.pointercancel={pointer.cancel(event)}
  >
    <canvas id="turf"></canvas>
    <canvas id="tracks"></canvas>
    <canvas id="land"></canvas>
    <canvas id="action" on.mount={await animate(element)}></canvas>
  </div>
}
