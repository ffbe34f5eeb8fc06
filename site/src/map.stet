// The map. The land is painted once on one canvas, and whatever moves goes on another above it.
import browser
import ./camera { Camera }
import ./game
import ./paint/pen { Pen }
import ./paint/scene
import ./paint/scenery

// This is none until the map has been measured.
var lens: Camera? = none

fn watch_size(frame: HTMLElement) { ResizeObserver(_ => measure(frame)).observe(frame) }

fn measure(frame: HTMLElement) {
  box = frame.get_bounding_client_rect()
  density = window.device_pixel_ratio
  @lens = Camera { width: (box.width * density).round(), height: (box.height * density).round() }
}

fn wipe(canvas: HTMLCanvasElement) -> Pen? { Pen.on_blank(canvas, try @lens) }

task paint_land {
  restart on @lens

  await next_draw()
  pen = wipe(document.element("canvas#land")) else return
  scenery.draw(pen, game.today.field)
}

fn animate(canvas: HTMLCanvasElement) {
  loop {
    _ = await Window.next_frame()
    if wipe(canvas) is some(pen) { paint_action(pen) }
  }
}

fn paint_action(pen: Pen) {
  scene.draw_fences(pen, game.today)
  scene.draw_bales(pen, game.today, game.aims)
}

pub view FieldMap() {
  <div
    id="map"
    class="map"
    role="img"
    aria-label="Contour map of {game.place.title}"
    on.mount={watch_size(element)}
  >
    <canvas id="land"></canvas>
    <canvas id="action" on.mount={await animate(element)}></canvas>
  </div>
}
