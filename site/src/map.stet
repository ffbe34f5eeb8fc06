// The map of the field.
import browser
import ./camera { Camera }
import ./paint/scenery
import ./paint/pen { Pen }
import ./rules/farm { Place }

// This is none until the map has been measured.
var lens: Camera? = none

fn watch_size(frame: HTMLElement) { ResizeObserver(_ => measure(frame)).observe(frame) }

fn measure(frame: HTMLElement) {
  box = frame.get_bounding_client_rect()
  density = window.device_pixel_ratio
  @lens = Camera { width: (box.width * density).round(), height: (box.height * density).round() }
}

task paint_land {
  restart on @lens

  await next_draw()
  canvas = document.element("canvas#land")
  pen = Pen.on_blank(canvas, @lens else return) else return
  scenery.draw(pen, Place.home_paddock.field())
}

pub view FieldMap() {
  <div class="map" on.mount={watch_size(element)}>
    <canvas id="land" role="img" aria-label="Contour map"></canvas>
  </div>
}
