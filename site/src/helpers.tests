import test_tabs { BrowserTab, TestColor, css }
import ./rules/vector { Vector }

// Where a point of the field is on the map, which is 80 meters wide.
pub fn pixel_of(tab: BrowserTab, point: Vector) -> Vector {
  point * (tab.bounding_box(css("#land")).width / 80.0)
}

pub fn color_on(tab: BrowserTab, canvas: Str, point: Vector) -> TestColor {
  pixel = pixel_of(tab, point)
  tab.color_at(css(canvas), pixel.x, pixel.y)
}
