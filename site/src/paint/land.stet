// Draws the contour map. All that it knows about the land comes from the Ground that it's given.
import browser
import random
import ../rules/bale { tipping_limit }
import ../rules/contours { Contour }
import ../rules/ground { Facet, Ground, Peg, extent, to_meters }
import ../rules/shapes { Line }
import ../rules/vector { Vector }
import ./colors { paper }
import ./pen { Pen }

const contour_ink = "#7a4f22"
const steep_ink = "#c2402a"

// Points to the north-west, where the light comes from.
const toward_sun = Vector(-0.7, -0.7)

pub fn draw_turf(pen: Pen, land: Ground) {
  draw_relief(pen, land)
  draw_stubble(pen)
}

// `is_clear` says whether a point is free of anything that would hide a contour's height.
pub fn draw(pen: Pen, land: Ground, is_clear: fn(Vector) -> Bool) {
  // It draws every one of the ground's contours, and no others.
  claim every contour in contours.trace_all(land) { draw_contour(_, contour) called }
  claim draw_contour.calls.size == contours.trace_all(land).size

  // Each number is written on a contour of that many meters.
  claim before Pen.label(_, text, spot) {
    any contour in contours.trace_all(land) {
      is_label_of(contour, spot, contour.level / 1000) and text == "{contour.level / 1000}"
    }
  }

  var labels = List<(Vector, Int)>()
  for contour in contours.trace_all(land) {
    invariant every label in labels {
      any other in contours.trace_all(land) { is_label_of(other, label.0, label.1) }
    }

    draw_contour(pen, contour)
    if is_whole_meter(contour) { place_labels(edit labels, contour, is_clear) }
  }

  draw_steep_ground(pen, land)

  // Some contours are steep from end to end, so a number has a patch of paper to hide the wedges.
  for (spot, meters) in labels {
    pen.placed(spot, -pen.camera.rotation(), () => pen.oval(Vector {}, 1.05, 0.7, paper))
    pen.label("{meters}", spot, 1.1, contour_ink, halo: paper)
  }
}

fn is_whole_meter(contour: Contour) -> Bool { contour.level % 1000 == 0 }

fn draw_contour(pen: Pen, contour: Contour) {
  // Thick or thin, the pen is given each of its pieces, just where it was traced.
  claim Pen.lines.calls.size == 1
  claim before Pen.lines(_, drawn) {
    drawn.size == contour.strokes.size and every i, stroke in contour.strokes {
      identical(drawn[i], Line { from: stroke.from.position(), to: stroke.to.position() })
    }
  }

  lines = contour.strokes.map(stroke => Line(stroke.from.position(), stroke.to.position()))
  if is_whole_meter(contour) {
    pen.lines(lines, 0.15, contour_ink)
  } else {
    pen.lines(lines, 0.07, "{contour_ink}99")
  }
}

// The colors are painted at one pixel to a peg, and the browser blends them as it stretches that.
fn draw_relief(pen: Pen, land: Ground) {
  small = document.create_element("canvas")
  small.width = ground.columns + 1
  small.height = ground.rows + 1
  pixels = small.get_context("2d") else return

  (lowest, highest) = land.range()
  for row in 0..=ground.rows {
    for column in 0..=ground.columns {
      peg = Peg { column, row }
      altitude = to_meters(land.height_of(peg) - lowest) / max(to_meters(highest - lowest), 1.0)
      pixels.fill_style = tint(altitude, -land.slope_at(peg.position()).dot(toward_sun))
      pixels.fill_rect(column, row, 1, 1)
    }
  }

  pen.context.draw_image(small, -0.5, -0.5, extent.x + 1.0, extent.y + 1.0)
}

// The lowest ground, at altitude 0, is lush and green. The highest, at 1, is pale and dry.
fn tint(altitude: F64, sunlight: F64) -> Text {
  lightness = 60.0 + 22.0 * altitude + (45.0 * sunlight).clamp(-12.0, 9.0)
  "hsl({100.0 - 56.0 * altitude} {32.0 + 32.0 * altitude}% {lightness}%)"
}

fn draw_stubble(pen: Pen) {
  var chance = random.new(1)
  for color in ["#fffbe055", "#4d621f22"] {
    var stalks = List<Line>()
    for _ in 0..2200 {
      foot = Vector(chance.float() * extent.x, chance.float() * extent.y)
      stalks.push(Line(foot, foot + Vector(chance.float() * 0.2 - 0.1, -0.3)))
    }

    pen.lines(stalks, 0.07, color)
  }
}

// Red wedges point downhill wherever it's steep enough to tip a bale that's side-on.
fn draw_steep_ground(pen: Pen, land: Ground) {
  claim every facet: Facet {
    if land.slope_on(facet).length() > tipping_limit {
      draw_wedge(_, facet.column, facet.row) called
    }
  }

  for row in 0..ground.rows {
    for column in 0..ground.columns {
      invariant every facet: Facet {
        if (facet.row, facet.column) < (row, column)
            and land.slope_on(facet).length() > tipping_limit {
          draw_wedge(_, facet.column, facet.row) called
        }
      }

      if tipping_slope(land, column, row) is some(slope) { draw_wedge(pen, column, row, slope) }
    }
  }
}

fn draw_wedge(pen: Pen, column: Int, row: Int, slope: Vector) {
  middle = Vector(F64(column) + 0.5, F64(row) + 0.5)
  up = slope.unit() * 0.42
  half_base = up.right() * 0.45
  pen.polygon([middle + up + half_base, middle + up - half_base, middle - up], steep_ink)
}

// A square has two facets, and either may be the steep one.
fn tipping_slope(land: Ground, column: Int, row: Int) -> Vector? {
  require 0 <= column < ground.columns, 0 <= row < ground.rows

  claim if result is some(slope) { slope.length() > tipping_limit }
  claim if result is none {
    every point: Vector {
      under = ground.facet_under(point)
      is_here = under.column == column and under.row == row
      not (is_here and land.slope_at(point).length() > tipping_limit)
    }
  }

  for is_north_east in [true, false] {
    slope = land.slope_on(Facet { column, row, is_north_east })
    if slope.length() > tipping_limit { return slope }
  }

  none
}

spec fn is_label_of(contour: Contour, spot: Vector, meters: Int) -> Bool {
  meters * 1000 == contour.level
    and any stroke in contour.strokes { identical(spot, stroke.from.position()) }
}

// Labels keep away from each other, and further away from those on the same contour.
fn place_labels(edit labels: List<(Vector, Int)>, contour: Contour, is_clear: fn(Vector) -> Bool) {
  proved require contour.level % 1000 == 0

  claim labels.size >= old labels.size and every i, label in labels {
    if i < old labels.size {
      identical(label, (old labels)[i])
    } else {
      is_label_of(contour, label.0, label.1)
    }
  }

  meters = contour.level / 1000
  for stroke in contour.strokes {
    spot = stroke.from.position()
    is_crowded = labels.any(((other, height)) => {
      other.distance_to(spot) < (if height == meters { 30.0 } else { 4.0 })
    })

    if not is_crowded and is_clear(spot) { labels.push((spot, meters)) }
  }
}
