// Draws the track that a bale leaves on the turf.
import browser
import ../rules/vector { Vector }
import ./pen { Pen }

// A track is a pale band as wide as the bale. Any line along it would pass for a contour.
pub fn draw(pen: Pen, points: [Vector]) {
  pen.context.line_cap = :butt
  pen.path(points, 2.2, "#fffdf055")
  pen.context.line_cap = :round
}
