// The colors that several pictures share. One that a single picture uses stays beside it.

pub const shadow = "#28301444"

// The map's own paper, which shows under a height or the north arrow.
pub const paper = "#fbf5df"

// Fences and the north arrow.
pub const dark_brown: Literal = "#4d331c"

// The guides are blue and cream. style.css has these as --guide-blue and --cream.
pub const guide_blue = "#24527a"
pub const cream = "#fffaec"
