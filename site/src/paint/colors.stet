// The colors that several pictures share. One that a single picture uses stays beside it.
// style.css has the last three too, for the legend and the list of tries.

pub const shadow = "#28301444"

// The map's own paper, which shows under a height or the north arrow.
pub const paper = "#fbf5df"

// Fences and the north arrow.
pub const dark_brown = "#4d331c"

// The guides are blue and cream.
pub const guide_blue = "#24527a"
pub const cream = "#fffaec"
