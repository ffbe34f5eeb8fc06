// The events that are marked, both by a burst on the map and by a sound.
pub type Cue = shove | thump | crack | splash | tip | delivery
