// Where the bales have been: their tracks today, and their tries since coming to this field. A bale
// is known by its index.
import ./rules/day { Day }
import ./rules/tries { Tries, Try, latest_try }
import ./rules/vector { Vector }

// The path of each bale that isn't waiting.
pub var tracks = Map<Size, List<Vector>>()

// These outlast taking back and starting over.
pub var bale_tries = Map<Size, Tries>()

pub fn begin_track(bale: Size) { @tracks[bale] = [] }

pub fn extend_track(bale: Size, here: Vector) {
  if @tracks[bale].last() is some(last) and last.distance_to(here) < 0.4 { return }
  @tracks[bale].push(here)
}

pub fn remove_track(bale: Size) { _ = @tracks.swap_remove(bale) }
pub fn clear_tracks() { @tracks = Map() }

pub fn tries_of(bale: Size) -> List<Try> { @bale_tries.get(bale)?.listed else [] }

// The day's latest push has to be this bale's.
pub fn note_try(today: Day, bale: Size) {
  @bale_tries.get_or_insert(bale, Tries()).add(latest_try(today, @tracks[bale]))
}

pub fn clear_tries() { @bale_tries = Map() }
