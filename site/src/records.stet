// What the browser remembers from one visit to the next.
import json { Json }
import storage
import ./rules/farm { Place }
import ./rules/report { Report, Stars }

pub data Best { takings: Int, stars: Stars }
pub Best is Json

// `bests` has the best day in each field that has been finished, by the name of its Place.
data Diary { place: Place = :home_paddock, bests: Map<Text, Best> = Map(), is_muted: Bool = false }
Diary is Json

live diary = storage.slot("hay-bale-diary", Diary {})

pub live last_place = @diary.value.place
pub live is_muted = @diary.value.is_muted
pub live total_stars = Place.all.sum(place => Int(best_in(place)?.stars else 0))

pub fn best_in(place: Place) -> Best? { @diary.value.bests.get(place.name) }

pub fn toggle_sound() { @diary.change(it => it.is_muted = not it.is_muted) }

pub fn note_visit(place: Place) { @diary.change(it => it.place = place) }

pub fn note_day(place: Place, report: Report) {
  latest = Best { takings: report.takings(), stars: report.stars() }
  @diary.change(it => {
    edit best = it.bests.get_or_insert(place.name, latest)
    if latest.takings > best.takings { best = latest }
  })
}
