import ./aim { Aim }
import ./field { Field, Pond }
import ./helpers { bare_field, play }
import ./shapes { Line, Patch }
import ./vector { Vector }

test "a mixed day is added up" {
  field = Field {
    ..bare_field(),
    bales: [Vector(66.0, 8.0), Vector(52.0, 8.0), Vector(48.0, 8.0), Vector(10.0, 40.0)],
    fence_sections: [Line(Vector(62.0, 6.0), Vector(62.0, 10.0))],
    ponds: [
      Pond { name: "Far Pond", water: Patch(Vector(50.0, 40.0), 3.0, 3.0) },
      Pond { name: "The Ford", water: Patch(Vector(57.0, 8.0), 1.0, 6.0) },
    ],
  }

  report = Report(play(field, [Aim(90, 50), Aim(90, 100), Aim(90, 100), Aim(90, 10)]))
  expect (report.delivered_dry, report.delivered_soggy, report.bales) == (1, 2, 4)
  expect report.sections_charged == 1 and report.ponds_visited == ["The Ford"]
  expect report.takings() == 40 + 20 + 20 - 15
}

fn stars_for(dry: Size, soggy: Size, fences: Size) -> Stars {
  report = Report {
    bales: 4,
    delivered_dry: dry,
    delivered_soggy: soggy,
    sections_charged: fences,
    repairs: fences * 15,
    ponds_visited: [],
  }

  report.stars()
}

test "only a perfect day has three stars" {
  expect stars_for(4, 0, 0) == 3
  expect stars_for(4, 0, 1) == 2 and stars_for(3, 1, 0) == 2 and stars_for(2, 0, 0) == 2
  expect stars_for(2, 0, 1) == 1
  expect stars_for(1, 1, 4) == 0 and stars_for(0, 0, 2) == 0
}
