import random { Rng }
import ../rules/motion { Motion }

const cameras = [Camera { width: 960.0, height: 600.0 }, Camera { width: 370.0, height: 592.0 }]

fn burst_at(position: Vector, caption: Str) -> Burst {
  Burst { cue: :crack, motion: Motion { position, heading: 0.0 }, caption }
}

test "a caption that's alone floats up from just over its burst" {
  (camera, x, y) = each((cameras[0], 30.0, 20.0), (cameras[1], 20.0, 50.0))
  for (age, height) in [(0.0, 2.5), (0.7, 3.5)] {
    caption = lay_out([Burst { ..burst_at(Vector(30.0, 20.0), "Quack!"), age }], camera)[0]
    expect caption.middle.distance_to(Vector(x, y - height)) < 0.001
  }
}

// Somewhere that a bale could be, within a few meters of the crowd's middle.
fn burst_in_crowd(middle: Vector, edit chance: Rng) -> Burst {
  spot = middle + Vector(chance.float() - 0.5, chance.float() - 0.5) * F64(chance.below(12))
  words = ["−£15", "No charge", "Quack!", "Tipped!", "+£40", ""]
  burst_at(Vector(spot.x.clamp(1.5, 78.5), spot.y.clamp(1.5, 48.5)), words[chance.below(6)])
}

test "however five bursts crowd together, each caption is whole on the map, and floats steadily" {
  (camera, x, y) = (each(cameras), each(0.0, 40.0, 80.0), each(0.0, 25.0, 50.0))
  corner = Vector(camera.width, camera.height) / camera.pixels_per_meter()
  var chance = random.new(each(0..10))
  var showing = List<Burst>(), before = List<Caption>(), born = 0
  for _ in 0..100 {
    if born < 5 and chance.chance(0.2) {
      showing.push(burst_in_crowd(Vector(x, y), edit chance))
      born += 1
    }

    now = lay_out(showing, camera).filter(it => it.age < lifetime)
    for caption in now {
      half = Vector(width_of(caption.text), line_height) / 2.0 - Vector(0.001, 0.001)
      expect half.x <= caption.middle.x <= corner.x - half.x
      expect half.y <= caption.middle.y <= corner.y - half.y

      // A twentieth of a second ago, it was about 7 cm lower.
      was = caption.middle + Vector(0.0, 0.07)
      expect caption.age == 0.0 or before.any(it => it.middle.distance_to(was) < 0.01)
    }

    before = now
    bursts.grow_older(edit showing, 0.05)
  }

  expect showing.is_empty()
}
