import ./profile { AxleHole, Bag, Center, Frame, SeatHole }
import ./samples

const setup = Setup {
  axle: AxleHole { name: "axle", forward_mm: 50.0 },
  seat: SeatHole { name: "seat", forward_mm: 20.0, up_mm: 450.0 },
}

test "the center of mass matches one worked out by hand" {
  var loaded = samples.example_profile()
  loaded.chair.rear_wheels_kg = 4.0
  loaded.chair.frame = Frame { kg: 10.0, forward_mm: 250.0, up_mm: 400.0 }
  loaded.rider.kg = 80.0
  loaded.rider.center = Center { forward_mm: 200.0, up_mm: 240.0, left_mm: 10.0 }
  loaded.bags = [
    Bag { kg: 4.0, forward_mm: -120.0, up_mm: 200.0 },
    Bag { kg: 2.0, forward_mm: 230.0, up_mm: -250.0, left_mm: -100.0 },
  ]

  // forward: (4*0 + 10*200 + 80*170 + 4*-150 + 2*200) / 100
  // left:    (80*10 + 2*-100) / 100
  // up:      (4*300 + 10*400 + 80*690 + 4*650 + 2*200) / 100
  expect Rig(loaded, setup) == Rig {
    kg: 100.0,
    center: Point { forward: 154.0, left: 6.0, up: 634.0 },
    wheelbase: 420.0,
    rear_track: 560.0,
    caster_track: 480.0,
    wheel_radius: 300.0,
    handrim_radius: 265.0,
    caster_radius: 62.5,
  }
}

test "a rider who gives no center of mass gets a typical adult's" {
  var alone = samples.example_profile()
  alone.chair.rear_wheels_kg = 0.0
  alone.chair.frame.kg = 0.0
  alone.bags = []
  expect Rig(alone, setup).center == Point { forward: 180.0, left: 0.0, up: 700.0 }
}
