import ./balance
import ./pavement { Ground, Surface }
import ./profile { AxleHole, Bag, SeatHole }
import ./rig { Rig }
import ./route { Stretch }
import ./samples
import ./short_runs

fn names(scores: [Score]) -> Text {
  scores.map(scored => "{scored.setup.axle.name} {scored.setup.seat.name}").join(", ")
}

fn rank_example(stretch: Stretch, margin: Degrees = 5) -> Ranking {
  rank(samples.example_profile(), [stretch], margin)
}

test "the steeper the hill, the further back the recommended axle" {
  axles = [0.0, 6.0, 10.0, 14.0].map(slope => {
    rank_example(samples.stretch(slope, 2.0, :cobbles)).recommended()?.setup.axle.name else "none"
  })

  expect axles == ["A5", "A5", "A4", "A3"]
}

test "a hill that's only climbed on the way back rules out the same setups" {
  down = rank_example(samples.stretch(-14.0))
  expect not down.ruled_out.is_empty()
  expect names(down.ruled_out) == names(rank_example(samples.stretch(14.0)).ruled_out)
}

test "a margin that's met exactly is kept, and one that's missed by a tenth isn't" {
  hill = samples.stretch(10.0)
  widest =
    rank_example(hill).ranked.max_by(scored => scored.margin().units) else panic("one is ranked")
  expect names(rank_example(hill, widest.margin()).ranked) == names([widest])

  missed = rank_example(hill, widest.margin() + 0.1)
  expect missed.recommended() is none
  expect missed.ruled_out[0] == widest
}

test "a side tilt alone can rule out every setup" {
  expect rank_example(samples.stretch(0.0, 35.0)).recommended() is none
}

test "slipping counts most, then strength, peak effort, average effort and margin" {
  base = rank_example(samples.stretch(1.0)).ranked[0]
  var steadier = copy base
  steadier.closest_call.tipping.margin += 1
  best_first = [
    steadier,
    base,
    Score { ..steadier, average_effort: 99 },
    Score { ..steadier, peak_effort: 99, average_effort: 1 },
    Score { ..steadier, stretches_beyond_strength: 9, peak_effort: 1 },
    Score { ..steadier, slipping_stretches: 1, peak_effort: 1 },
  ]

  expect best_first.reversed().sorted_by(rank_key) == best_first
}

test "setups that tie on everything stay in the profile's order, ranked or ruled out" {
  var twins = samples.example_profile()
  twins.chair.axle_holes = ["m", "z", "a"].map(name => AxleHole { name, forward_mm: 30.0 })
  twins.chair.seat_holes = ["y", "b"].map(name => SeatHole { name, forward_mm: 0.0, up_mm: 440.0 })

  in_order = "m y, m b, z y, z b, a y, a b"
  expect names(rank(twins, [samples.stretch(5.0)], 5).ranked) == in_order
  expect names(rank(twins, [samples.stretch(5.0)], 45).ruled_out) == in_order
}

test "setups that slip going down rank last, whether that's out or back" {
  hill = samples.stretch(each(-15.0, 15.0), surface: :wet_calcada)
  ranked = rank_example(hill, 1).ranked
  expect ranked.map(scored => scored.slipping_stretches) == [0, 0, 1, 1, 1, 1, 1, 1]
}

type Slope = Int where -25 <= it <= 25
type Tilt = Int where -12 <= it <= 12
type BagKilograms = Int where 0 <= it <= 20
type BagPlace = Int where -250 <= it <= 400
type Margin = Int where 1 <= it <= 8

// This looks at the wheel loads, and not at the margins that the ranking goes by.
test "a ranked setup keeps all four wheels down on hills that are steeper by the margin" (
  first: (Slope, Tilt, Surface),
  rest: List<(Slope, Tilt, Surface)>,
  bag: (BagKilograms, BagPlace),
  margin: Margin,
) {
  var loaded = samples.example_profile()
  loaded.bags = [Bag { kg: F64(bag.0), forward_mm: F64(bag.1), up_mm: 200.0 }]
  var stretches = List<Stretch>()
  for (slope, tilt, surface) in [first] + rest.first_items(3) {
    stretches.push(samples.stretch(F64(slope), F64(tilt), surface))
  }

  for scored in rank(loaded, stretches, Degrees(margin)).ranked {
    for stretch in stretches {
      for facing in [1.0, -1.0] {
        for extra in [0.0, 0.9 * F64(margin), -0.9 * F64(margin)] {
          angle = (facing * stretch.slope_pct / 100.0).atan() + extra.to_radians()
          ground = Ground {
            slope_pct: 100.0 * angle.tan(),
            tilt_pct: facing * stretch.tilt_pct,
            surface: stretch.surface,
          }

          solved = balance.solve(Rig(loaded, scored.setup), ground)
          expect min(solved.rear_loads.left, solved.rear_loads.right) > 0.0
          expect min(solved.caster_loads.left, solved.caster_loads.right) > 0.0
        }
      }
    }
  }
}

test "inputs at the ends of their ranges still get an answer" {
  var odd = samples.example_profile()
  odd.chair.wheel_diameter_mm = 2000.0
  odd.chair.handrim_diameter_mm = 200.0
  odd.chair.caster_diameter_mm = 40.0
  odd.chair.rear_track_mm = each(200.0, 2000.0)
  odd.chair.caster_forward_mm = each(180.0, 2000.0)
  odd.chair.rear_wheels_kg = 0.0
  odd.chair.frame.kg = 0.0
  odd.rider.kg = each(5.0, 500.0)
  odd.rider.push_n.left = 1
  odd.bags = [
    Bag {
      kg: 500.0,
      forward_mm: each(-2000.0, 2000.0),
      up_mm: each(-420.0, 2000.0),
      left_mm: 2000.0,
    },
  ]

  found = rank(odd, [samples.stretch(70.0, 70.0, :gravel), samples.stretch(-70.0, 70.0)], 0.1)
  expect found.ranked.is_empty() and found.ruled_out.size == 8
}

test "a short stretch rules out the same setups as a long one, out or back" {
  stretches: Route = [samples.stretch(1.0), samples.driveway(each(-14.0, 14.0))]
  found = rank(samples.example_profile(), short_runs.mark(stretches, 2), 5)
  expect names(found.ruled_out) == "A4 high, A5 high"
  expect found.ruled_out.map(scored => scored.closest_call)
    == rank(samples.example_profile(), stretches, 5).ruled_out.map(it => it.closest_call)
}
