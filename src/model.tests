// A slow, plain version of the report, written from README.md and NOTES.md.
//
// It shares the physics with the program, which balance.tests and rig.tests check. Its rounding,
// ranking and wording are its own, and must stay so. It leaves out the tables' headings and
// padding.

import ./balance
import ./pavement { Ground }
import ./profile { Center, Newtons, Profile }
import ./rig { Rig }
import ./route { Stretch }
import ./setups { Setup }

// One stretch, going one way. Margins and forces are in tenths.
data Leg {
  place: Text,
  way: Text,
  meters: F64,
  is_short: Bool = false,
  margin: Int,
  lean: Text,
  loads: List<Int>,
  left: Int,
  right: Int,
  effort: Int,
  grip_used: Int?,  // This is none if a tire slips.
}

data Trip { setup: Setup, axle: Text, seat: Text, legs: List<Leg> }

fn whole(number: F64) -> Int { number.to_int() else panic("it's finite") }
fn tenths(number: Int) -> Text { (F64(number) / 10.0).to_fixed(1) }
fn tenths_from_zero(force: F64) -> Int { whole((force.abs() * 10.0).ceil() * force.sign()) }

fn effort_of(force: Int, push: Newtons, brake: Newtons) -> Int {
  if force < 0 { (-100 * force).ceil_div(brake.units) } else { (100 * force).ceil_div(push.units) }
}

fn leg_of(me: Profile, setup: Setup, number: Int, stretch: Stretch, way: Str) -> Leg {
  facing = if way == "out" { 1.0 } else { -1.0 }
  (slope_pct, tilt_pct) = (facing * stretch.slope_pct, facing * stretch.tilt_pct)
  exact = balance.solve(Rig(me, setup), Ground { slope_pct, tilt_pct, surface: stretch.surface })

  angles = [exact.margins.backward, exact.margins.forward, exact.margins.left, exact.margins.right]
  margins = angles.map(angle => whole((angle * 10.0).floor()))
  closest = margins.find_min_by(margin => margin) else panic("there are four")

  (left, right) = (tenths_from_zero(exact.hands.left), tenths_from_zero(exact.hands.right))
  push = me.rider.push_n
  brake = me.rider.brake_n else push
  left_grip = exact.grip_needed.left / exact.grip_available.left
  right_grip = exact.grip_needed.right / exact.grip_available.right
  holds = left_grip < 1.0 and right_grip < 1.0
  loads = [
    exact.rear_loads.left,
    exact.rear_loads.right,
    exact.caster_loads.left,
    exact.caster_loads.right,
  ]
  Leg {
    place: "{number}. {stretch.name}",
    way,
    meters: stretch.length_m,
    margin: margins[closest],
    lean: ["backward", "forward", "left", "right"][closest],
    loads: loads.map(load => whole(load.round())),
    left,
    right,
    effort: max(effort_of(left, push.left, brake.left), effort_of(right, push.right, brake.right)),
    grip_used: if holds { whole((100.0 * max(left_grip, right_grip)).ceil()) } else { none },
  }
}

// Walks both ways from a stretch, as far as the next ones that are over the limit.
fn is_short(stretches: [Stretch], at: Int, short: Int) -> Bool {
  lengths = stretches.map(stretch => 10 * whole(stretch.length_m))
  var first = at, last = at
  while first > 0 and lengths[first - 1] <= short { first -= 1 }
  while last + 1 < lengths.size and lengths[last + 1] <= short { last += 1 }
  lengths[first..last + 1].sum() <= short
}

fn every_trip(me: Profile, stretches: [Stretch], short: Int = 0) -> List<Trip> {
  var trips = List<Trip>()
  for axle in me.chair.axle_holes {
    for seat in me.chair.seat_holes {
      if seat.only_with_axles is some(names) and not names.has(axle.name) { continue }

      var legs = List<Leg>()
      for at, stretch in stretches {
        for way in ["out", "back"] {
          leg = leg_of(me, Setup { axle, seat }, at + 1, stretch, way)
          legs.push(Leg { ..leg, is_short: is_short(stretches, at, short) })
        }
      }

      trips.push(Trip { setup: Setup { axle, seat }, axle: axle.name, seat: seat.name, legs })
    }
  }

  trips
}

fn Trip.closest(self) -> Leg { @legs.min_by(leg => leg.margin) else panic("it has legs") }

fn Trip.peak(self, figure: fn(Leg) -> Int) -> Int {
  @legs.map(figure).max() else panic("it has legs")
}

fn Trip.slipping(self) -> Int {
  @legs.chunks(2).list().count(both => both.any(leg => leg.grip_used is none))
}

fn Trip.too_hard(self) -> Int {
  @legs.chunks(2).list().count(both => both.any(leg => leg.effort > 100))
}

// The tests' lengths are whole meters, so this needs no floats.
fn Trip.average(self) -> Int {
  (10 * @legs.sum(leg => whole(leg.meters) * leg.effort)).ceil_div(
    @legs.sum(leg => whole(leg.meters))
  )
}

// The same trip, as if the short stretches weren't on the route.
fn Trip.judged(self) -> Trip { Trip { ..self, legs: @legs.filter(leg => not leg.is_short) } }

fn Trip.priorities(self) -> List<Int> {
  judged = @judged()
  [@slipping(), @too_hard(), judged.peak(leg => leg.effort), judged.average(), -@closest().margin]
}

fn stretches_in_words(count: Int) -> Text {
  if count == 1 { "1 stretch" } else { "{count} stretches" }
}

fn verdict_lines(
  me: Profile,
  stretches: [Stretch],
  ranked: [Trip],
  margin: Int,
  is_height_typical: Bool,
) -> List<Text> {
  var lines = List<Text>()
  if ranked.first() is some(best) {
    lines.push("Recommended: axle {best.axle}, seat {best.seat}")
    if best.too_hard() > 0 {
      lines.push("Warning: it's beyond your strength on {stretches_in_words(best.too_hard())}.")
    }

    if best.slipping() > 0 {
      lines.push("Warning: its tires slip on {stretches_in_words(best.slipping())}.")
    }

    unloaded = every_trip(Profile { ..me, bags: [] }, stretches)
        .first_where(trip => trip.setup == best.setup)
      else panic("bags don't change the holes")
    least = unloaded.closest().margin
    if least < margin {
      lines.push(
        "Warning: without your bags, its least margin is {tenths(least)}°, and it may tip."
      )
    }

    if me.rider.center is none {
      lines.push(
        "Warning: this rests on a typical adult's center of mass. If yours is further back, it may tip."
      )
    }

    if is_height_typical {
      lines.push(
        "Warning: your center's height is a typical adult's. If yours is higher, it may tip."
      )
    }
  } else {
    lines.push("No setup is recommended: each one misses the {tenths(margin)}° tipping margin.")
  }

  lines
}

fn ranking_lines(ranked: [Trip], ruled_out: [Trip], margin: Int) -> List<Text> {
  var lines = List<Text>()
  if not ranked.is_empty() {
    lines.push("Setups that keep a {tenths(margin)}° tipping margin, best first")
  }

  for at, trip in ranked {
    judged = trip.judged()
    efforts = "{judged.peak(leg => leg.effort)}% {tenths(judged.average())}%"
    hands = "{tenths(judged.peak(leg => leg.left.abs()))} N {tenths(judged.peak(leg => leg.right.abs()))} N"
    figures =
      "{tenths(trip.closest().margin)}° {efforts} {hands} {trip.too_hard()} {trip.slipping()}"
    lines.push("{at + 1} {trip.axle} {trip.seat} {figures}")
  }

  if not ruled_out.is_empty() {
    lines.push("Ruled out, for a margin below {tenths(margin)}°")
  }

  for trip in ruled_out {
    leg = trip.closest()
    lines.push(
      "{trip.axle} {trip.seat} {tenths(leg.margin)}° {leg.lean} {leg.place}, on the way {leg.way}"
    )
  }

  lines
}

fn Leg.figures(self, margin: Int) -> Text {
  var warnings = List<Text>()
  if @margin < 0 { warnings.push("tips {@lean}") }
  if 0 <= @margin < margin { warnings.push("may tip {@lean}") }
  if @grip_used is none { warnings.push("slips") }
  if @effort > 100 { warnings.push("too hard") }

  var loads = "{@loads[0]} / {@loads[1]} {@loads[2]} / {@loads[3]}"
  var grip = if @grip_used is some(percent) { "{percent}%" } else { ">100%" }
  if @margin < 0 { (loads, grip) = ("- -", "-") }
  hands = "{tenths(@left)} / {tenths(@right)}"
  Text("{@way} {loads} {hands} {@effort}% {grip} {tenths(@margin)}° {warnings.join(", ")}".trim())
}

fn Leg.effort_line(self) -> Text {
  hands = [@left, @right].map(
    force => "{if force < 0 { "brakes" } else { "pushes" }} {tenths(force.abs())} N"
  )
  "{@place} {@way} {@effort}% left {hands[0]}, right {hands[1]}"
}

fn detail_lines(trip: Trip, margin: Int, short: Int) -> List<Text> {
  label = if trip.closest().margin < margin { " (ruled out)" } else { "" }
  title = "axle {trip.axle}, seat {trip.seat}{label}"

  var hardest = List<Leg>()
  for leg in trip.judged().legs.sorted_by(leg => -leg.effort) {
    if hardest.size < 3 and hardest.all(other => other.place != leg.place) { hardest.push(leg) }
  }

  var lines: List<Text> = ["Stretch by stretch, with {title}"]
  for leg in trip.legs {
    mark = if hardest.any(other => other.place == leg.place) { " *" } else { "" }
    name = if leg.is_short { "{leg.place} (short)" } else { leg.place }
    start = if leg.way == "out" { "{name}{mark} " } else { "" }
    lines.push(start + leg.figures(margin))
  }

  if trip.legs.any(leg => leg.is_short) {
    lines.push(
      "A stretch marked (short) is {tenths(short)} m or less, and is left out of the ranking's efforts."
    )
  }

  lines.push("Hardest stretches")
  lines += hardest.map(leg => leg.effort_line())

  too_hard = trip.legs.filter(leg => leg.effort > 100)
  lines.push(
    if too_hard.is_empty() {
      "No stretch is beyond your strength with {title}."
    } else {
      "Beyond your strength with {title}, in route order"
    }
  )

  lines + too_hard.map(leg => leg.effort_line())
}

fn closing_lines(me: Profile) -> List<Text> {
  var lines: List<Text> = [
    "These are estimates to discuss with a fitter, and no guarantee against tipping. They assume a",
    "steady speed on even pavement, with no curbs, hard pushes or sudden stops.",
    "Turning on a tilt, or changing your bags, can cost several degrees of margin.",
  ]

  if me.rider.center is none {
    lines.push(
      "Your profile gives no center of mass, so a typical adult's was used. Yours may differ."
    )
  }

  lines
}

// `kg` has the rear wheels' readings and then the casters', each with left before right.
pub data WeighIn { setup: Setup, kg: List<F64>, angle: F64? }

// What a weigh-in would find: the casters' total, the moment to the left and the balance angle.
pub fn measure(me: Profile, setup: Setup) -> (F64, F64, F64) {
  rig = Rig(Profile { ..me, bags: [] }, setup)
  angle = rig.center.forward.atan2(rig.center.up - rig.wheel_radius).to_degrees()
  (rig.kg * rig.center.forward / rig.wheelbase, rig.kg * rig.center.left, angle)
}

// A weigh-in's figures have nine places. Even their last bit matters, since the grip that's used
// can be a whole percentage exactly, as on a 4% slope of calcada.
fn nine_places(number: F64) -> F64 { number.to_fixed(9).to_float() else panic("it's a number") }

// Finds where `is_past` turns true, by halving the range.
fn search(from: F64, to: F64, is_past: fn(F64) -> Bool) -> F64 {
  var low = from, high = to
  for _ in 0..60 {
    middle = (low + high) / 2.0
    if is_past(middle) { high = middle } else { low = middle }
  }

  nine_places(low)
}

fn centered(me: Profile, forward_mm: F64, left_mm: F64, up_mm: F64) -> Profile {
  var moved = copy me
  moved.rider.center = Center { forward_mm, left_mm, up_mm }
  moved
}

// Moves the rider about until they give the readings, where the program solves for them.
pub fn weighed_profile(given: Profile, weigh_in: WeighIn?) -> Profile {
  WeighIn { setup, kg, angle } = weigh_in else return given
  var me = copy given
  me.rider.kg = nine_places(kg.sum() - given.chair.frame.kg - given.chair.rear_wheels_kg)
  moment =
    ((kg[0] - kg[1]) * me.chair.rear_track_mm + (kg[2] - kg[3]) * me.chair.caster_track_mm) / 2.0
  forward = search(0.0, 400.0, mm => measure(centered(me, mm, 0.0, 100.0), setup).0 > kg[2] + kg[3])
  left = search(-150.0, 150.0, mm => measure(centered(me, 0.0, mm, 100.0), setup).1 > moment)
  up = if angle is some(degrees) {
    search(100.0, 500.0, mm => measure(centered(me, forward, left, mm), setup).2 < degrees)
  } else {
    given.rider.center?.up_mm else 250.0
  }

  centered(me, forward, left, up)
}

// A half goes away from zero, even if the search has fallen just short of it.
fn nearest(number: F64) -> Int { whole((number + 1e-7 * number.sign()).round()) }

fn Trip.scales_line(self, me: Profile, margin: Int) -> Text {
  casters = measure(me, @setup).0
  rear = me.rider.kg + me.chair.frame.kg + me.chair.rear_wheels_kg - casters
  scales = "{tenths(nearest(10.0 * rear))} kg {tenths(nearest(10.0 * casters))} kg"
  label = if @closest().margin < margin { " ruled out" } else { "" }
  "{@axle} {@seat} {scales} {tenths(@closest().margin)}° {@judged().peak(leg => leg.effort)}%{label}"
}

fn weigh_in_lines(
  me: Profile,
  weighed: Trip,
  ranked: [Trip],
  margin: Int,
  is_height_typical: Bool,
) -> List<Text> {
  center = me.rider.center else panic("a weighed rider has a center")
  var title = "Weigh-in: you are {tenths(nearest(10.0 * me.rider.kg))} kg, centered"
  title += " {nearest(center.forward_mm)} mm forward, {nearest(center.left_mm)} mm left"
  title += " and {nearest(center.up_mm)} mm up"
  if is_height_typical { title += " (typical)" }

  var lines: List<Text> = [title, "Weighed {weighed.scales_line(me, margin)}"]
  if ranked.first() is some(best) {
    lines.push("Recommended {best.scales_line(me, margin)}")
    lines.push(
      "Before riding, weigh again in the recommended setup. If a total is over 2 kg off, redo the weigh-in."
    )
  }

  lines
}

pub data Expected { options: Text, lines: List<Text>, exit_code: u8 }

// `margin` is in tenths of a degree, and `follow` picks a setup to ask for by name. `short` is in
// tenths of a meter, and is 0 to leave that option out.
pub fn expected(
  given: Profile,
  weigh_in: WeighIn?,
  stretches: [Stretch],
  margin: Int,
  follow: u8?,
  short: Int,
) -> Expected {
  me = weighed_profile(given, weigh_in)
  trips = every_trip(me, stretches, short)
  ranked =
    trips.filter(trip => trip.closest().margin >= margin).sorted_by(trip => trip.priorities())
  ruled_out =
    trips.filter(trip => trip.closest().margin < margin).sorted_by(trip => -trip.closest().margin)

  var options = "--margin {tenths(margin)}", shown = (ranked + ruled_out)[0]
  if short > 0 { options += " --short {tenths(short)}" }
  if follow is some(choice) {
    shown = trips[Int(choice) % trips.size]
    options += " --axle {shown.axle} --seat {shown.seat}"
  }

  is_height_typical = weigh_in is some(taken) and taken.angle is none and given.rider.center is none
  var opening = verdict_lines(me, stretches, ranked, margin, is_height_typical)
  if weigh_in is some(taken) {
    weighed = trips.first_where(trip => trip.setup == taken.setup) else panic("it's the chair's")
    opening += weigh_in_lines(me, weighed, ranked, margin, is_height_typical)
  }

  Expected {
    options,
    lines: opening
      + ranking_lines(ranked, ruled_out, margin)
      + detail_lines(shown, margin, short)
      + closing_lines(me),
    exit_code: if ranked.is_empty() { 1 } else { 0 },
  }
}

// Each setup's least margin, in tenths of a degree.
pub fn margins(me: Profile, stretches: [Stretch]) -> List<Int> {
  every_trip(me, stretches).map(trip => trip.closest().margin)
}

// Reduces a real report to the lines that the model writes.
pub fn essentials(report: Str) -> List<Text> {
  headings = ["Least Peak", "# Axle", "Axle Seat", "Rear load", "Stretch Way", "Loads and forces"]
  report.lines()
    .map(line => line.words().list().join(" "))
    .filter(line => not line.is_empty() and not headings.any(start => line.starts_with(start)))
}
