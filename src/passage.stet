// One stretch in one direction, in the rounded figures that the rider is shown.
//
// Every later decision uses these figures, so that a verdict never disagrees with the number beside
// it. Margins round down, and forces, effort and grip round up.

import ./balance { Balance, Margins }
import ./pavement { Ground }
import ./profile { Newtons, Rider, Strength }
import ./rig { Rig }

pub type Degrees = Decimal(1)
pub type Lean = backward | forward | left | right

// The way that the chair is closest to tipping, and how far it is from that.
pub data Tipping { margin: Degrees, lean: Lean }

// A negative force brakes.
pub data Hands { left: Newtons, right: Newtons }

// These are in whole newtons.
pub data Loads { rear_left: Int, rear_right: Int, caster_left: Int, caster_right: Int }

// While the tires hold, this has the percentage of its grip that the worse one uses.
pub type Grip = holds(Int) | slips

pub data Passage {
  tipping: Tipping,
  loads: Loads,
  grip: Grip,
  hands: Hands,
  effort: Int,  // The percentage of its strength that the harder-worked hand needs.
}

pub fn Passage.tips(self) -> Bool { @tipping.margin < 0 }
pub fn Passage.is_beyond_strength(self) -> Bool { @effort > 100 }

// A hand has to push or brake harder than the rider says it can.
pub spec fn overpowers(hands: Hands, rider: Rider) -> Bool {
  brake = rider.brake_n else rider.push_n
  not (-brake.left <= hands.left <= rider.push_n.left)
    or not (-brake.right <= hands.right <= rider.push_n.right)
}

// This percentage of the rider's strength is enough for both hands.
spec fn is_enough(percent: Int, hands: Hands, rider: Rider) -> Bool {
  (push, brake) = (rider.push_n, rider.brake_n else rider.push_n)
  -percent * brake.left.units <= 100 * hands.left.units <= percent * push.left.units
    and -percent * brake.right.units <= 100 * hands.right.units <= percent * push.right.units
}

// The margin for one way of tipping, rounded down.
pub spec fn margin_toward(margins: Margins, lean: Lean) -> Degrees? {
  exact = match lean {
    :backward => margins.backward
    :forward => margins.forward
    :left => margins.left
    :right => margins.right
  }

  Degrees.from_float(exact, :floor)
}

// All four ways of tipping have at least this margin.
pub spec fn all_ways_keep(margins: Margins, margin: Degrees) -> Bool {
  (margin_toward(margins, :backward) is some(backward) and backward >= margin)
    and (margin_toward(margins, :forward) is some(forward) and forward >= margin)
    and (margin_toward(margins, :left) is some(left) and left >= margin)
    and (margin_toward(margins, :right) is some(right) and right >= margin)
}

// The tipping has the margin of the way that it names, and no other way has less.
pub spec fn is_closest(tipping: Tipping, margins: Margins) -> Bool {
  margin_toward(margins, tipping.lean) == tipping.margin and all_ways_keep(margins, tipping.margin)
}

// A rear tire needs all the grip that it has, or more.
pub spec fn loses_grip(solved: Balance) -> Bool {
  solved.grip_needed.left >= solved.grip_available.left
    or solved.grip_needed.right >= solved.grip_available.right
}

pub fn Passage.new(rig: Rig, rider: Rider, ground: Ground) -> Passage {
  claim is_closest(result.tipping, balance.solve(rig, ground).margins)
  claim (result.grip is :slips) == loses_grip(balance.solve(rig, ground))
  claim Newtons.from_float(balance.solve(rig, ground).hands.left, :up) == result.hands.left
  claim Newtons.from_float(balance.solve(rig, ground).hands.right, :up) == result.hands.right
  claim result.is_beyond_strength() == overpowers(result.hands, rider)
  claim is_enough(result.effort, result.hands, rider)
    and not is_enough(result.effort - 1, result.hands, rider)

  solved = balance.solve(rig, ground)
  hands = Hands { left: round_force(solved.hands.left), right: round_force(solved.hands.right) }
  brake = rider.brake_n else rider.push_n
  Passage {
    tipping: closest_tipping(solved.margins),
    loads: Loads {
      rear_left: whole(solved.rear_loads.left.round()),
      rear_right: whole(solved.rear_loads.right.round()),
      caster_left: whole(solved.caster_loads.left.round()),
      caster_right: whole(solved.caster_loads.right.round()),
    },
    grip: grip_of(solved),
    hands,
    effort: max(
      hand_effort(hands.left, rider.push_n.left, brake.left),
      hand_effort(hands.right, rider.push_n.right, brake.right),
    ),
  }
}

fn closest_tipping(margins: Margins) -> Tipping {
  claim is_closest(result, margins)

  backward = Tipping { margin: round_margin(margins.backward), lean: :backward }
  forward = Tipping { margin: round_margin(margins.forward), lean: :forward }
  left = Tipping { margin: round_margin(margins.left), lean: :left }
  right = Tipping { margin: round_margin(margins.right), lean: :right }
  backward.or_closer(forward).or_closer(left).or_closer(right)
}

fn Tipping.or_closer(self, other: Tipping) -> Tipping {
  if other.margin < @margin { other } else { self }
}

fn hand_effort(force: Newtons, push: Strength, brake: Strength) -> Int {
  claim (result <= 100) == (-brake <= force <= push)

  // It's the least whole percentage of the hand's strength that covers the force.
  spec limit = if force < 0 { brake.units } else { push.units }
  claim (result - 1) * limit < 100 * force.units.abs() <= result * limit

  strength = if force >= 0 { push } else { brake }
  (100 * force.units.abs()).ceil_div(strength.units)
}

fn grip_of(solved: Balance) -> Grip {
  (needed, available) = (solved.grip_needed, solved.grip_available)
  if needed.left >= available.left or needed.right >= available.right { return :slips }

  used = max(needed.left / available.left, needed.right / available.right)
  :holds(whole((100.0 * used).ceil()))
}

fn round_margin(degrees: F64) -> Degrees {
  Degrees.from_float(degrees, :floor) else panic("an angle is finite")
}

fn round_force(newtons: F64) -> Newtons {
  Newtons.from_float(newtons, :up) else panic("the inputs' ranges keep a force finite")
}

fn whole(number: F64) -> Int {
  number.to_int() else panic("the inputs' ranges keep a load finite")
}
