// A stretch's length, and the two whole-number units that lengths are added up in.
//
// Floats won't do for a sum, since 0.1 and 0.2 would come to more than 0.3. Nor will one unit do
// for both jobs, since a Decimal has room for every digit of a short length, or for a long one, but
// not for both.

pub type Meters = F64 where 0.01 <= it <= 1e6, "must be from 0.01 to 1,000,000 m"

// A float prints with at most 17 significant digits, so from 0.01 up, 18 places round nothing.
type EighteenPlaces = Decimal(18)
type NinePlaces = Decimal(9)

pub const attometers_per_tenth = EighteenPlaces(0.1).units

// This is for comparing a run with `--short`'s limit, where the last digit that's written can
// decide. It's no use as a weight, since every length above about 9.2 m comes out as the largest
// Int. For a run, that's enough, as it's over any limit.
pub fn capped_attometers(length: Meters) -> Int {
  claim result >= 0

  EighteenPlaces.from_float(length, :ceiling)?.units else Int.max_value()
}

// This is for weighting the average effort, where the longest stretches count the most. It's no use
// for a run, since rounding to the nearest could bring one that's over the limit within it.
pub fn nanometers(length: Meters) -> i128 {
  rounded = NinePlaces.from_float(length, :half_even) else panic("a length is within its range")
  rounded.units
}
