import ./route_file

// Which stretches are short, on a route whose file has these lengths.
fn marks(lengths: Str, short: ShortLimit?) -> List<Bool> {
  rows = lengths.words().map(meters => "Rua,{meters},0,0,smooth\n")
  stretches = route_file.parse("name,length_m,slope_pct,tilt_pct,surface\n{rows.join("")}")
  mark(stretches, short).map(stretch => stretch.is_short)
}

test "a stretch is short up to exactly the limit, as both are written" {
  limit = ShortLimit.units(each(1..=50))
  lengths = ["{limit - 0.1}9", "{limit}", "{limit}00", "{limit}00000001"]
  expect lengths.flat_map(meters => marks(meters, limit)) == [true, true, true, false]
  expect not lengths.any(meters => marks(meters, none)[0])
}

test "a whole run of stretches is short, or none of it, and the route's ends don't meet" {
  expect marks("1 1 9 1 1 0.01 2.01 2", 2) == [true, true, false, false, false, false, false, true]
  expect marks("2 1000000 1000000 2", 2) == [true, false, false, true]
}

test "lengths add as they're written, to their last digit" {
  expect marks("0.1 0.2", 0.3) == [true, true]
  expect marks("0.1 0.2000000000000001", 0.3) == [false, false]
  expect marks("0.09 0.010000000000000002", 0.1) == [false, false]
  expect marks("0.01 ".repeat(500), 5) == List.filled(500, true)
  expect marks("0.01 ".repeat(501), 5) == List.filled(501, false)
}

type Centimeters = Int where 1 <= it <= 100
type Pieces = List<Centimeters> where 1 <= it.size <= 12
type Written = Decimal(2)

test "a run is short or not by its total, whatever pieces it's written in" (pieces: Pieces) {
  lengths = pieces.map(cm => "{Written.units(cm)}").join(" ")
  for tenths in 1..=50 {
    runs = pieces.split_where(cm => cm > 10 * tenths)
    expected = runs.map(run => List.filled(run.size, run.sum() <= 10 * tenths)).join([false])
    expect marks("100 {lengths} 100", ShortLimit.units(tenths)) == [false] + expected + [false]
  }
}
