// Which stretches `--short` leaves out of the efforts.

import ./lengths { attometers_per_tenth, capped_attometers }
import ./route { Route, Stretch }

pub type ShortLimit = Decimal(1) where 0.1 <= it <= 5, "must be from 0.1 to 5 m"

// Stretches in a row that are each within the limit count together, and are short if their total is
// within it too. With no limit, none is short.
pub fn mark(stretches: Route, short: ShortLimit?) -> Route {
  // Nothing else changes.
  claim result.size == stretches.size and every at, stretch in stretches {
    identical(result[at], Stretch { ..stretch, is_short: result[at].is_short })
  }

  claim if short is none {
    every stretch in result { not stretch.is_short }
  }

  spec flags = result.map(stretch => stretch.is_short)
  spec lengths = stretches.map(stretch => capped_attometers(stretch.length_m))
  claim if short is some(limit) {
    marks_whole_runs(flags, lengths, limit.units * attometers_per_tenth)
  }

  claim if short is some(limit) {
    hides_nothing_longer(flags, lengths, limit.units * attometers_per_tenth)
  }

  marks = if short is some(limit) {
    find_short(
      stretches.map(stretch => capped_attometers(stretch.length_m)),
      limit.units * attometers_per_tenth,
    )
  } else {
    List.filled(stretches.size, false)
  }

  List.filled_by(stretches.size, at => Stretch { ..stretches[at], is_short: marks[at] })
}

// These lengths are each within the limit, and those on either side of them aren't.
spec fn is_run(lengths: [Int], from: Int, to: Int, limit: Int) -> Bool {
  0 <= from < to <= lengths.size
    and (every at in from..to { lengths[at] <= limit })
    and (from == 0 or lengths[from - 1] > limit)
    and (to == lengths.size or lengths[to] > limit)
}

// As far as the marks go, a run is all marked if it totals the limit or less, or else not at all.
spec fn marks_whole_runs(marks: [Bool], lengths: [Int], limit: Int) -> Bool {
  every to in 0..=marks.size {
    every from in 0..to {
      if is_run(lengths, from, to, limit) {
        every at in from..to { marks[at] == (lengths[from..to].sum() <= limit) }
      }
    }
  }
}

// No unbroken part that's longer than the limit is all marked.
spec fn hides_nothing_longer(marks: [Bool], lengths: [Int], limit: Int) -> Bool {
  marks.size <= lengths.size and every to in 0..=marks.size {
    every from in 0..to {
      (any at in from..to { not marks[at] }) or lengths[from..to].sum() <= limit
    }
  }
}

// Returns whether each length is short.
fn find_short(lengths: [Int], limit: Int) -> List<Bool> {
  require every length in lengths { length >= 0 }

  claim result.size == lengths.size
  claim marks_whole_runs(result, lengths, limit)
  claim hides_nothing_longer(result, lengths, limit)

  var marks = List<Bool>()
  while marks.size < lengths.size {
    invariant if 0 < marks.size < lengths.size {
      lengths[marks.size - 1] > limit and not marks[marks.size - 1]
    }

    invariant marks_whole_runs(marks, lengths, limit)

    // The next run can't join a marked one, since a length that's over the limit lies between them.
    invariant hides_nothing_longer(marks, lengths, limit)

    start = marks.size
    var end = start
    while end < lengths.size and lengths[end] <= limit { end += 1 }
    is_short = lengths[start..end].sum(length => i128(length)) <= limit

    // No part of a run is longer than the whole of it.
    prove every to in start..=end {
      every from in start..to { lengths[from..to].sum() <= lengths[start..end].sum() }
    }

    marks.grow_by(end - start, is_short)
    if end < lengths.size { marks.push(false) }
  }

  marks
}
