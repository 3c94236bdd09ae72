// The route, as a CSV file with a row for each stretch describes it.

import csv
import ./pavement { Grade, Ground, Surface }
import ./profile { Name }

pub type Meters = F64 where 0.01 <= it <= 1e6, "must be from 0.01 to 1,000,000 m"

pub type ShortLimit = Decimal(1) where 0.1 <= it <= 5, "must be from 0.1 to 5 m"

// The grades are as the rider meets them on the way out.
pub data Stretch {
  name: Name,
  length_m: Meters,
  slope_pct: Grade,  // This is positive uphill.
  tilt_pct: Grade,   // This is positive when the rider's left side is higher.
  surface: Surface,
  is_short: Bool = false,  // This is set by `mark_short`, and never by the file.
}

Stretch is csv.Csv { skip is_short }

// Any setup would pass on an empty route.
pub type Route = List<Stretch> where it.size > 0

// A float prints with at most 17 significant digits, so from 0.01 up, 18 places lose none of them.
type ExactLength = Decimal(18)
const units_per_tenth = ExactLength(0.1).units

// Returns an ExactLength's units. A length that's too long for one, above 9 m, is over any limit.
fn Stretch.exact_length(self) -> Int {
  claim result >= 0

  ExactLength.from_float(@length_m, :ceiling)?.units else Int.max_value()
}

// Stretches in a row that are each within the limit count together, and are short if their total is
// within it too. With no limit, none is short.
pub fn mark_short(stretches: Route, short: ShortLimit?) -> Route {
  // Nothing else changes.
  claim result.size == stretches.size and every at, stretch in stretches {
    identical(result[at], Stretch { ..stretch, is_short: result[at].is_short })
  }

  claim if short is none {
    every stretch in result { not stretch.is_short }
  }

  spec flags = result.map(stretch => stretch.is_short)
  spec lengths = stretches.map(stretch => stretch.exact_length())
  claim if short is some(limit) {
    marks_whole_runs(flags, lengths, limit.units * units_per_tenth)
  }

  claim if short is some(limit) {
    hides_nothing_longer(flags, lengths, limit.units * units_per_tenth)
  }

  marks = if short is some(limit) {
    find_short(stretches.map(stretch => stretch.exact_length()), limit.units * units_per_tenth)
  } else {
    List.filled(stretches.size, false)
  }

  List.filled_by(stretches.size, at => Stretch { ..stretches[at], is_short: marks[at] })
}

// These lengths are each within the limit, and those on either side of them aren't.
spec fn is_run(lengths: [Int], from: Int, to: Int, limit: Int) -> Bool {
  0 <= from < to <= lengths.size
    and (every at in from..to { lengths[at] <= limit })
    and (from == 0 or lengths[from - 1] > limit)
    and (to == lengths.size or lengths[to] > limit)
}

// As far as the marks go, a run is all marked if it totals the limit or less, or else not at all.
spec fn marks_whole_runs(marks: [Bool], lengths: [Int], limit: Int) -> Bool {
  every to in 0..=marks.size {
    every from in 0..to {
      if is_run(lengths, from, to, limit) {
        every at in from..to { marks[at] == (lengths[from..to].sum() <= limit) }
      }
    }
  }
}

// No unbroken part that's longer than the limit is all marked.
spec fn hides_nothing_longer(marks: [Bool], lengths: [Int], limit: Int) -> Bool {
  marks.size <= lengths.size and every to in 0..=marks.size {
    every from in 0..to {
      (any at in from..to { not marks[at] }) or lengths[from..to].sum() <= limit
    }
  }
}

// Returns whether each length is short.
fn find_short(lengths: [Int], limit: Int) -> List<Bool> {
  require every length in lengths { length >= 0 }

  claim result.size == lengths.size
  claim marks_whole_runs(result, lengths, limit)
  claim hides_nothing_longer(result, lengths, limit)

  var marks = List<Bool>()
  while marks.size < lengths.size {
    invariant if 0 < marks.size < lengths.size {
      lengths[marks.size - 1] > limit and not marks[marks.size - 1]
    }

    invariant marks_whole_runs(marks, lengths, limit)
    invariant hides_nothing_longer(marks, lengths, limit)

    start = marks.size
    var end = start
    while end < lengths.size and lengths[end] <= limit { end += 1 }
    is_short = lengths[start..end].sum(length => i128(length)) <= limit

    // No part of a run is longer than the whole of it.
    prove every to in start..=end {
      every from in start..to { lengths[from..to].sum() <= lengths[start..end].sum() }
    }

    marks.grow_by(end - start, is_short)
    if end < lengths.size { marks.push(false) }
  }

  marks
}

pub data InvalidRoute { message: Text }

// The cells of a file, row by row, as the CSV library defines them. The header comes first.
spec fn written_rows(text: Str, separator: u8) -> List<List<List<u8>>> {
  csv.table_of(csv.without_bom(text, true), separator)
}

// How many rows there are below the header, apart from the blank ones.
spec fn filled_rows(text: Str, separator: u8) -> Int {
  csv.filled_rows(csv.after_records(csv.without_bom(text, true), separator, false, 1), separator)
}

spec fn are_on_one_line(rows: [List<List<u8>>]) -> Bool {
  every row in rows {
    every cell in row { not cell.has('\n') and not cell.has('\r') }
  }
}

// The ones that `csv.guess_separator` chooses from.
const separators: List<csv.Separator> = [',', ';', '\t', '|']

pub fn parse(text: Str) -> Route {
  // A route is only refused if no separator makes it a correct one.
  claim if fails {
    every separator in separators { not (parse_with(text, separator) returns _) }
  }

  claim if succeeds {
    any separator in separators {
      parse_with(text, separator) returns stretches and identical(stretches, result)
    }
  }

  parse_with(text, likeliest_separator(text)) catch mistake {
    // An unused column's heading can list the route's columns too, with another separator.
    for other in separators {
      return parse_with(text, other) catch _ { continue }
    }

    // A cell that spans lines may be the real cause, and may have misled the guess too.
    for possible in separators { refuse_cells_spanning_lines(text, possible) }
    fail mistake
  }
}

// The library's guess only counts cells, which a list in a note can mislead, so it only breaks
// ties.
fn likeliest_separator(text: Str) -> csv.Separator {
  guessed = csv.guess_separator(text)
  separators.max_by(separator => (columns_found(text, separator), separator == guessed))
    else panic("there are four")
}

// How many of the route's columns the header has, if it's split at this separator.
fn columns_found(text: Str, separator: csv.Separator) -> Int {
  var reader = csv.reader(text, separator)
  _ = reader.next() catch _ { return 0 }
  csv.column_names<Stretch>().count(name => reader.row.any(heading => heading.trim() == name))
}

fn parse_with(text: Str, separator: csv.Separator) -> Route {
  // No row is hidden inside another's cell, and none is skipped unless it's blank.
  claim if succeeds { are_on_one_line(written_rows(text, separator)) }
  claim if succeeds {
    filled_rows(text, separator) <= result.size < written_rows(text, separator).size
  }

  // A Portuguese spreadsheet saves 2,5 for 2.5, and puts semicolons between the cells.
  options = csv.RecordOptions {
    trim_cells: true,
    decimal_mark: if separator == ';' { :comma } else { :point },
  }

  stretches = csv.decode<Stretch>(text, separator, options) catch e {
    fail InvalidRoute { message: "{e}" }
  }

  refuse_cells_spanning_lines(text, separator)
  if stretches.is_empty() { fail InvalidRoute { message: "the route has no stretches" } }
  stretches
}

// Two stray quotes are valid CSV, and join the rows between them into one cell, however steep those
// were. A file can't show whether that was meant, so no cell may span lines.
fn refuse_cells_spanning_lines(text: Str, separator: csv.Separator) {
  spec max_cells = csv.reader(text, separator).max_cells
  claim if csv.is_table(csv.without_bom(text, true), separator, max_cells) {
    succeeds == are_on_one_line(written_rows(text, separator))
  }

  // A row that isn't valid CSV is the decoder's to point out.
  var reader = csv.reader(text, separator)
  while reader.next() catch _ { return } {
    // The cells before this one are each on one line, so it begins on its row's line.
    if reader.row.any(cell => cell.has('\n') or cell.has('\r')) {
      message = "a cell on line {reader.line} spans lines"
      fail InvalidRoute { message: "{message}. Check its quotes, and keep it on one line" }
    }
  }
}

pub type Direction = out | back

pub fn Stretch.ground(self, direction: Direction) -> Ground {
  claim result.surface == @surface
  claim if direction is :out {
    result.slope_pct == @slope_pct and result.tilt_pct == @tilt_pct
  }

  claim if direction is :back {
    result.slope_pct == -@slope_pct and result.tilt_pct == -@tilt_pct
  }

  match direction {
    :out => Ground { slope_pct: @slope_pct, tilt_pct: @tilt_pct, surface: @surface }
    :back => Ground { slope_pct: -@slope_pct, tilt_pct: -@tilt_pct, surface: @surface }
  }
}
