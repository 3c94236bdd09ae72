import ./samples

const header = "name,length_m,slope_pct,tilt_pct,surface\n"

const hill = Stretch {
  name: "Sé",
  length_m: 35.0,
  slope_pct: 6.5,
  tilt_pct: -2.0,
  surface: :cobbles,
}

fn complaint(text: Str) -> Text { samples.outcome(() => parse(text)) }

fn spans_lines(line: Int) -> Text {
  "a cell on line {line} spans lines. Check its quotes, and keep it on one line"
}

const column_names: List<Text> = ["name", "length_m", "slope_pct", "tilt_pct", "surface", "notes"]

table Separator | text: Str {
  comma         | ","
  semicolon     | ";"
  tab           | "\t"
  bar           | "|"
}

table LineEnd | text: Str {
  lf          | "\n"
  crlf        | "\r\n"
}

// How a file is laid out. Its columns are turned, so that any of them may come first.
type Column = Int where 0 <= it <= 5
data Layout { separator: Separator, first: Column, line_end: LineEnd }

fn every_layout() -> List<Layout> {
  var layouts = List<Layout>()
  for separator in Separator.all {
    for first in 0..6 {
      for line_end in LineEnd.all { layouts.push(Layout { separator, first, line_end }) }
    }
  }

  layouts
}

fn Layout.line(self, row: [Text]) -> Text {
  List
    .filled_by(column_names.size, at => (@first + at) % column_names.size)
    .filter(column => column < row.size)
    .map(column => row[column])
    .join(@separator.text)
}

// The rows include the header, and one with no cells is a blank line.
fn Layout.write(self, rows: [List<Text>]) -> Text {
  rows.map(row => @line(row) + @line_end.text).join("")
}

// What a rider might get wrong in a row.
type Flaw = no_flaw | wrong_surface | no_surface | units | no_numbers | cut_short

fn row_with(flaw: Flaw) -> List<Text> {
  match flaw {
    :no_flaw => ["Bica", "10", "-30", "0", "smooth", "tram"]
    :wrong_surface => ["Bica", "10", "-30", "0", "calçada", "tram"]
    :no_surface => ["Bica", "10", "-30", "0", "", ""]
    :units => ["Bica", "10 m", "-30%", "0%", "smooth", "tram"]
    :no_numbers => ["Bica", "", "steep", "?", "", ""]
    :cut_short => ["Bica", "10", "-30"]
  }
}

test "stretches are read in order" {
  stretches = parse("{header}Sé, 35, 6.5, -2, cobbles\n\n\"Rua, top\",10,0,0,gravel")
  expect stretches[0] == hill
  expect stretches.map(stretch => stretch.name) == ["Sé", "Rua, top"]
}

test "a Portuguese spreadsheet's file is read" {
  text = "\u{feff}name;length_m;slope_pct;tilt_pct;surface;notes\r\nSé;35;6,5;-2;cobbles;tram\r\n"
  expect parse(text) == [hill]
}

test "a mistake is pointed out, and no row is skipped" {
  expect complaint(header) == "the route has no stretches"
  expect complaint("") == "name: there's no column with this name, on line 1"
  expect complaint("{header}a,1,0,0,smooth\nb,1,{each("71", "NaN")},0,smooth")
    == "slope_pct: must be from -70 to 70 percent, on line 3"
  expect complaint("{header}a,1,,0,smooth")
    == "slope_pct: is empty, but must be a number, on line 2"
  expect complaint("{header}a,0,1,0,smooth")
    == "length_m: must be from 0.01 to 1,000,000 m, on line 2"
  expect complaint("{header}a,1,6,5,0,smooth")
    == "a row has a different number of cells than the header, on line 2"
  expect complaint("{header}a,1,1,0,ice").starts_with("surface: must be one of the allowed values")
}

test "slopes, tilts and lengths are refused just outside their ranges, and not at their ends" {
  expect complaint("{header}a,0.01,70,-70,smooth\nb,1000000,-70,70,smooth") == "accepted"

  grade = each("70.1", "-70.1", "inf")
  expect complaint("{header}a,1,{grade},0,smooth")
    == "slope_pct: must be from -70 to 70 percent, on line 2"
  expect complaint("{header}a,1,0,{grade},smooth")
    == "tilt_pct: must be from -70 to 70 percent, on line 2"
  expect complaint("{header}a,{each("0.009", "1000001")},0,0,smooth")
    == "length_m: must be from 0.01 to 1,000,000 m, on line 2"
}

test "a number with the other file's decimal mark is refused, and not misread" {
  expect complaint("{header}a,1,\"6,5\",0,smooth") == "slope_pct: must be a number, on line 2"
  expect complaint("{header.replace(",", ";")}a;1.500;0;0;smooth")
    == "length_m: has a point, but its decimal mark should be a comma, on line 2"
}

test "ditto marks can't hide a stretch inside a quoted cell" {
  hidden = spans_lines(3)
  expect complaint("{header}Bica,10,1,0,smooth\n\",10,30,0,smooth\n\",10,1,0,smooth\n") == hidden

  with_notes = "name;length_m;slope_pct;tilt_pct;surface;notes\r\na;10;1;0;smooth;tram\r\n"
  expect complaint("{with_notes}b;10;1;0;smooth;\"\r\nc;10;30;0; gravel;\"\r\n") == hidden

  surface_first = "surface,notes,name,length_m,slope_pct,tilt_pct\nsmooth,tram,a,10,1,0\n"
  expect complaint("{surface_first}smooth,\",b,10,1,0\ngravel,\",c,10,30,0\n") == hidden
}

test "a stretch between ditto marks isn't lost for having a mistake of its own" {
  row = each("10,30,0,calçada", "10,30,0,Cobbles", "10,30,0,", "10,30")
  expect complaint("{header}Bica,10,1,0,smooth\n\",{row}\n\",10,1,0,smooth\n") == spans_lines(3)
}

// Quotes in one column of the first row and the last would make one stretch of all the rows.
fn expect_quotes_refused(opening: Str, closing: Str, flaws: [Flaw]) {
  for column in 0..6 {
    var rows = flaws.map(flaw => row_with(flaw))
    last = rows.size - 1
    if column >= min(rows[0].size, rows[last].size) { continue }

    rows[0][column] = opening
    rows[last][column] = closing
    for layout in every_layout() {
      expect complaint(layout.write([column_names] + rows)) != "accepted"
    }
  }
}

test "ditto marks never join rows, whatever is in them and however the file is laid out" {
  (upper, lower, ditto) = (each(Flaw.all), each(Flaw.all), each("\"", "\" "))
  expect_quotes_refused(ditto, "\"", [upper, lower])
  expect_quotes_refused(ditto, "\"", [:no_flaw, upper, lower])
}

// A quote that's left open is closed by a later one, such as an inch mark.
test "stray quotes never join rows, whatever is in them and however the file is laid out" {
  (upper, lower) = (each(Flaw.all), each(Flaw.all))
  (opening, closing) = each(("\"steep", "kerb 4\""), ("\"", "kerb 4\""), ("\"steep", "\""))
  expect_quotes_refused(opening, closing, [upper, lower])
}

const line_breaks: List<Text> = ["\n", "\r\n", "\r"]

// What a rider might type as a name or a note.
const free_text: List<Text> = ["Bica", `"`, `"steep`, `kerb 4"`, `"Bica, 10; ""top"""`]

test "a route that's accepted has every row that isn't blank, in order" {
  var upper = row_with(:no_flaw), lower = row_with(each(Flaw.no_flaw, :units, :no_numbers))
  upper[1] = "5"
  column = each(0, 5)
  (upper[column], lower[column]) = (each(free_text), each(free_text))

  line_break = each(line_breaks)
  for layout in every_layout() {
    top = layout.write([column_names]) + layout.line(upper) + line_break
    for blank_row in ["", "{line_break}", "{layout.separator.text.repeat(5)}{line_break}"] {
      stretches = parse(top + blank_row + layout.write([lower])) catch _ { continue }
      expect stretches.map(stretch => stretch.length_m) == [5.0, 10.0]
    }
  }
}

test "the first cell that spans lines is refused by its line, wherever it and its break are" {
  (at, column, line_break) = (each(1, 2, 4), each(0..6), each(line_breaks))
  var last = row_with(:no_flaw)
  last[5] = "\"wet\nin winter\""
  var rows: List<List<Text>> = [[], column_names, row_with(:no_flaw), [], row_with(:no_flaw), last]

  cell = rows[at][column]
  rows[at][column] = each(
    "\"{line_break}{cell}\"",
    "\"{cell}{line_break}\"",
    "\"{cell}, 1; 2{line_break}{line_break}3; 4, cobbles\"",
  )

  for layout in every_layout() { expect complaint(layout.write(rows)) == spans_lines(at + 1) }
}

test "quoted cells on one line are all read, however the file is laid out" {
  var row = row_with(:no_flaw)
  row[each(0, 5)] =
    each("\"Bica, 10, 12; top\"", "\"cobbles, gravel, 10, 12, kerb 4\"\"\"", "\"\"\"\"")
  for layout in every_layout() {
    expect parse(layout.write([column_names, row, row])).size == 2
  }
}

test "an honest name or note is refused too if it spans lines" {
  var row = row_with(:no_flaw)
  words = each(
    "wet,\n2 steps\n",
    "\nwet\n",
    "wet, steep,\nnarrow, busy, dark",
    "part is\ngravel",
    "wet, steep, dark,\nbusy, cobbles",
  )

  row[each(0, 5)] = "\"{words}\""
  for layout in every_layout() {
    expect complaint(layout.write([column_names, row, row])) == spans_lines(2)
  }
}

test "a note on one line may look like a row" {
  expect parse("{header.trim()},notes\nSé,35,6.5,-2,cobbles,\"a, b, c, d, gravel\"\n") == [hill]
}

// A note lists this many words. In a heading, they may be the names of the route's own columns.
type WordCount = Int where 0 <= it <= 12
data Note { words: WordCount, between: Separator, is_quoted: Bool }

fn Note.cell(self, word: fn(Int) -> Text, separator: Separator) -> Text {
  text = List.filled_by(@words, word).join(@between.text)
  if @is_quoted or @between == separator { "\"{text}\"" } else { text }
}

type Cells = List<Note> where 1 <= it.size <= 4
data NotesColumn { heading: Note, cells: Cells }

// Every row is `hill`, but for its slope, and has a note. The heading's first word is "notes".
fn NotesColumn.write(self, layout: Layout, slope: Str, heading_word: fn(Int) -> Text) -> Text {
  separator = layout.separator
  heading = @heading.cell(at => if at == 0 { "notes" } else { heading_word(at) }, separator)
  grade = if separator is :semicolon { slope.replace(".", ",") } else { Text(slope) }
  rows: List<List<Text>> = [column_names[..5] + [heading]]
    + @cells.map(note => ["Sé", "35", grade, "-2", "cobbles", note.cell(_ => "cars", separator)])
  layout.write(rows)
}

test "separators in an unused column never change a correct route" (
  layout: Layout,
  notes: NotesColumn,
) {
  expected = List.filled(notes.cells.size, hill)
  expect parse(notes.write(layout, "6.5", _ => "curbs")) == expected
  expect parse(notes.write(layout, "6.5", at => column_names[(at - 1) % 6])) == expected
}

test "separators in an unused column never change what's said of a mistake" (
  layout: Layout,
  notes: NotesColumn,
) {
  text = notes.write(layout, "71", _ => "curbs")
  expect complaint(text) == "slope_pct: must be from -70 to 70 percent, on line 2"
  expect complaint(text.replace("tilt_pct", "camber")).starts_with("tilt_pct: there's no column")
  expect complaint(notes.write(layout, "\"6\n\"", _ => "curbs")) == spans_lines(2)
}

test "a file that's a correct route with either of two separators is read with the guessed one" {
  text = "{header.trim()},;{header.replace(",", ";")}Sé,35,6.5,-2,cobbles,;Bica;10;1;0;smooth\n"
  expect parse_with(text, ',') == [hill] and parse_with(text, ';')[0].name == "Bica"
  expect parse(text) == parse_with(text, csv.guess_separator(text))
}

test "the line of a cell that spans lines counts the header and blank lines" {
  expect complaint("{header.trim()},\"note\n\"\nLargo,50,2,1,asphalt,tram\n") == spans_lines(1)

  top = "name;length_m;slope_pct;tilt_pct;surface;note\r\nLargo;50;2,5;1;asphalt;tram\r\n\r\n"
  rows = "Bica;40;6;1;calcada;\"narrow\r\nand busy\"\r\nSé;35;4;-2;cobbles;\"wet\r\nin winter\"\r\n"
  expect complaint("{each("", "\u{feff}")}{top}{rows}") == spans_lines(4)
}

test "a stray quote or CR that joins no lines keeps its own message, after any earlier mistake" {
  (row, message) = each(
    ("\"b,1,0,0,smooth", "a quote isn't closed, on line 3"),
    ("b\",1,0,0,smooth", "an unquoted cell contains a quote, on line 3"),
    ("b,1,0,0,smooth\rc,1,0,0,smooth", "a CR isn't followed by an LF, on line 3"),
  )

  expect complaint("{header}a,1,0,0,smooth\n{row}\n").starts_with(message)
  expect complaint("{header}a,1,x,0,smooth\n{row}\n") == "slope_pct: must be a number, on line 2"
}

test "a file can't mark a stretch as short" {
  expect parse("{header.trim()},is_short\nSé,35,6.5,-2,cobbles,{each("true", "maybe")}\n") == [hill]
}
