const header = "name,length_m,slope_pct,tilt_pct,surface\n"

const hill = Stretch {
  name: "Sé",
  length_m: 35.0,
  slope_pct: 6.5,
  tilt_pct: -2.0,
  surface: :cobbles,
}

fn complaint(text: Str) -> Text {
  _ = parse(text) catch e { return e.message }
  "accepted"
}

test "stretches are read in order" {
  stretches = parse("{header}Sé, 35, 6.5, -2, cobbles\n\n\"Rua, top\",10,0,0,gravel")
  expect stretches[0] == hill
  expect stretches.map(stretch => stretch.name) == ["Sé", "Rua, top"]
}

test "a Portuguese spreadsheet's file is read" {
  text = "\u{feff}name;length_m;slope_pct;tilt_pct;surface;notes\r\nSé;35;6,5;-2;cobbles;tram\r\n"
  expect parse(text) == [hill]
}

test "a mistake is pointed out, and no row is skipped" {
  expect complaint(header) == "the route has no stretches"
  expect complaint("") == "name: there's no column with this name, on line 1"
  expect complaint("{header}a,1,0,0,smooth\nb,1,{each("71", "NaN")},0,smooth")
    == "slope_pct: must be from -70 to 70 percent, on line 3"
  expect complaint("{header}a,1,,0,smooth")
    == "slope_pct: is empty, but must be a number, on line 2"
  expect complaint("{header}a,0,1,0,smooth")
    == "length_m: must be from 0.01 to 1,000,000 m, on line 2"
  expect complaint("{header}a,1,6,5,0,smooth")
    == "a row has a different number of cells than the header, on line 2"
  expect complaint("{header}a,1,1,0,ice").starts_with("surface: must be one of the allowed values")
}

test "slopes, tilts and lengths are refused just outside their ranges, and not at their ends" {
  expect complaint("{header}a,0.01,70,-70,smooth\nb,1000000,-70,70,smooth") == "accepted"

  grade = each("70.1", "-70.1", "inf")
  expect complaint("{header}a,1,{grade},0,smooth")
    == "slope_pct: must be from -70 to 70 percent, on line 2"
  expect complaint("{header}a,1,0,{grade},smooth")
    == "tilt_pct: must be from -70 to 70 percent, on line 2"
  expect complaint("{header}a,{each("0.009", "1000001")},0,0,smooth")
    == "length_m: must be from 0.01 to 1,000,000 m, on line 2"
}

test "a number with the other file's decimal mark is refused, and not misread" {
  expect complaint("{header}a,1,\"6,5\",0,smooth") == "slope_pct: must be a number, on line 2"
  expect complaint("{header.replace(",", ";")}a;1.500;0;0;smooth")
    == "length_m: has a point, but its decimal mark should be a comma, on line 2"
}

test "ditto marks can't hide a stretch inside a quoted cell" {
  hidden = "a quote on line 3 joins several stretches into one cell. Is it a ditto mark?"
  expect complaint("{header}Bica,10,1,0,smooth\n\",10,30,0,smooth\n\",10,1,0,smooth\n") == hidden

  with_notes = "name;length_m;slope_pct;tilt_pct;surface;notes\r\na;10;1;0;smooth;tram\r\n"
  expect complaint("{with_notes}b;10;1;0;smooth;\"\r\nc;10;30;0; gravel;\"\r\n") == hidden

  surface_first = "surface,notes,name,length_m,slope_pct,tilt_pct\nsmooth,tram,a,10,1,0\n"
  expect complaint("{surface_first}smooth,\",b,10,1,0\ngravel,\",c,10,30,0\n") == hidden
}

test "a stretch between ditto marks isn't lost for having a mistake of its own" {
  row = each("10,30,0,calçada", "10,30,0,Cobbles", "10,30,0,", "10,30")
  expect complaint("{header}Bica,10,1,0,smooth\n\",{row}\n\",10,1,0,smooth\n")
    == "a quote on line 3 joins several stretches into one cell. Is it a ditto mark?"
}

test "a note may run over several lines" {
  note = each("wet, steep,\nnarrow, busy, dark", "part is\ngravel", "a, b, c, d, gravel")
  expect parse("{header.trim()},notes\nSé,35,6.5,-2,cobbles,\"{note}\"\n") == [hill]
}

test "on the way back, uphill is downhill and left is right" {
  expect hill.ground(:back) == Ground { slope_pct: -6.5, tilt_pct: 2.0, surface: :cobbles }
}

const readme: Str = embed "../README.md"

// These figures are estimates, so nothing but this test can tell that one was changed by accident.
test "each surface has the figures that the README gives" {
  surface = each(Surface.all)
  resistances = "{surface.wheel_resistance_mm} mm | {surface.caster_resistance_mm} mm"
  expect readme.contains("\n| `{surface.name}` | {surface.grip} | {resistances} |\n")
}
