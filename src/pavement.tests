const readme: Str = embed "../README.md"

// These figures are estimates, so nothing but this test can tell that one was changed by accident.
test "each surface has the figures that the README gives" {
  surface = each(Surface.all)
  resistances = "{surface.wheel_resistance_mm} mm | {surface.caster_resistance_mm} mm"
  expect readme.contains("\n| `{surface.name}` | {surface.grip} | {resistances} |\n")
}
