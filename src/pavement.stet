// The ground that a chair rolls on: its slope, its tilt and its surface.

// Rolling resistance is given as the distance ahead of its axle at which a rolling wheel meets the
// ground. Dividing by the wheel's radius gives the usual coefficient, so small casters drag more.
// Grip is the coefficient of friction of a rubber tire. All of these are rough estimates.
pub table Surface | wheel_resistance_mm: F64 | caster_resistance_mm: F64 | grip: F64 {
  smooth          | 1.5                      | 0.8                       | 0.65
  concrete        | 2.0                      | 1.0                       | 0.8
  asphalt         | 3.0                      | 1.5                       | 0.75
  calcada         | 5.0                      | 2.5                       | 0.5
  wet_calcada     | 5.0                      | 2.5                       | 0.3
  cobbles         | 9.0                      | 5.0                       | 0.55
  gravel          | 15.0                     | 8.0                       | 0.4
}

// Rise over run, in percent. The limit is twice the steepest street, and ensures that any slope and
// any tilt can belong to one plane.
pub type Grade = F64 where -70.0 <= it <= 70.0, "must be from -70 to 70 percent"

// The pavement as the rider meets it, facing one way.
pub data Ground { slope_pct: Grade, tilt_pct: Grade, surface: Surface }
