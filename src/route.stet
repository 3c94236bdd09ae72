// The stretches of a route, which the rider takes out and back.

import csv
import ./lengths { Meters }
import ./pavement { Grade, Ground, Surface }
import ./profile { Name }

// The grades are as the rider meets them on the way out.
pub data Stretch {
  name: Name,
  length_m: Meters,
  slope_pct: Grade,  // This is positive uphill.
  tilt_pct: Grade,   // This is positive when the rider's left side is higher.
  surface: Surface,
  is_short: Bool = false,  // This is set by `short_runs.mark`, and never by the file.
}

Stretch is csv.Csv { skip is_short }

// Any setup would pass on an empty route.
pub type Route = List<Stretch> where it.size > 0

pub type Direction = out | back

pub fn Stretch.ground(self, direction: Direction) -> Ground {
  claim result.surface == @surface
  claim if direction is :out {
    result.slope_pct == @slope_pct and result.tilt_pct == @tilt_pct
  }

  claim if direction is :back {
    result.slope_pct == -@slope_pct and result.tilt_pct == -@tilt_pct
  }

  match direction {
    :out => Ground { slope_pct: @slope_pct, tilt_pct: @tilt_pct, surface: @surface }
    :back => Ground { slope_pct: -@slope_pct, tilt_pct: -@tilt_pct, surface: @surface }
  }
}
