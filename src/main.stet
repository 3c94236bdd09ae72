// wheelfit PROFILE ROUTE [--margin DEGREES]

import cli
import io
import system
import ./details { Details }
import ./overview
import ./passage { Degrees }
import ./profile { InvalidProfile, Profile }
import ./ranking
import ./route { InvalidRoute, Route }

// Ranks a wheelchair's axle and seat positions for a hilly route, out and back.
// Exits with 0 if a setup is recommended, 1 if none keeps the margin, and 2 for a mistake.
data Options {
  profile: cli.File,   // a JSON file with the chair, the rider and the bags
  route: cli.File,     // a CSV file with name, length_m, slope_pct, tilt_pct and surface
  margin: Margin = 5,  // how many degrees from tipping the chair must stay
}

Options is cli.Cli {
  profile as "PROFILE", route as "ROUTE", margin as "--margin DEGREES"
}

type Margin = Degrees where 0 < it <= 90, "must be from 0.1 to 90 degrees"

data Mistake { message: Text }

fn read_profile(file: cli.File) -> Profile {
  profile.parse(io.read(file.path())) catch e {
    fail match e {
      io.Error(unread) => Mistake { message: "{file}: {unread.reason}" }
      InvalidProfile(invalid) => Mistake { message: "{file}: {invalid.message}" }
    }
  }
}

fn read_route(file: cli.File) -> Route {
  route.parse(io.read_text(file.path())) catch e {
    fail match e {
      io.Error(unread) => Mistake { message: "{file}: {unread.reason}" }
      InvalidRoute(invalid) => Mistake { message: "{file}: {invalid.message}" }
    }
  }
}

// Returns the exit code.
fn run(options: Options) -> u8 {
  rider_profile = read_profile(options.profile)
  stretches = read_route(options.route)
  found = ranking.rank(rider_profile, stretches, options.margin)

  // With nothing to recommend, the nearest miss still shows which stretches are the trouble.
  scores = found.all()
  shown = scores.first() else panic("every seat hole fits some axle hole")
  report = overview.sections(found, stretches)
    + Details(rider_profile, shown.setup, stretches, found.margin).sections()
    + [overview.caveats(rider_profile)]
  io.with_stdout(add => add(report.join("\n")))

  if found.recommended() is none { 1 } else { 0 }
}

fn main() -> u8 {
  options = cli.read<Options>("wheelfit") catch e { return cli.report(e) }
  run(options) catch e {
    match e {
      Mistake(mistake) => io.report(2, "wheelfit: {system.unquoted_line(mistake.message)}")
      io.Error(unwritten) => io.report(3, "wheelfit: the report is incomplete: {unwritten}")
    }
  }
}
