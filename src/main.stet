// wheelfit PROFILE ROUTE [--margin DEGREES] [--axle NAME --seat NAME]

import cli
import io
import system
import ./details { Details }
import ./overview
import ./passage { Degrees }
import ./profile { InvalidProfile, Profile }
import ./ranking { Ranking }
import ./route { InvalidRoute, Route }
import ./setups { Setup }

// Ranks a wheelchair's axle and seat positions for a hilly route, out and back.
// Exits with 0 if a setup is recommended, 1 if none keeps the margin, and 2 for a mistake.
data Options {
  profile: cli.File,   // a JSON file with the chair, the rider and the bags
  route: cli.File,     // a CSV file with name, length_m, slope_pct, tilt_pct and surface
  margin: Margin = 5,  // how many degrees from tipping the chair must stay
  axle: Text?,         // with --seat, the setup to follow stretch by stretch, in place of the best
  seat: Text?,         // the seat hole that goes with --axle
} where (axle is none) == (seat is none), "--axle and --seat go together"

Options is cli.Cli {
  profile as "PROFILE",
  route as "ROUTE",
  margin as "--margin DEGREES",
  axle as "--axle NAME",
  seat as "--seat NAME"
}

type Margin = Degrees where 0 < it <= 90, "must be from 0.1 to 90 degrees"

data Mistake { message: Text }

fn read_profile(file: cli.File) -> Profile {
  profile.parse(io.read(file.path())) catch e {
    fail match e {
      io.Error(unread) => Mistake { message: "{file}: {unread.reason}" }
      InvalidProfile(invalid) => Mistake { message: "{file}: {invalid.message}" }
    }
  }
}

fn read_route(file: cli.File) -> Route {
  route.parse(io.read_text(file.path())) catch e {
    fail match e {
      io.Error(unread) => Mistake { message: "{file}: {unread.reason}" }
      InvalidRoute(invalid) => Mistake { message: "{file}: {invalid.message}" }
    }
  }
}

fn setup_to_follow(found: Ranking, options: Options) -> Setup {
  candidates = found.all().map(scored => scored.setup)
  if options.axle is some(axle) and options.seat is some(seat) {
    return candidates.first_where(setup => setup.axle.name == axle and setup.seat.name == seat)
      else fail Mistake { message: "the chair has no setup with axle {axle} and seat {seat}" }
  }

  // With nothing to recommend, the nearest miss still shows which stretches are the trouble.
  candidates.first() else panic("every seat hole fits some axle hole")
}

// Returns the exit code.
fn run(options: Options) -> u8 {
  rider_profile = read_profile(options.profile)
  stretches = read_route(options.route)
  found = ranking.rank(rider_profile, stretches, options.margin)

  shown = setup_to_follow(found, options)
  report = overview.sections(found, stretches)
    + Details(rider_profile, shown, stretches, found.margin).sections()
    + [overview.caveats(rider_profile)]
  io.with_stdout(add => add(report.join("\n")))

  if found.recommended() is none { 1 } else { 0 }
}

fn main() -> u8 {
  options = cli.read<Options>("wheelfit") catch e { return cli.report(e) }
  run(options) catch e {
    match e {
      Mistake(mistake) => io.report(2, "wheelfit: {system.unquoted_line(mistake.message)}")
      io.Error(unwritten) => io.report(3, "wheelfit: the report is incomplete: {unwritten}")
    }
  }
}
