// wheelfit PROFILE ROUTE [--margin DEGREES] [--axle NAME --seat NAME] [--weigh-in FILE]
//   [--short METERS]

import cli
import io
import system
import ./findings { Findings }
import ./mistake { Mistake }
import ./passage { Degrees }
import ./profile { Profile }
import ./ranking { Ranking }
import ./report
import ./route { Route }
import ./route_file
import ./setups { Setup }
import ./short_runs { ShortLimit }
import ./weigh_in { Weighed }

// Ranks a wheelchair's axle and seat positions for a hilly route, out and back.
// Exits with 0 if a setup is recommended, 1 if none keeps the margin, and 2 for a mistake.
data Options {
  profile: cli.File,    // a JSON file with the chair, the rider and the bags
  route: cli.File,      // a CSV file with name, length_m, slope_pct, tilt_pct and surface
  margin: Margin = 5,   // how many degrees from tipping the chair must stay
  axle: Text?,          // with --seat, the setup to follow stretch by stretch, in place of the best
  seat: Text?,          // the seat hole that goes with --axle
  weigh_in: cli.File?,  // a JSON file with four scales' readings, to find your center of mass
  // leave stretches up to this long (0.1 to 5) out of the efforts and peak forces,
  // unless those in a row total more. They still count in every margin, and as
  // too hard or slipping
  short: ShortLimit?,
} where (axle is none) == (seat is none), "--axle and --seat go together"

Options is cli.Cli {
  profile as "PROFILE",
  route as "ROUTE",
  margin as "--margin DEGREES",
  axle as "--axle NAME",
  seat as "--seat NAME",
  weigh_in as "--weigh-in FILE",
  short as "--short METERS"
}

type Margin = Degrees where 0 < it <= 90, "must be from 0.1 to 90 degrees"

// Puts the file's name in front of whatever goes wrong in reading it.
fn naming<T>(file: cli.File, read_file: fn() -> T fails io.Error | Mistake) -> T {
  read_file() catch e {
    fail match e {
      io.Error(unread) => Mistake { message: "{file}: {unread.reason}" }
      Mistake(mistake) => Mistake { message: "{file}: {mistake.message}" }
    }
  }
}

fn read_profile(file: cli.File) -> Profile {
  claim if succeeds {
    any io.read(path, _) returned source {
      path == file.path() and profile.parse(source) returns parsed and identical(parsed, result)
    }
  }

  naming(file, () => profile.parse(io.read(file.path())))
}

fn read_route(file: cli.File) -> Route {
  claim if succeeds {
    any io.read_text(path, _) returned text {
      path == file.path() and route_file.parse(text) returns parsed and identical(parsed, result)
    }
  }

  naming(file, () => route_file.parse(io.read_text(file.path())))
}

fn read_weigh_in(option: cli.File?, given: Profile) -> Weighed? {
  claim if option is none { succeeds and result is none }
  claim if succeeds and option is some(file) {
    any io.read(path, _) returned source {
      path == file.path()
        and weigh_in.parse(source) returns readings
        and weigh_in.work_out(readings, given) returns weighed
        and result is some(returned)
        and identical(returned, weighed)
    }
  }

  file = try option
  naming(file, () => weigh_in.work_out(weigh_in.parse(io.read(file.path())), given))
}

fn setup_to_follow(findings: Findings, options: Options) -> Setup {
  claim if succeeds { is_followed(result, findings.ranking, options) }

  if options.axle is some(axle) and options.seat is some(seat) {
    return setups.named(findings.profile.chair, axle, seat)
  }

  // With nothing to recommend, the nearest miss still shows which stretches are the trouble.
  first = findings.ranking.recommended()
    else findings.ranking.ruled_out.first()
    else panic("every seat hole fits some axle hole")
  first.setup
}

// The setup is the one that was asked for, or else the best, or else the nearest miss.
spec fn is_followed(setup: Setup, ranking: Ranking, options: Options) -> Bool {
  if options.axle is some(axle) and options.seat is some(seat) {
    setup.axle.name == axle
      and setup.seat.name == seat
      and any scored in ranking.ranked + ranking.ruled_out { identical(scored.setup, setup) }
  } else {
    (ranking.ranked + ranking.ruled_out).first() is some(first) and identical(first.setup, setup)
  }
}

// What the rider is told. The sections are printed with a blank line between them.
data Advice { sections: List<Text>, shown: Setup, exit_code: u8 }

fn advise(findings: Findings, options: Options) -> Advice {
  claim if options.axle is none { succeeds }
  claim if succeeds {
    is_followed(result.shown, findings.ranking, options)
      and result.sections == report.sections(findings, result.shown)
      and result.exit_code == if findings.ranking.ranked.is_empty() { 1 } else { 0 }
  }

  shown = setup_to_follow(findings, options)
  exit_code: u8 = if findings.ranking.recommended() is none { 1 } else { 0 }
  Advice { sections: report.sections(findings, shown), shown, exit_code }
}

// Returns the exit code.
fn run(options: Options) -> u8 {
  // It prints the advice for what's in the files, and nothing else.
  claim if succeeds {
    any read_profile(profile_file) returned given {
      any read_route(route_file) returned written {
        any read_weigh_in(weigh_in_file, checked_against) returned weighed {
          identical(profile_file, options.profile)
            and identical(route_file, options.route)
            and identical(weigh_in_file, options.weigh_in)
            and identical(checked_against, given)
            and Findings(given, weighed, written, options.short, options.margin) returns findings
            and advise(findings, options) returns advice
            and io.printed() == advice.sections.join("\n")
            and result == advice.exit_code
        }
      }
    }
  }

  // A file that's refused counts as a mistake, and then nothing is printed.
  claim if read_profile failed _ or read_route failed _ or read_weigh_in failed _ {
    fails Mistake(_)
  }

  claim if fails Mistake(_) { io.printed() == "" }

  given = read_profile(options.profile)
  written = read_route(options.route)
  weighed = read_weigh_in(options.weigh_in, given)
  advice = advise(Findings(given, weighed, written, options.short, options.margin), options)
  io.with_stdout(add => add(advice.sections.join("\n")))
  advice.exit_code
}

fn main() -> u8 {
  claim never uses Stdout except [run, cli.read, cli.report]
  claim cli.read called
  claim run.calls.size <= 1
  claim after cli.read<Options>(_, _, _, _, _) returned _ { run called }
  claim before run(options) {
    any cli.read<Options>(_, _, _, _, _) returned given { identical(given, options) }
  }

  claim every run(_) returned exit_code { result == exit_code }
  claim if run failed Mistake(_) { result == 2 }
  claim if run failed io.Error(_) { result == 3 }

  options = cli.read<Options>("wheelfit") catch e { return cli.report(e) }
  run(options) catch e {
    match e {
      Mistake(mistake) => io.report(2, "wheelfit: {system.unquoted_line(mistake.message)}")
      io.Error(unwritten) => io.report(3, "wheelfit: the report is incomplete: {unwritten}")
    }
  }
}
