// The roundtrip command: reads a cavity file, simulates it and prints a report.
import cli
import io
import scan
import system
import ./compressor { Bench, Compressed }
import ./design { Design }
import ./export
import ./numbers { Finite, NonNegative }
import ./outcome { Outcome }
import ./ramp
import ./report
import ./run
import ./sweep

// Finds out whether a laser cavity forms a single pulse from noise.
type Command =
  | run(cavity: cli.File, RunOptions)    // circulate noise, and report what it settles into
  | map(cavity: cli.File, MapOptions)    // map the behavior against pump strength
  | ramp(cavity: cli.File, RampOptions)  // follow a pulse as the pump is turned up and down

data RunOptions {
  pump: NonNegative = 1.0,  // multiplies each amplifier's gain_db
  seed: Int = 1,            // chooses the starting noise
  compress: Finite?,        // also measure a stable pulse after a compressor of GDD ps2
  json: Bool,               // print JSON, with every sample of the pulse and its spectrum
}

data MapOptions {
  from: NonNegative = 0.0,  // the weakest pump
  to: NonNegative = 2.0,    // the strongest pump
  points: Points = 9,       // how many pump strengths to try
  seeds: Seeds = 3,         // how many bursts of noise to try at each
  json: Bool,               // print JSON
} where from < to, "--from must be below --to"

data RampOptions {
  from: NonNegative = 0.0,  // the pump to start and end at
  to: NonNegative = 2.0,    // the pump to turn back at
  points: Points = 9,       // how many pump strengths to visit
  seed: Int = 1,            // chooses the noise that starts and stirs the light
  refine: Tries = 0,        // how many tries to narrow each limit by
  json: Bool,               // print JSON
} where from != to, "--from must differ from --to"

// Memory for a map's rows is set aside at the start, so a mistyped count is refused.
type Points = Int where 2 <= it <= 1_000_000
type Seeds = Int where 1 <= it <= 1_000_000

type Tries = Int where 0 <= it <= 40

Command is cli.Cli
RunOptions is cli.Cli { compress as "--compress GDD" }
MapOptions is cli.Cli
RampOptions is cli.Cli

const invalid_run_code: u8 = 1
const bad_input_code: u8 = 2
const lost_output_code: u8 = 3

type Failure { code: u8, message: Text }

fn main() -> u8 {
  perform_command_line() catch failure {
    io.report(failure.code, "roundtrip: {system.unquoted_line(failure.message)}")
  }
}

fn perform_command_line() -> u8 {
  // The help goes through `print` too, so that losing it is noticed.
  command = cli.read<Command>("roundtrip", prints_help: false) catch e {
    if e.reason is not :help { return cli.report(e) }
    print(e.help.map(line => "{line}\n").join(""))
    return 0
  }

  match command {
    :run(file, options) => run_once(load(file), options)
    :map(file, options) => map_pumps(load(file), options)
    :ramp(file, options) => ramp_pump(load(file), options)
  }
}

fn run_once(laser: Design, options: RunOptions) -> u8 {
  // It makes one run, with the pump and seed that were asked for, and exits with 1 if that's
  // invalid, in the cavity or in the compressor.
  claim if succeeds {
    run.simulate.calls.size == 1
      and (result == 1)
        == (run.simulate(laser, options.pump, options.seed).verdict is :invalid(_, _)
          or compressor.measure failed _)
  }

  claim before run.simulate(used, pump, seed) {
    identical(used, laser) and identical(pump, options.pump) and seed == options.seed
  }

  // The compressor gets the finished run, and the GDD that was asked for.
  claim before compressor.compress(given, used, gdd_ps2) {
    last run.simulate returned found
      and identical(given, found)
      and identical(used, laser)
      and identical(gdd_ps2, options.compress)
  }

  // Either report gets what that returned.
  claim before report.of_run(_, shown, pulse) { is_from_compressor(shown, pulse) }
  claim before export.of_run(shown, _, _, _, pulse) { is_from_compressor(shown, pulse) }

  finished = run.simulate(laser, options.pump, options.seed)
  Bench { outcome, compressed } = compressor.compress(finished, laser, options.compress)
  if outcome.verdict is :invalid(_, :compressor) {
    Log.line("roundtrip: the run became invalid in the compressor, and not in the cavity")
  }

  if options.json {
    print(export.of_run(outcome, laser.grid(), options.pump, options.seed, compressed))
  } else {
    print(report.of_run(laser, outcome, compressed))
  }

  if outcome.verdict is :invalid(_, _) { invalid_run_code } else { 0 }
}

spec fn is_from_compressor(outcome: Outcome, compressed: Compressed?) -> Bool {
  last compressor.compress returned bench
    and identical(outcome, bench.outcome)
    and identical(compressed, bench.compressed)
}

fn map_pumps(laser: Design, options: MapOptions) -> u8 {
  pumps = sweep.pumps_between(options.from, options.to, options.points)
  levels = sweep.map(laser, pumps, options.seeds)
  print(if options.json { export.of_map(levels) } else { report.of_map(levels) })
  0
}

fn ramp_pump(laser: Design, options: RampOptions) -> u8 {
  settings = ramp.route(options.from, options.to, options.points)
  found = ramp.follow(laser, settings, options.seed, options.refine)
  print(if options.json { export.of_ramp(found) } else { report.of_ramp(found) })
  0
}

fn load(file: cli.File) -> Design {
  source = io.read_text(file.path()) catch e {
    fail Failure { code: bad_input_code, message: "{e.unquoted()}" }
  }

  design.parse(source) catch e {
    line = if e.offset is some(at) { ":{scan.position(source, at).line}" } else { "" }
    place = if e.path.is_empty() { "" } else { "{e.path}: " }
    fail Failure { code: bad_input_code, message: "{file.text()}{line}: {place}{e.reason}" }
  }
}

fn print(text: Str) {
  io.write_stdout(text) catch e {
    fail Failure { code: lost_output_code, message: "the output is incomplete: {e}" }
  }
}
