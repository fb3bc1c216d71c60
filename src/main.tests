// These tests run the real main on a simulated machine.
import json { Json }
import server/scenarios { CommandResult, run_command, start_command }
import ./lasers { quick_laser }

data Row is Json { pump: F64, seed: Int }

// The machine has the quick laser, a copy with a mistake in it, and one that stops after two trips.
fn with_tool(scene: fn()) {
  broken = quick_laser.replace(`"fraction": 0.5`, `"fraction": 50`)
  brief =
    quick_laser.replace(`"hold_trips": 20, "max_trips": 100`, `"hold_trips": 1, "max_trips": 2`)
  scenarios.run(
    main,
    autostart: false,
    files: [("laser.json", quick_laser), ("broken.json", broken[..]), ("brief.json", brief[..])],
    scene,
  )
}

test "reports a stable pulse's duration, energy and spectrum" with scenarios {
  with_tool(() => {
    result = run_command("run laser.json")
    expect result.exit_code == 0
    expect result.stdout.starts_with(
      "stable on round trip 57\nOne pulse, whose shape and energy held for 20 trips.\n"
    )
    expect result.stdout.contains("\nenergy          74.4 pJ\n")
    expect result.stdout.contains("\nduration        0.35")
    expect result.stdout.contains("\nbandwidth       10.02 nm")
    expect result.stdout.contains("\nSpectrum\n") and result.stdout.contains("  1550.00 nm  ")
  })
}

test "light that died has no figures" with scenarios {
  with_tool(() => {
    expect run_command("run laser.json --pump 0.5") == CommandResult {
      stdout: "collapsed on round trip 15\nThe light died away to less than one photon.\n",
    }
  })
}

test "an invalid run has no figures, and exits with 1" with scenarios {
  with_tool(() => {
    expect run_command("run laser.json --pump 10") == CommandResult {
      exit_code: 1,
      stdout: "invalid on round trip 2\nLight reached the edge of the frequency window. Raise samples.\n",
    }
  })
}

test "bad input exits with 2, and says where it's wrong" with scenarios {
  with_tool(() => {
    expect run_command("run broken.json") == CommandResult {
      exit_code: 2,
      stderr: "roundtrip: broken.json:9: parts[2].fraction: must be above 0 and below 1\n",
    }

    expect run_command("run x")
      == CommandResult { exit_code: 2, stderr: "roundtrip: x: no such file or folder\n" }
    expect run_command("run laser.json --pump -1").exit_code == 2
  })
}

test "help is printed for the command that was named" with scenarios {
  with_tool(() => {
    expect run_command("--help") == CommandResult {
      stdout: """
        usage: roundtrip COMMAND
        Finds out whether a laser cavity forms a single pulse from noise.
          run CAVITY   circulate noise, and report what it settles into
          map CAVITY   map the behavior against pump strength
          ramp CAVITY  follow a pulse as the pump is turned up and down
          -h, --help

        """,
    }

    expect run_command("run --help").stdout.starts_with("usage: roundtrip run [options] CAVITY\n")
  })
}

test "whatever is being printed, losing it exits with 3" with scenarios {
  arguments = each(
    "--help",
    "-h",
    "help",
    "help map",
    "run --help",
    "map --help",
    "ramp --help",
    "run laser.json --pump 0",
    "run laser.json --pump 0 --json",
    "run laser.json --pump 10",
    "map laser.json --to 0.1 --points 2 --seeds 1",
    "map laser.json --to 0.1 --points 2 --seeds 1 --json",
    "ramp laser.json --to 0.1 --points 2",
    "ramp laser.json --to 0.1 --points 2 --json",
  )

  with_tool(() => {
    tool = start_command(arguments)
    tool.close_output()
    expect tool.wait_for_exit(1s) == 3
    expect tool.stderr().starts_with("roundtrip: the output is incomplete: ")
  })
}

test "maps behavior against pump strength" with scenarios {
  with_tool(() => {
    expect run_command("map laser.json --from 0.5 --to 1.25 --points 4 --seeds 1")
      == CommandResult {
        stdout: """
          pump           seed  verdict    trips  details
          0.5               1  collapsed     15
          0.75              1  invalid       30  time edge
          1                 1  stable        57  0.3583 ps, 74.4 pJ, 10.02 nm
          1.25              1  breathing    100  peak swings 22.10% every 2.0 trips, split on 12 of 25 trips

          Pumps that were stable from every seed: 1

          """,
      }

    expect run_command("map laser.json --from 3").stderr.contains("--from must be below --to")
  })
}

test "a map tries three seeds at nine pumps from 0 to 2, unless it's told otherwise"
    with scenarios {
  with_tool(() => {
    rows = json.decode<List<Row>>(run_command("map brief.json --json").stdout)
    expect rows == List.filled_by(27, at => Row { pump: 0.25 * F64(at / 3), seed: at % 3 + 1 })
  })
}

test "a run repeats its row of a map, whatever its pump and seed" with scenarios {
  with_tool(() => {
    printed = run_command("map laser.json --from 0.5 --to 1 --points 2 --seeds 2 --json").stdout
    rows = [("0.5", 1), ("0.5", 2), ("1", 1), ("1", 2)].map(((pump, seed)) => {
      alone = run_command("run laser.json --pump {pump} --seed {seed} --json").stdout
      (summary, _) = alone.cut_text(`,"traces":`)
      summary + "}"
    })

    expect printed == "[{rows.join(",")}]\n"

    // The seeds differ in how long they take, and the plain report follows them too.
    expect rows[2].contains(`"trips":57`) and rows[3].contains(`"trips":54`)
    expect run_command("run laser.json --seed 2").stdout.starts_with("stable on round trip 54\n")
  })
}

test "JSON has the whole pulse and spectrum, and both add up to the energy" with scenarios {
  with_tool(() => {
    printed = run_command("run laser.json --json").stdout
    record = json.parse(printed)
    traces = record.at("traces")
    energy_pj = record.at("figures").at("energy_pj").float()
    expect record.at("verdict").text() == "stable" and energy_pj.is_near(74.4, 0.01)
    expect (traces.at("power_w").decode<List<F64>>().sum() * 20.0 / 512.0).is_near(energy_pj, 1e-9)
    expect (traces.at("spectrum_pj_per_thz").decode<List<F64>>().sum() / 20.0).is_near(
      energy_pj,
      1e-9,
    )
    expect traces.at("time_ps").item(0).float() == -10.0
    expect traces.at("wavelength_nm").item(256).float().is_near(1550.0, 1e-9)
    expect traces.at("history").item(56).at("energy_pj").float() == energy_pj
  })
}

test "JSON has no light for an invalid run" with scenarios {
  with_tool(() => {
    invalid = `{"pump":10,"seed":1,"verdict":"invalid","trips":2,"reason":"frequency_edge"}`
    collapsed = `{"pump":0.5,"seed":1,"verdict":"collapsed","trips":15}`
    expect run_command("run laser.json --pump 10 --json")
      == CommandResult { exit_code: 1, stdout: "{invalid}\n" }
    expect run_command("map laser.json --from 0.5 --to 10 --points 2 --seeds 1 --json")
      == CommandResult { stdout: "[{collapsed},{invalid}]\n" }
  })
}

test "a ramp exits with 0, even if a step is invalid" with scenarios {
  with_tool(() => {
    expect run_command("ramp laser.json --from 10 --to 0.5 --points 2 --refine 40")
      == CommandResult {
        stdout: """
          pump           way   start    verdict    trips  details
          10             down  noise    invalid        2  frequency edge
          0.5            down  noise    collapsed     15
          10             up    noise    invalid        2  frequency edge

          Stable on the way up: none
          Stable on the way down: none

          """,
      }
  })
}

test "a ramp's bad input exits with 2, and names what's wrong" with scenarios {
  (arguments, culprit) = each(
    ("laser.json --from 1 --to 1", "--from"),
    ("laser.json --from -0 --to 0", "--from"),
    ("laser.json --from -1", "--from"),
    ("laser.json --points 1", "--points"),
    ("laser.json --seeds 2", "--seeds"),
    ("laser.json --refine -1", "--refine"),
    ("laser.json --refine 41", "--refine"),
    ("broken.json", "fraction"),
  )

  with_tool(() => {
    result = run_command("ramp {arguments}")
    expect result.exit_code == 2 and result.stdout == "" and result.stderr.contains(culprit)
  })
}

test "a ramp's JSON has a map's records, and both lists even if there's no limit" with scenarios {
  with_tool(() => {
    invalid =
      `"start":"noise","pump":10,"seed":1,"verdict":"invalid","trips":2,"reason":"frequency_edge"}`
    collapsed = `"start":"noise","pump":0.5,"seed":1,"verdict":"collapsed","trips":15}`
    steps = [`{"way":"up",` + collapsed, `{"way":"up",` + invalid, `{"way":"down",` + collapsed]
    expect run_command("ramp laser.json --from 0.5 --to 10 --points 2 --json")
      == CommandResult { stdout: `{"steps":[` + steps.join(",") + `],"limits":[]}` + "\n" }
  })
}

test "a ramp goes to 2 and back by nine pumps with seed 1, unless it's told otherwise"
    with scenarios {
  with_tool(() => {
    rows = json.parse(run_command("ramp brief.json --json").stdout).at("steps").decode<List<Row>>()
    expect rows == List.filled_by(17, at => Row { pump: 0.25 * F64(min(at, 16 - at)), seed: 1 })
  })
}

test "the compressor's lines follow the figures, and the rest is as it was" with scenarios {
  with_tool(() => {
    plain = run_command("run laser.json").stdout
    lines = plain.lines()
    added = ["After the compressor", "dispersion      0 ps2", lines[3], lines[5], lines[6]]
    expect run_command("run laser.json --compress 0")
      == CommandResult { stdout: plain.replace("Power on", added.join("\n") + "\n\nPower on") }
  })
}

test "JSON has the compressed figures straight after the tap's, and the rest as it was"
    with scenarios {
  with_tool(() => {
    plain = run_command("run laser.json --json").stdout
    printed = run_command("run laser.json --json --compress -0.1").stdout
    pulse = json.parse(printed).at("compressed").decode<Compressed>()
    added = "\"compressed\":\{\"gdd_ps2\":-0.1,\"duration_ps\":{pulse.duration_ps},"
      + "\"peak_w\":{pulse.peak_w},\"pedestal_share\":{pulse.pedestal_share}}"
    expect printed == plain.replace(`},"traces":`, "},{added},\"traces\":")
    expect pulse.duration_ps > 2.0 * json.parse(plain).at("figures").at("duration_ps").float()
  })
}

test "without a stable pulse, the compressor changes nothing" with scenarios {
  (pump, verdict) = each(("0.5", "collapsed"), ("0.75", "invalid"), ("1.25", "breathing"))
  arguments = "run laser.json --pump {pump}{each("", " --json")}"
  with_tool(() => {
    plain = run_command(arguments)
    expect plain.stdout.contains(verdict)
    for gdd in ["-0.02", "1000"] { expect run_command("{arguments} --compress {gdd}") == plain }
  })
}

test "light that reaches an edge in the compressor invalidates the run" with scenarios {
  stderr = "roundtrip: the run became invalid in the compressor, and not in the cavity\n"
  with_tool(() => {
    expect run_command("run laser.json --compress 5") == CommandResult {
      exit_code: 1,
      stdout: """
        invalid on round trip 57
        The pulse was stable at the tap, but the run became invalid in the compressor.
        Check that the GDD is in ps2, or raise window_ps and samples together.

        """,
      stderr,
    }

    for (gdd, reason) in [("-5", "time_edge"), ("1e308", "overflow")] {
      expect run_command("run laser.json --json --compress {gdd}") == CommandResult {
        exit_code: 1,
        stdout: `{"pump":1,"seed":1,"verdict":"invalid","trips":57,"reason":"`
          + reason
          + `","in_compressor":true}`
          + "\n",
        stderr,
      }
    }
  })
}

type Decades = Int where 1 <= it <= 308

test "an invalid run blames the compressor exactly when it would be stable without one" (
  decades: Decades,
  is_negative: Bool,
) with scenarios {
  // The cavity is stable at the first pump, and reaches an edge of either window at the others.
  (pump, is_stable) = each(("1", true), ("0.75", false), ("10", false))
  arguments =
    "run laser.json --pump {pump} --compress {if is_negative { "-" } else { "" }}1e{decades}"
  with_tool(() => {
    (text, record) = (run_command(arguments), run_command("{arguments} --json"))
    expect text.exit_code == 1 and record.exit_code == 1
    if is_stable {
      expect text.stdout.lines()[1..] == [
        "The pulse was stable at the tap, but the run became invalid in the compressor.",
        "Check that the GDD is in ps2, or raise window_ps and samples together.",
      ]

      expect record.stdout.ends_with(`","in_compressor":true}` + "\n")
    } else {
      expect not text.stdout.contains("compressor") and not record.stdout.contains("compressor")
    }
  })
}

test "only a run takes a compressor, and only a finite one" with scenarios {
  (command, gdd) = each(
    ("run", "nan"),
    ("run", "inf"),
    ("run", "-inf"),
    ("run", "1e999"),
    ("run", "short"),
    ("run", ""),
    ("map", "0"),
    ("ramp", "0"),
  )

  with_tool(() => {
    result = run_command("{command} laser.json --compress {gdd}")
    expect result.exit_code == 2 and result.stdout == "" and result.stderr.contains("--compress")
  })
}

// It's stable with a window of 4000 ps if its filter is at 1064.05 nm. At 1065 nm, it needs 4096
// samples too.
fn narrowband_laser(window_ps: Int, center_nm: F64) -> Text {
  """
    \{"wavelength_nm": 1064, "window_ps": {window_ps}, "samples": 1024, "parts": [
      \{"type": "amplifier", "length_m": 1, "beta2_ps2_per_km": 23, "gamma_per_w_km": 4,
        "gain_db": 20, "saturation_pj": 20, "bandwidth_nm": 40},
      \{"type": "fiber", "length_m": 2, "beta2_ps2_per_km": 23, "gamma_per_w_km": 4},
      \{"type": "tap", "fraction": 0.3},
      \{"type": "absorber", "depth": 0.4, "saturation_w": 1},
      \{"type": "filter", "bandwidth_nm": 0.03, "center_nm": {center_nm}, "order": 4}]}
    """
}

test "every command refuses a filter that the samples would miss, and says what to change"
    with scenarios {
  (window_ps, center_nm, remedy) =
    each((40, 1064.05, "raise window_ps"), (4000, 1065.0, "check center_nm or raise samples"))
  arguments = each(
    "run c.json",
    "map c.json --from 0.5 --to 1 --points 2 --seeds 1",
    "ramp c.json --points 2 --json",
  )

  with_tool(() => {
    scenarios.write_file("c.json", narrowband_laser(window_ps, center_nm))
    result = run_command(arguments)
    expect result.exit_code == 2 and result.stdout == ""
    expect result.stderr.starts_with("roundtrip: c.json: parts[4]: ")
    expect result.stderr.ends_with(": {remedy}\n")
  })
}

test "numbers that can't be computed invalidate the run, and the report says to check the units"
    with scenarios {
  with_tool(() => {
    scenarios.write_file(
      "c.json",
      quick_laser.replace(`"gamma_per_w_km": 1.3`, `"gamma_per_w_km": 1e300`),
    )
    expect run_command("run c.json") == CommandResult {
      exit_code: 1,
      stdout: """
        invalid on round trip 1
        The numbers left the range that can be computed. Check the units in the cavity file.

        """,
    }
  })
}

test "every command refuses a second tap" with scenarios {
  command = each("run", "map", "ramp")
  with_tool(() => {
    last_parts = `"bandwidth_nm": 20}, {"type": "tap", "fraction": 0.1}`
    scenarios.write_file("c.json", quick_laser.replace(`"bandwidth_nm": 20}`, last_parts))
    result = run_command("{command} c.json")
    expect result.exit_code == 2 and result.stdout == ""
    expect result.stderr.contains("exactly one tap")
  })
}

test "a map lists the separate stretches of pumps that were stable from every seed" with scenarios {
  with_tool(() => {
    settling = `"max_trips": 150, "faintest_pulse": 0.02`
    scenarios.write_file("c.json", quick_laser.replace(`"max_trips": 100`, settling))
    expect run_command("map c.json --from 1.125 --to 1.75 --points 6 --seeds 2") == CommandResult {
      stdout: """
        pump           seed  verdict    trips  details
        1.125             1  stable        52  0.324 ps, 95.44 pJ, 12.28 nm
        1.125             2  stable        50  0.324 ps, 95.44 pJ, 12.28 nm
        1.25              1  breathing    150  peak swings 22.10% every 2.0 trips
        1.25              2  breathing    150  peak swings 22.10% every 2.0 trips
        1.375             1  multiple     150  3 pulses, changing
        1.375             2  multiple     150  3 pulses, changing
        1.5               1  breathing    150  peak swings 78.60% every 2.3 trips, split on 8 of 37 trips
        1.5               2  breathing    150  peak swings 80.11% every 12.0 trips, split on 9 of 37 trips
        1.625             1  stable        63  0.2895 ps, 172 pJ, 16.29 nm
        1.625             2  stable        62  0.2895 ps, 172 pJ, 16.29 nm
        1.75              1  stable       144  0.2952 ps, 192.3 pJ, 14.12 nm
        1.75              2  unsettled    150

        Pumps that were stable from every seed: 1.125, 1.625

        """,
    }
  })
}

test "a map's JSON has each verdict's own details, to the last digit" with scenarios {
  with_tool(() => {
    records = `[{"pump":1.25,"seed":1,"verdict":"breathing","trips":100,`
      + `"breathing":{"period_trips":2,"energy_swing":0.012471104476251544,`
      + `"peak_swing":0.2209724657372181},"split":{"trips":12,"of":25,"most":3}},{"pump":1.625,`
      + `"seed":1,"verdict":"multiple","trips":63,"pulses":{"fewest":3,"most":3,`
      + `"has_held":true}}]`
    expect run_command("map laser.json --from 1.25 --to 1.625 --points 2 --seeds 1 --json")
      == CommandResult { stdout: "{records}\n" }
  })
}

test "a run's JSON has the tap's figures and the compressor's, to the last digit" with scenarios {
  laser = quick_laser
    .replace(`"window_ps": 20, "samples": 512`, `"window_ps": 8, "samples": 128`)
    .replace(`"hold_trips": 20`, `"hold_trips": 5`)
    .replace(
      `"parts"`,
      `"noise": {"energy_pj": 100, "duration_ps": 0.4, "bandwidth_nm": 8}, "parts"`,
    )
  with_tool(() => {
    scenarios.write_file("c.json", laser)
    printed = run_command("run c.json --json --compress -0.01").stdout
    (figures, _) = printed.cut_text(`,"traces":`)
    expect figures
      == `{"pump":1,"seed":1,"verdict":"stable","trips":27,`
        + `"figures":{"duration_ps":0.35830111939787423,"energy_pj":74.40101406590422,`
        + `"peak_w":186.77971653892172,"pedestal_share":0.008371966160557893,`
        + `"center_nm":1549.9998020840242,"bandwidth_nm":10.024755065582863,`
        + `"bandwidth_thz":1.2509247573156168,"time_bandwidth_product":0.4482077408286997},`
        + `"compressed":{"gdd_ps2":-0.01,"duration_ps":0.4024039390525296,`
        + `"peak_w":167.51961887323012,"pedestal_share":0.008793508937632609}`
  })
}
