# Reviews

## 2027-01-09, of f283865
One bug, a small one. No panic or wrong verdict was seen.

**Tried,** on the built program:
- 1,779 random cavities. The 729 stable ones were also compressed, and run again with four times the
  samples. Apart from pedestals, their figures moved by under 2%, and none turned out to be split.
  Holds of 1,500 to 2,000 trips, on most of those and near the breather's threshold, showed no
  pulse that was called stable and then broke up.
- Maps of the examples up to pump 3, quartered step limits, ramps either way, `--refine 40`, ends
  that round to one pump, and narrow noise far from a filter's color.
- Zero, tiny, vast and malformed GDDs. Cavity files that were cut short, doubled, linked or piped in,
  or had repeated or misplaced fields. A full disk, and the largest grid with the compressor (47 s).

### Bug: the pedestal depends on where the samples fall
**Input:** examples/normal-dispersion.json with `samples` set to 1024, and `run --compress -0.28`.

**Right answer:** about 4.8%, which is what 16,384 and 32,768 samples give (with
`"noise": {"bandwidth_nm": 15}`). NOTES.md says that the figures are what the physics gives, and
follow the light between its samples. The duration and peak power do: they're 0.2889 ps and 2770 W
on every grid here.

**What it did:** it gave 5.40%, with no warning. A 40 ps window of 512 samples gives 4.46%, and the
example as it's shipped gives 4.95%. That can reverse a choice between two compressors:

| GDD | Pedestal with 1,024 samples | With 32,768 |
|-|-|-|
| -0.265 | 6.38% | 5.71% |
| -0.26 | 5.49% | 6.08% |

The tap's pedestal does it too, by less: examples/soliton.json gives 1.52%, 1.49% and 1.47% with 512,
1,024 and 4,096 samples. The ticket's own 6.95% at -0.25 is 6.97% on the finest grid, so the owner's
cases have a little of this error in them.

### For the owner to decide
Each of these follows a rule in NOTES.md or README.md, but could mislead a designer.

1. **Should a soliton's sidebands count toward its bandwidth?** A width runs between the outermost
   half-maximum points, so it leaps once a narrow Kelly sideband reaches half of the peak. This laser
   is stable at pumps 0.96, 0.98 and 1, and its duration barely moves (0.466 to 0.452 ps). But its
   bandwidth is given as 5.867, 10.56 and 14.94 nm, its time-bandwidth product goes from 0.34 to
   0.84, and at 0.98 its center is 2.3 nm off. A map has no plot to show why.

       {"wavelength_nm": 1550, "window_ps": 200, "samples": 2048, "noise": {"duration_ps": 3},
        "parts": [
         {"type": "amplifier", "length_m": 1, "beta2_ps2_per_km": -20, "gamma_per_w_km": 3,
          "gain_db": 8, "saturation_pj": 30, "bandwidth_nm": 40},
         {"type": "fiber", "length_m": 10, "beta2_ps2_per_km": -22, "gamma_per_w_km": 1.3},
         {"type": "tap", "fraction": 0.3},
         {"type": "absorber", "depth": 0.1, "saturation_w": 5, "recovery_ps": 0.5}]}

2. **Should the compressor be able to make a stable laser invalid?** This is the open question in
   NOTES.md. `run examples/normal-dispersion.json --compress 3` loses the tap's figures, and its report
   suggests that the cavity may not be forming a pulse. Its JSON is just that of a cavity whose light
   reached the edge, since only standard error names the compressor. A mere delay does it too: a
   pulse at 1569 nm in a 1550 nm cavity with a 40 ps window was invalid at `--compress 1`, though it
   comes out only 2.4 ps long.
3. **Should the default noise widen with `samples`?** examples/soliton.json is stable with 4,096
   samples, but with 8,192 it's invalid on trip 1, at the time edge. README.md says to set the noise's
   `bandwidth_nm` first, and the report doesn't mention the noise.

## 2027-01-09, second review, of b5e1832
Two bugs, both wrong verdicts from filters that pass almost nothing. No panic was seen.

**Tried,** on the built program, where the review above didn't look:
- Lasers with two offset filters and no absorber (Mamyshev oscillators), filters narrower than a
  sample, cavities with no absorber at all, and a stretcher before the tap.
- Every rotation of the examples' parts, which gave the same figures, and a weak tap at each place
  in 109 cavities.
- 500 random cavities, with the 185 that kept their light run again at quartered step limits. No
  stable pulse was lost, and no duration, energy or bandwidth moved by 2%.
- About 60 refined ramps, each again with a hold of 1,000. I saw no stable step break up.
- A million trips (14 s, 36 MB), extreme seeds and windows, and files with a BOM, CRLF or UTF-16.

### Bug 1: light that dies between two filters is said to have reached the time edge
**Input:** this Mamyshev oscillator, with `run --pump 0.75`.

    {"wavelength_nm": 1035, "window_ps": 60, "samples": 2048, "parts": [
     {"type": "amplifier", "length_m": 2, "beta2_ps2_per_km": 23, "gamma_per_w_km": 4,
      "gain_db": 25, "saturation_pj": 5000, "bandwidth_nm": 40},
     {"type": "filter", "bandwidth_nm": 4, "center_nm": 1029, "order": 2},
     {"type": "amplifier", "length_m": 2, "beta2_ps2_per_km": 23, "gamma_per_w_km": 4,
      "gain_db": 25, "saturation_pj": 5000, "bandwidth_nm": 40},
     {"type": "tap", "fraction": 0.8},
     {"type": "filter", "bandwidth_nm": 4, "center_nm": 1041, "order": 2}]}

**Right answer:** collapsed, with exit code 0. Faint light can't pass both filters, so this laser
doesn't start from noise, which is what the designer is asking. A separate solver with 128-bit floats
and its own noise, on the same grid, has about 1e-68 pJ left after trip 2, and under 1e-14 of the
energy ever at the time edges. README.md's limits are one photon (2e-7 pJ) and 1e-4.

**What it did:** `invalid on round trip 2`, with exit code 1 and "Light reached the edge of the time
window. Raise window_ps and samples together." Doing so doesn't help. `map --from 0.5 --to 1
--points 3` has 3 invalid rows among 6 collapsed ones, and with both doubled it has 5. Ramps do it too.

A smaller case, on the same grid, has only Gaussian filters of 4 nm at 1020 and 1050 nm, and a tap.
It has no gain, and nothing that could spread the light that far. It's invalid on trip 1, even with 64
times the window and samples.

### Bug 2: a laser that works is called collapsed if its filter falls between two samples
**Input:** `run` on this. It takes a steep filter, and a window that's far too short for it.

    {"wavelength_nm": 1064, "window_ps": 40, "samples": 1024, "parts": [
     {"type": "amplifier", "length_m": 1, "beta2_ps2_per_km": 23, "gamma_per_w_km": 4,
      "gain_db": 20, "saturation_pj": 20, "bandwidth_nm": 40},
     {"type": "fiber", "length_m": 2, "beta2_ps2_per_km": 23, "gamma_per_w_km": 4},
     {"type": "tap", "fraction": 0.3},
     {"type": "absorber", "depth": 0.4, "saturation_w": 1},
     {"type": "filter", "bandwidth_nm": 0.03, "center_nm": 1064.05, "order": 4}]}

**Right answer:** invalid at the time edge, as it is with `order` 1, 2 or 3, or else a refusal. The
filter spreads light over more than 100 ps, and weak light at its color gains 16 dB on each trip. With
`window_ps` 4000, the laser is stable, at 140.5 ps and 48.18 pJ.

**What it did:** `collapsed on round trip 1`, "The light died away to less than one photon", and exit
code 0. Nothing hints that the window is at fault, so a good design would be dropped.

### For the owner to decide
Each of these follows a rule in NOTES.md or README.md, but could mislead a designer.

1. **Should noise that nothing has shaped be called a stable pulse?** README.md warns that a slow
   change can pass a short hold. This cavity has no absorber, and so can't form a pulse. But
   `run --seed 7` gives "stable" at 343.8 ps, and seed 9 at 273.7 ps. Each is the starting burst,
   amplified. 6 of the first 20 seeds do it, and 1 of them with 128 samples.

       {"wavelength_nm": 1064, "window_ps": 4000, "samples": 64, "parts": [
        {"type": "amplifier", "length_m": 1, "beta2_ps2_per_km": 23, "gamma_per_w_km": 0,
         "gain_db": 10, "saturation_pj": 20, "bandwidth_nm": 40},
        {"type": "tap", "fraction": 0.3}]}

2. **Should a flat-topped filter's ringing count as a second pulse?** This laser gives one steady
   76 W pulse with a 1.2 W ripple in its tail. It's called double and gets no figures, and a map's
   "2 pulses, steady" reads just as a true pair does. With `faintest_pulse` 0.02 it's stable, at
   0.3165 ps, but the report doesn't mention that setting.

       {"wavelength_nm": 1550, "window_ps": 40, "samples": 1024, "parts": [
        {"type": "tap", "fraction": 0.3},
        {"type": "amplifier", "length_m": 0.7, "beta2_ps2_per_km": 21, "gamma_per_w_km": 1.2,
         "gain_db": 22, "saturation_pj": 14, "bandwidth_nm": 22},
        {"type": "absorber", "depth": 0.65, "saturation_w": 40, "recovery_ps": 0.3},
        {"type": "fiber", "length_m": 2, "beta2_ps2_per_km": -8, "gamma_per_w_km": 1.1},
        {"type": "filter", "bandwidth_nm": 24, "order": 4}]}
