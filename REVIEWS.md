# Reviews

## 2027-01-09, of f283865
One bug, a small one. No panic or wrong verdict was seen.

**Tried,** on the built program:
- 1,779 random cavities. The 729 stable ones were also compressed, and run again with four times the
  samples. Apart from pedestals, their figures moved by under 2%, and none turned out to be split.
  Holds of 1,500 to 2,000 trips, on most of those and near the breather's threshold, showed no
  pulse that was called stable and then broke up.
- Maps of the examples up to pump 3, quartered step limits, ramps either way, `--refine 40`, ends
  that round to one pump, and narrow noise far from a filter's color.
- Zero, tiny, vast and malformed GDDs. Cavity files that were cut short, doubled, linked or piped in,
  or had repeated or misplaced fields. A full disk, and the largest grid with the compressor (47 s).

### Bug: the pedestal depends on where the samples fall
**Input:** examples/normal-dispersion.json with `samples` set to 1024, and `run --compress -0.28`.

**Right answer:** about 4.8%, which is what 16,384 and 32,768 samples give (with
`"noise": {"bandwidth_nm": 15}`). NOTES.md says that the figures are what the physics gives, and
follow the light between its samples. The duration and peak power do: they're 0.2889 ps and 2770 W
on every grid here.

**What it did:** it gave 5.40%, with no warning. A 40 ps window of 512 samples gives 4.46%, and the
example as it's shipped gives 4.95%. That can reverse a choice between two compressors:

| GDD | Pedestal with 1,024 samples | With 32,768 |
|-|-|-|
| -0.265 | 6.38% | 5.71% |
| -0.26 | 5.49% | 6.08% |

The tap's pedestal does it too, by less: examples/soliton.json gives 1.52%, 1.49% and 1.47% with 512,
1,024 and 4,096 samples. The ticket's own 6.95% at -0.25 is 6.97% on the finest grid, so the owner's
cases have a little of this error in them.

### For the owner to decide
Each of these follows a rule in NOTES.md or README.md, but could mislead a designer.

1. **Should a soliton's sidebands count toward its bandwidth?** A width runs between the outermost
   half-maximum points, so it leaps once a narrow Kelly sideband reaches half of the peak. This laser
   is stable at pumps 0.96, 0.98 and 1, and its duration barely moves (0.466 to 0.452 ps). But its
   bandwidth is given as 5.867, 10.56 and 14.94 nm, its time-bandwidth product goes from 0.34 to
   0.84, and at 0.98 its center is 2.3 nm off. A map has no plot to show why.

       {"wavelength_nm": 1550, "window_ps": 200, "samples": 2048, "noise": {"duration_ps": 3},
        "parts": [
         {"type": "amplifier", "length_m": 1, "beta2_ps2_per_km": -20, "gamma_per_w_km": 3,
          "gain_db": 8, "saturation_pj": 30, "bandwidth_nm": 40},
         {"type": "fiber", "length_m": 10, "beta2_ps2_per_km": -22, "gamma_per_w_km": 1.3},
         {"type": "tap", "fraction": 0.3},
         {"type": "absorber", "depth": 0.1, "saturation_w": 5, "recovery_ps": 0.5}]}

2. **Should the compressor be able to make a stable laser invalid?** This is the open question in
   NOTES.md. `run examples/normal-dispersion.json --compress 3` loses the tap's figures, and its report
   suggests that the cavity may not be forming a pulse. Its JSON is just that of a cavity whose light
   reached the edge, since only standard error names the compressor. A mere delay does it too: a
   pulse at 1569 nm in a 1550 nm cavity with a 40 ps window was invalid at `--compress 1`, though it
   comes out only 2.4 ps long.
3. **Should the default noise widen with `samples`?** examples/soliton.json is stable with 4,096
   samples, but with 8,192 it's invalid on trip 1, at the time edge. README.md says to set the noise's
   `bandwidth_nm` first, and the report doesn't mention the noise.
