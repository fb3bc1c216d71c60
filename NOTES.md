# Notes

## Open question
Does "light of under one photon at an edge" mean all of the light, or just the part that's in the
edge? For now it's all of it, which excuses less. So 100 photons with a thousandth of them at an edge
make the run invalid, even if it would collapse on that trip.

## Rules that must always hold
1. Each round trip visits every part exactly once, in the order that I listed them.
2. A pulse is called stable only after both its shape and its energy have held for the required
   number of trips.
3. Two pulses are never passed off as one stable pulse.
4. If light reaches the edge of the time or frequency window, the run is invalid, and I get no
   figures for a pulse. The one exception is light of under one photon, if the run collapses on
   that same trip.
5. The figures are what the physics gives, and only an amplifier ever adds energy.
6. The same cavity, pump and seed give the same answer, in a map or in a run of its own.
7. Light that's split on more than three quarters of its last quarter's trips is never called
   breathing.
8. A breathing or unsettled report never hides that the light was split in that quarter.
9. A ramp's step or try is judged by its own trips alone. No earlier trip counts toward its hold or
   its last quarter.
10. A ramp's row says truly how it started. `noise` gives just what `run` gives for that pump and
    seed, and `carried` light never comes from a collapsed or invalid step.
11. Refining never changes a ramp's steps. Each limit's final pair is one stable result and one that
    isn't, within the pumps of its first pair.
12. The compressor is outside the cavity, and never changes the light that circulates.
13. Only a stable pulse gets compressed figures, and they come from the output that was judged.
14. A run is collapsed only if under one photon is left, and none of its colors is growing.

## Other rules that a user would notice
- A run starts from a burst of noise in the middle of both windows, with no grace at the edges. So a
  cavity that lases continuously spreads to the edge, and is invalid.
- Collapsing means dying away. A pulse that narrows without end reaches the edge of the frequency
  window, and is invalid.
- Pump multiplies each amplifier's small-signal gain in dB.
- A pedestal gets no verdict of its own, since its share is reported. The default hold is 100 trips.
- Light that splits and merges is judged by how many of its last quarter's trips were split, as
  README.md says under Verdicts.
- Steps have no limit, so a run is never refused for how long it would take.
- After each trip the time window is centered on the light, so a pulse that only drifts is stable.
  Light that this moves to an edge counts as having reached it.
- Noise that starts at an edge counts as reaching it on trip 1, even if the first part would have
  dimmed it. So does stirred light.
- If faint light reaches an edge and the run doesn't collapse on that trip, the reason given is that
  first edge, whatever else goes wrong later in the trip.
- An output under about 1e-292 pJ or W is too small to compute, and invalidates the run as
  `overflow`, unless the light has collapsed.
- Shape means power against time and against frequency. A pulse's overall phase may turn.
- Two humps are two pulses if the power between them falls below three quarters of the lower one.
  So side lobes above `faintest_pulse` count. A smooth pedestal doesn't, and is reported as the
  share of the energy that's more than two durations from the pulse's middle.
- Breathing needs two rises in the run's last quarter, with at least 90% of the swing of the quarter
  before. The run must end within twice their longest spacing of the last rise, counting that
  rise's own trip. They may be irregular, and the period is an average.
- A width runs between the outermost half-maximum points, and a spectrum's center is midway.
- The figures follow the light between its samples. The plots, the peaks listed above them and the
  JSON traces are the samples themselves, so their peak may be a little lower.
- A pedestal finds the pulse's half-maximum points for itself, more exactly than the printed duration
  does. The two can differ if the pulse has features only a few samples wide.
- A step's length is chosen from the peak power in the step before, so light that's growing or
  narrowing can pass `max_phase_rad`. In the examples it does by up to 15%.
- An amplifier's band is centered on the cavity's wavelength.
- A map uses seeds 1, 2, 3 and so on, rounds its pumps to 12 digits, prints when every run has
  ended, and exits with 0 even if some were invalid.
- A ramp rounds its pumps, prints and exits as a map does, and has a map's defaults. Its pumps are
  the same from either end. Ends that differ only after 12 digits give steps at equal pumps.
- Every carried step and try is stirred with the same burst, which has the widths of the file's
  `noise`. Stirring adds no energy.
- A try has the way of the pair's member that isn't stable. Tries stop early once the midway pump,
  rounded to 12 digits, is a member's own.
- In a ramp's stable stretches, the step at `--to` counts for both ways, and tries don't count.
- The compressor gets the judged output, which is already centered, and is watched as a fiber is. So
  a pulse off the cavity's wavelength can drift to an edge in it, and a vast GDD is an `overflow`.
- A run that the compressor invalidates is reported on its last trip. A line on standard error says
  that it happened in the compressor, with or without `--json`.
- A filter's width in THz is taken at its own center. Its band must reach the span from the lowest
  frequency sample to the highest, so the window's last spacing at the blue end doesn't count.
- A cavity file is refused if it has an unknown field, if its frequency window reaches zero, or if
  `samples` is outside 64 to 16,777,216. The most take about 2.2 GB for each run in progress,
  2.4 GB in a ramp or with `--compress`, and 4 GB with `run --json`.
