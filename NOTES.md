# Notes

## Rules that must always hold
1. Each round trip visits every part exactly once, in the listed order.
2. A pulse is called stable only after both its shape and its energy have held for the required
   number of trips.
3. Two pulses are never passed off as one stable pulse.
4. A run is collapsed only if under one photon is left, and none of its colors is growing. Light that
   reaches the edge of the time or frequency window makes the run invalid, with no figures, unless
   it's under one photon and the run collapses on that same trip. "Under one photon" always means all
   of the light, and not just the part that's in an edge.
5. The figures are what the physics gives, and only an amplifier ever adds energy.
6. The same cavity, pump and seed give the same answer in a run, in a map, and in a ramp's step that
   starts from noise.
7. Light that's split on more than three quarters of its last quarter's trips is never called
   breathing, and a breathing or unsettled report never hides a split in that quarter.
8. A ramp's step or try is judged by its own trips alone. No earlier trip counts toward its hold or
   its last quarter.
9. A ramp's row says truly how it started, and `carried` light never comes from a collapsed or
   invalid step.
10. Refining never changes a ramp's steps. Each limit's final pair is one stable result and one that
    isn't, within the pumps of its first pair.
11. The compressor never changes the light that circulates. Only a stable pulse gets compressed
    figures, and they come from the output that was judged.

## Other rules that a user would notice
These are the ones that neither SPEC.md nor README.md gives.

### Edges and invalid runs
- A run's noise starts in the middle of both windows. Noise or stirred light that starts at an edge
  reaches it on trip 1, even if the first part would have dimmed it.
- After each trip the time window is centered on the light, so a pulse that only drifts is stable.
  Light that this moves to an edge has reached it.
- A cavity that lases continuously spreads to the time edge, and a pulse that narrows without end
  reaches the frequency edge. Both are invalid, and neither is called collapsed.
- If faint light reaches an edge and the run doesn't collapse on that trip, the reason given is that
  first edge, whatever else goes wrong later in the trip.
- An output under about 1e-292 pJ or W is too small to compute, and invalidates the run as
  `overflow`, unless the light has collapsed.
- A run that the compressor invalidates is reported on its last trip, and a vast GDD's reason is
  `overflow`. A line on standard error names the compressor, with or without `--json`.

### Verdicts
- Shape means power against time and against frequency. A pulse's overall phase may turn.
- Side lobes that reach `faintest_pulse` count as pulses at the tap. A smooth pedestal doesn't.
- Breathing needs two rises in the run's last quarter, with at least 90% of the swing of the quarter
  before. The run must end within twice their longest spacing of the last rise, counting that
  rise's own trip. They may be irregular, and the period is an average.

### Figures
- A duration runs between the outermost half-maximum points, as a bandwidth does, and a spectrum's
  center is midway between its own.
- The figures follow the light between its samples. The plots, the peaks listed above them and the
  JSON traces are the samples themselves, so their peak may be a little lower.
- A pedestal finds the pulse's half-maximum points for itself, more exactly than the printed duration
  does. The two can differ if the pulse has features only a few samples wide.

### Maps and ramps
- A map uses seeds 1, 2, 3 and so on.
- Both round their pumps to 12 digits, and print when every run has ended. A ramp's pumps are the
  same from either end, and ends that differ only after 12 digits give steps at equal pumps.
- Every carried step and try is stirred with the same burst, which has the widths of the file's
  `noise`.
- A try has the way of the pair's member that isn't stable. Tries stop early once the midway pump,
  rounded to 12 digits, is a member's own.
- In a ramp's stable stretches, the step at `--to` counts for both ways, and tries don't count.

### The cavity file
- A step's length is chosen from the peak power in the step before, so light that's growing or
  narrowing can pass `max_phase_rad`. In the examples it does by up to 15%.
- An amplifier's band is centered on the cavity's wavelength.
- A filter's width in THz is taken at its own center. Its band must reach the span from the lowest
  frequency sample to the highest, so the window's last spacing at the blue end doesn't count.
- A file is refused if it has an unknown field, if its frequency window reaches zero, or if
  `samples` is outside 64 to 16,777,216. The most take about 2.2 GB for each run in progress,
  2.4 GB in a ramp or with `--compress`, and 4 GB with `run --json`.
