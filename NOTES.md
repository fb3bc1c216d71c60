# Notes

## Open questions about the spec
- **Noise fills a window, yet light at the edge invalidates the run.** The edge rule is kept with no
  grace period, so a run starts from a burst of noise in the middle of both windows. A cavity that
  lases continuously spreads to the edge, and so is invalid. Is a start from endless noise wanted?
- **What is a "collapsing" pulse?** It's taken to be one that dies away. One that narrows without
  end reaches the edge of the frequency window, which the spec makes invalid.
- **What does pump strength change?** Here it multiplies each amplifier's small-signal gain in dB.
  Some papers scale the saturation energy instead.

## Rules that must always hold
1. Each round trip visits every part exactly once, in the order that I listed them.
2. A pulse is called stable only after both its shape and its energy have held for the required
   number of trips.
3. Two pulses are never passed off as one stable pulse.
4. If light reaches the edge of the time or frequency window, the run is invalid, and I get no
   figures for a pulse.
5. The figures are what the physics gives, and only an amplifier ever adds energy.
6. The same cavity, pump and seed give the same answer, in a map or in a run of its own.
