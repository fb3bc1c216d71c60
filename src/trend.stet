// What an output that never held was doing toward the end of its run.
import json { Json }
import ./hold { Settling }
import ./verdict { Breathing, Split, Verdict }

// What's kept of each trip's output.
pub data Reading { energy_pj: F64, peak_w: F64, pulses: Int }

pub Reading is Json

// An oscillation is only ringing down if it keeps less of its swing than this from the third
// quarter of the run to the fourth.
const sustained_share = 0.9

// An oscillation has stopped once the wait for its next rise is this many times the longest so far.
const overdue_factor = 2

// The number of pulses on each trip of the run's last quarter.
spec fn late_counts(history: [Reading]) -> [Int] {
  history[history.size - history.size / 4..].map(reading => reading.pulses)
}

spec fn split_trips(history: [Reading]) -> Int { late_counts(history).count(pulses => pulses >= 2) }

pub spec fn is_mostly_split(history: [Reading]) -> Bool {
  4 * split_trips(history) > 3 * late_counts(history).size
}

// There's a split exactly when some trip of the last quarter had one, and it agrees with the
// counts.
pub spec fn is_split_of(split: Split?, history: [Reading]) -> Bool {
  counts = late_counts(history)
  (split is not none) == (any count in counts { count >= 2 })
    and if split is some(late) {
      late.trips == split_trips(history)
        and late.of == counts.size
        and counts.has(late.most)
        and every count in counts { count <= late.most }
    }
}

// A second pulse or an oscillation may last for hundreds of trips and then fade, so these are only
// judged once every trip has been used.
pub fn judge(history: [Reading], settling: Settling) -> Verdict {
  spec oscillates = breathing(history, settling) is not none
  spec ends_as_one = history.last() is some(reading) and reading.pulses == 1

  // Light that's mostly split is several pulses, unless it may be settling into one.
  claim (result is :multiple(_, _, _))
    == (is_mostly_split(history) and (oscillates or not ends_as_one))
  claim (result is :breathing(_, _)) == (oscillates and not is_mostly_split(history))
  claim result is :multiple(_, _, false) | :breathing(_, _) | :unsettled(_)

  // The range is that of the whole quarter, even if it starts at 1.
  claim if result is :multiple(fewest, most, _) {
    counts = late_counts(history)
    counts.has(fewest) and counts.has(most) and every count in counts { fewest <= count <= most }
  }

  claim if result is :breathing(_, late) | :unsettled(late) { is_split_of(late, history) }

  (late, oscillation) = (split(history), breathing(history, settling))
  may_be_settling = oscillation is none and history.last()?.pulses == 1
  if late is some(found)
      and 4 * found.trips > 3 * found.of
      and not may_be_settling
      and last_quarter_pulses(history).min() is some(fewest) {
    :multiple(fewest, found.most, has_held: false)
  } else if oscillation is some(found) {
    :breathing(found, late)
  } else {
    :unsettled(late)
  }
}

// How often the light was in several pulses in the last quarter of the run, if it ever was.
pub fn split(history: [Reading]) -> Split? {
  counts = last_quarter_pulses(history)
  trips = counts.count(pulses => pulses >= 2)
  if trips == 0 { return none }
  Split { trips, of: counts.size, most: try counts.max() }
}

fn last_quarter_pulses(history: [Reading]) -> List<Int> {
  history.last_items(history.size / 4).map(reading => reading.pulses)
}

fn breathing(history: [Reading], settling: Settling) -> Breathing? {
  quarter = history.size / 4
  if quarter == 0 { return none }
  energies = history.last_items(2 * quarter).map(reading => reading.energy_pj)
  peaks = history.last_items(2 * quarter).map(reading => reading.peak_w)
  period = sustained_period(energies, settling.energy_tolerance)
    else sustained_period(peaks, settling.shape_tolerance)

  Breathing {
    period_trips: try period,
    energy_swing: swing(energies[quarter..]),
    peak_swing: swing(peaks[quarter..]),
  }
}

// The average period in the later half of the values, if they oscillate without dying down.
fn sustained_period(values: [F64], tolerance: F64) -> F64? {
  (earlier, later) = (values[..values.size / 2], values[values.size / 2..])
  is_sustained = swing(later) > tolerance and swing(later) >= sustained_share * swing(earlier)
  if not is_sustained { return none }

  rises = find_rises(later, 1.0 / 3.0)
  if rises.size < 2 or has_stopped(rises, later.size) { return none }

  // With under three readings to a cycle, some cycles have none near their top or their bottom.
  // Each still crosses the middle, but so may a ripple on a slower cycle.
  crossing_period = average_wait(find_rises(later, 0.5))
  if crossing_period < 3.0 { crossing_period } else { average_wait(rises) }
}

fn average_wait(rises: [Int]) -> F64 { F64(rises[rises.size - 1] - rises[0]) / F64(rises.size - 1) }

fn has_stopped(rises: [Int], end: Int) -> Bool {
  var longest_wait = 0
  for at in 1..rises.size { longest_wait = max(longest_wait, rises[at] - rises[at - 1]) }
  end - rises[rises.size - 1] > overdue_factor * longest_wait
}

// Where the values reach the top `share` of their range, having been in the bottom one.
fn find_rises(values: [F64], share: F64) -> List<Int> {
  (low, high) = extremes(values)
  margin = (high - low) * share
  var rises = List<Int>(), was_low = false
  for at, value in values {
    if value < low + margin {
      was_low = true
    } else if was_low and value > high - margin {
      rises.push(at)
      was_low = false
    }
  }

  rises
}

fn swing(values: [F64]) -> F64 {
  (low, high) = extremes(values)
  (high - low) / high
}

fn extremes(values: [F64]) -> (F64, F64) {
  (values.min() else panic("there are values"), values.max() else panic("there are values"))
}
