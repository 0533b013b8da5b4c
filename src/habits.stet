// A disk's habits are its jobs and its weekly cycle. With those taken out all of its days are
// alike, so its growth, its daily shape and any surge are read from what's left.
import ./jobs { Jobs }
import ./timeline { Timeline }
import ./weekly { Cycle }

pub data Habits { jobs: Jobs, cycle: Cycle }

// The jobs come first, since one that moves would pass for a weekly habit wherever three weeks
// agreed by chance. `latest` is the latest sample's usage.
pub fn Habits.learn(timeline: Timeline, latest: Int) -> Habits {
  found = jobs.find(timeline, latest)
  Habits { cycle: weekly.learn(found.remove_from(timeline)), jobs: found }
}

// Returns what the disk would have held without them.
pub fn Habits.remove_from(self, timeline: Timeline) -> Timeline {
  claim result.start == timeline.start and result.peaks.size == timeline.peaks.size
  claim every index, peak in result.peaks { (peak is none) == (timeline.peaks[index] is none) }

  @cycle.remove_from(@jobs.remove_from(timeline))
}
