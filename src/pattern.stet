// How far above its floor a disk is expected to be in any hour, by its daily shape and its habits.
import ./habits { Habits }
import ./hours { LocalHour }
import ./jobs { Jobs }
import ./shape { Shape }
import ./weekly { Cycle }

pub type Pattern {
  pub readonly shape: Shape,
  pub readonly cycle: Cycle,
  pub readonly jobs: Jobs,
  // How far the disk rises in a usual day, with its jobs, and how much further in a usual week.
  pub readonly daily_swell: F64,
  pub readonly weekly_swell: F64,
}

pub fn Pattern.new(take shape: Shape, take habits: Habits) -> Pattern {
  Habits { jobs, cycle } = take habits
  daily_swell = shape.swell_with(hour => jobs.usual_at(hour))
  weekly_swell = cycle.range_with(hour => jobs.surplus_at(hour))
  Pattern { shape, cycle, jobs, daily_swell, weekly_swell }
}

pub fn Pattern.height_without_jobs(self, hour: LocalHour) -> F64 {
  min(@shape.reach_at(hour) + @cycle.height_at(hour), @cycle.ceiling(@shape.swell_at(hour)))
}

pub fn Pattern.height_at(self, hour: LocalHour) -> F64 {
  @height_without_jobs(hour) + @jobs.height_at(hour)
}
