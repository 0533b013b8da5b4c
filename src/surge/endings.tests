// When a surge is over, and when it isn't. Times are in minutes from `disks.monday`.
import ../testing/disks { gib }
import ../testing/looks { Gap, look }
import ../testing/minutes { gained, january, ramp, wednesday }
import ../testing/surging { Copying, Daily, flickering, marked_after, moving_off, roomy }

// What the disk does once the copy is over.
type Sequel = level | brief_file | random_file | hourly_file | falls | falls_with_a_file

// What that has added, some minutes `since` the end.
fn Copying.sequel(self, sequel: Sequel, since: Int) -> Int {
  if since < 0 { return 0 }
  (file, fallen) = ((1 + @draws[1] % 4) * gib, since * (1 + @draws[2] % 40) * gib / 60)
  brief = file * Int(since / 5 % (2 + @draws[3] % 40) == 0)
  match sequel {
    :level => 0
    :brief_file => brief
    :random_file => file * Int(@draws[since / 5 % 1000] % 5 == 0)
    :hourly_file => file * ((@from + since) / 60 % 2)
    :falls => -fallen
    :falls_with_a_file => brief - fallen
  }
}

test "a surge is over six hours after its filling, whatever the disk does then" {
  (job, sequel) = (Copying.new(each(0..12), each(Daily.all)), each(Sequel.all))
  end = job.from + marked_after * 60
  for hours_since in [6, 7, 20] {
    disk = look(end + hours_since * 60, minute => {
      job.used(minute, marked_after) + job.sequel(sequel, minute - end)
    }, roomy)

    expect disk.surge() is none
  }
}

test "a planned mark covers no filling that begins six hours after its own stopped" {
  (job, sequel) = (Copying.new(each(12..20), each(Daily.all)), each(Sequel.all))
  end = job.from + marked_after * 60
  disk = look(
    end + 18 * 60,
    minute => {
      job.used(minute, marked_after)
        + job.sequel(sequel, min(minute - end, 6 * 60))
        + gained(minute, end + 6 * 60, 30)
    },
    roomy,
    plans: [job.mark()],
  )

  expect disk.surge() is some(surge) and not surge.is_planned
}

test "a planned mark covers no filling after a long gap, across which the disk gained nothing" {
  job = Copying.new(each(0..12), each(Daily.idle, :swells, :rests_at_weekends, :drains))
  gap = Gap { after: job.from + marked_after * 60, before: job.from + (marked_after + 12) * 60 }
  disk = look(gap.before + 12 * 60, minute => {
    job.used(minute, marked_after) + gained(minute, gap.before, 30)
  }, roomy, plans: [job.mark()], gap: gap)

  expect disk.surge() is some(surge) and not surge.is_planned
}

// What may hide a copy that's going on.
type Cover = cleanup | slow_cleanup | two_cleanups | gap | cleanup_in_a_gap | hourly_file

test "a surge that goes on keeps its mark, through any cleanup or gap" {
  (job, cover) = (Copying.new(each(0..8), each(Daily.all)), each(Cover.all))
  (from, marked) = (job.from + (marked_after + 1) * 60, job.mark())
  gap = if cover is :gap | :cleanup_in_a_gap {
    Gap { after: from, before: from + (2 + job.draws[4] % 20) * 60 }
  } else {
    Gap {}
  }

  for hours_since in [3, 24] {
    disk = look(max(from, gap.before) + hours_since * 60, minute => {
      job.used(minute) + match cover {
        :cleanup | :cleanup_in_a_gap => -ramp(minute, from, 1, 1500 * gib)
        :slow_cleanup => -ramp(minute, from, 2 * 60, 500 * gib)
        :two_cleanups => -ramp(minute, from, 1, 300 * gib) - ramp(minute, from + 240, 1, 300 * gib)
        :hourly_file => job.sequel(:hourly_file, minute - from)
        :gap => 0
      }
    }, roomy, plans: [marked], gap: gap)

    expect disk.is_planned()
  }
}

test "a surge ends though a small file comes and goes" {
  disk = look(each(january(11, 18), wednesday), minute => flickering(minute))
  expect disk.surge() is none and disk.verdict is :fits(_)
}

test "a surge ends though its copy is slowly being moved off" {
  disk = look(each(january(11, 18), wednesday), minute => moving_off(minute))
  expect disk.surge() is none and disk.verdict is :fits(_)
}
