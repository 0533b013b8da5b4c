// Four weeks of made-up disks, each of which shows one thing that the forecast has to cope with.
import random
import zone { Zone }
import ./feed { Feed }
import ./sample { Sample }

const gib = F64(1 << 30)
const sample_interval = 15m

// Sizes are in GiB, and `floor` is today's. A disk fills from `fills_at` o'clock until `full_at`,
// and is cleaned at `cleaned_at`. Each of those is later than the last, so they may be past 24.
table Disk | path: Str | days: Int | floor: F64 | growth: F64 | swell: F64 | fills_at: F64
    | full_at: F64 | cleaned_at: F64 {
  logs    | "/var/log"     | 28 | 128.0  | 3.0  | 62.0  | 4.0  | 27.0 | 27.5
  builds  | "/srv/builds"  | 28 | 605.0  | 20.0 | 250.0 | 8.0  | 19.0 | 25.0
  home    | "/home"        | 28 | 1560.0 | 9.0  | 70.0  | 9.0  | 17.0 | 26.0
  backups | "/backup"      | 28 | 2900.0 | 55.0 | 650.0 | 18.0 | 24.0 | 30.0
  scratch | "/scratch"     | 28 | 40.0   | 0.0  | 210.0 | 7.0  | 21.0 | 24.0
  spool   | "/var/spool"   | 28 | 290.0  | 1.0  | 60.0  | 8.0  | 18.0 | 26.0
  archive | "/mnt/archive" | 2  | 300.0  | 40.0 | 30.0  | 10.0 | 15.0 | 28.0
}

// What the disk held then, beyond what its growth explains.
fn surplus(disk: Disk, before_today: Duration, ago: Duration) -> F64 {
  match disk {
    // Someone purged it by hand on three afternoons this week, which hides how fast it grows.
    :builds => 70.0 * F64([2, 4, 6].count(days => before_today > 24h * days - 14h))
    // Someone copied a large project in.
    :home => if before_today > 4 * 24h - 11h { -300.0 } else { 0.0 }
    // A runaway job has been writing 25 GiB an hour for the last six hours.
    :spool => 25.0 * max(6.0 - ago.float_seconds() / 3600.0, 0.0)
    :logs | :backups | :scratch | :archive => 0.0
  }
}

fn capacity(disk: Disk, days_ago: F64) -> F64 {
  match disk {
    :logs => 200.0
    :builds => 1024.0
    :home => 2048.0
    :backups => if days_ago > 3.0 { 3584.0 } else { 4096.0 }  // It was enlarged.
    :scratch => 500.0
    :spool | :archive => 1024.0
  }
}

// How much of its daily swell the disk holds at this time of day, from 0 to 1.
fn fullness(disk: Disk, hour_of_day: F64) -> F64 {
  hour = if hour_of_day < disk.fills_at { hour_of_day + 24.0 } else { hour_of_day }
  if hour >= disk.cleaned_at { return 0.0 }
  min((hour - disk.fills_at) / (disk.full_at - disk.fills_at), 1.0)
}

pub fn samples(now: Moment, local_zone: Zone) -> Feed {
  midnight = local_zone.start_of_day(local_zone.to_local(now).date)
  var made_up = Feed.new(now, is_replay: true), rng = random.new(1)
  for disk in Disk.all {
    var at = now - 24h * disk.days, busyness = 1.0
    while at <= now {
      days_ago = (now - at).float_seconds() / 86_400.0
      share = fullness(disk, F64(local_zone.to_local(at).time.ms_since_midnight()) / 3_600_000.0)
      if share == 0.0 { busyness = 0.94 + 0.12 * rng.float() }

      floor = disk.floor - disk.growth * days_ago + surplus(disk, midnight - at, now - at)
      used = floor + disk.swell * (share * busyness + 0.01 * rng.float())
      made_up.add(Sample {
        disk: disk.path,
        used: bytes(used),
        capacity: bytes(capacity(disk, days_ago)),
        at,
      }) catch _ {
        panic("no made-up sample is later than now")
      }

      at += sample_interval
    }
  }

  made_up
}

fn bytes(size_in_gib: F64) -> Int {
  (size_in_gib * gib).to_int() else panic("the sizes are small")
}
