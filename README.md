# diskcast

diskcast tells you when each of your disks will first run out of room. Many disks fill during the day and are cleaned at night, so the first trouble is a peak that won't fit, long before the average gets there. diskcast learns each disk's daily and weekly cycles from samples of its usage, separates them from its steady growth, and lists the disks by their first overflow. You can watch that list in a terminal, or have cron mail you the disks that need you.

```
Disk space forecast                               as of Thu 7 Jan 2027 08:42 UTC
Disk                          Used   Capacity Growth/day  First overflow
/var/spool            445 GiB  43%   1.00 TiB  +1.01 GiB ! Fri 07:00, in 23h
/var/log              141 GiB  70%    200 GiB  +3.04 GiB  Mon 02:00, in 3d 18h
/backup              2.84 TiB  70%   4.00 TiB  +55.1 GiB  17 Jan, in 9 days
/srv/builds           622 GiB  60%   1.00 TiB  +12.2 GiB  21 Jan, in 13 days
/home                1.52 TiB  76%   2.00 TiB  +9.01 GiB  22 Feb, in 46 days
/scratch             67.4 GiB  13%    500 GiB   +120 MiB  none, peaks at 53%
/mnt/archive          300 GiB  29%   1.00 TiB             no forecast
╭ /var/spool ──────────────────────────────────────────────────────────────────╮
│Runs out on Fri 8 Jan 07:00, in a peak that needs 581 GiB more.               │
│Steady growth +1.01 GiB a day, daily swell 63.0 GiB, from 27 days.            │
│Surge: +25.1 GiB an hour since Thu 03:00. Without it: none, peaks at 58%.     │
│2.26 TiB                                   ┊           ⣀⡤⠖⠋⠉⠉⠙⠒⠋⠉⠉⠙⠒⠋⠉⠉⠙⠒⠋⠉⠉⠙⠒│
│                                           ┊       ⢀⣠⠴⠋⠁                      │
│1.22 TiB                                   ┊    ⣀⡴⠋⠉                          │
│1.00 TiB ⠉⠉⠉⠉⠉⠉⠉⠉⠉⠉⠉⠉⠉⠉⠉⠉⠉⠉⠉⠉⠉⠉⠉⠉⠉⠉⠉⠉⠉⠉⠉⠉⠉⠉⠉⣉⡽⠛⠋⠉⠉⠉⠉⠉⠉⠉⠉⠉⠉⠉⠉⠉⠉⠉⠉⠉⠉⠉⠉⠉⠉⠉⠉⠉⠉⠉⠉⠉⠉│
│ 183 GiB ⠤⠤⠤⠤⠤⠤⠤⠤⠤⠤⠤⠤⠤⠤⠤⠤⠤⠤⠤⠤⠤⠴⠒⠦⠤⠤⠖⠒⠦⠤⠤⠤⠤⠴⠚⠃⠂⠂⠂⠂⠂⠂⠂⠂⠂⠂⠂⠂⠂⠂⠂⠂⠂⠂⠂⠂⠂⠂⠂⠂⠂⠂⠂⠂⠂⠂⠂⠂⠂│
│            ▿    ▿    ▿    ▿    ▿    ▿    ▿┊    ▲ overflow                    │
│            Fri  Sat  Sun  Mon  Tue Wed  Thu  Fri  Sat  Sun  Mon  Tue  Wed    │
│▿ Cleanup by Thu 7 Jan 02:00, -50.8 GiB.                                      │
│                              ⠒⠒ recorded  ⠒⠒ capacity  ⠒⠒ projected  ⠒⠒ trend│
╰──────────────────────────────────────────────────────────────────────────────╯
↑↓ disk  ←→ cleanup  u unusual  p planned  +- try capacity  0 end trial  q quit
```

## Try it
Build the program with `stet build`, which writes tmp/main. Then `tmp/main demo` shows the screen above, on made-up disks.

Real forecasts come from a folder that has a file named samples.csv. These commands write a week of hourly samples for a disk of 200 GiB, which grows by 5 GiB a day and is cleaned every midnight, and then check it:

```sh
mkdir -p tmp/example
awk 'BEGIN {
  for (day = 1; day <= 7; day++) for (hour = 0; hour < 24; hour++) {
    used = (100 + 5 * day + 2 * hour) * 2^30
    printf "/var,%.0f,%.0f,2027-01-%02dT%02d:00:00Z\n", used, 200 * 2^30, day, hour
  }
}' > tmp/example/samples.csv
TZ=UTC tmp/main check tmp/example --at 2027-01-07T10:00:00Z
```

The disk is only 77% full at that time, but Monday night's peak won't fit:

```
/var: Mon 23:00, in 4d 13h
```

To see the same forecast on the screen, run `TZ=UTC tmp/main watch tmp/example --at 2027-01-07T10:00:00Z`, and press `q` to quit. `--at` shows the disks as they stood at that time. Without it, they're shown as they are now.

## The words it uses
- A **cleanup** is a fall in usage, such as the nightly deletion of temporary files.
- The **swell** is how far a disk rises during a day, before its cleanup brings it down again.
- A **job** takes some space and frees it within about ten hours, as a backup does. A *queued* job starts at a different time each night.
- A **purge** is a cleanup that comes once a week, and removes what has piled up since the last one.
- A **jump** is a one-time rise or fall that's over within 48 hours, such as a large copy.
- **Growth** is what a disk gains in a day, once all of those are set aside.
- A **surge** is filling that has been far faster than usual for three hours or more, such as a runaway log.
- An **overflow** is the first hour whose peak leaves no room. A disk that's exactly full has overflowed.

## Run it on your own disks
Copy tmp/main to /usr/local/bin/diskcast. This crontab then records a sample of / and /var every five minutes, and checks them every hour:

    MAILTO=you@example.com
    */5 * * * * /usr/local/bin/diskcast record /var/lib/diskcast / /var
    2 * * * *   /usr/local/bin/diskcast check /var/lib/diskcast

A disk says "no forecast" until it has four whole days of samples. Each day has to run from one local midnight to the next, with its samples at most six hours apart. Samples count for 29 days. A disk that has had none for 12 hours is flagged as stale and is still forecast, and after 29 days it's no longer listed.

Any other collector can add to samples.csv too. Sizes are in bytes, a time needs a Z or an offset with minutes, and the lines may come in any order:

    disk,used,capacity,time
    /var,137438953472,214748364800,2027-01-06T14:30:00Z

### Watching
`diskcast watch FOLDER` follows the samples as they arrive, and looks 90 days ahead. Red means a full disk, or an overflow within a week. Yellow means a later one, or a peak of 90% or more.

| Key | What it does |
|-|-|
| ↑ ↓ | Selects a disk |
| ← → | Selects one of its cleanups (▿). The chart moves back for older ones |
| u | Marks that cleanup as unusual (×), or takes the mark off |
| p | Marks the disk's surge (!) as planned (~), or takes the mark off |
| + - | Tries more or less extra capacity, and ranks the disks again |
| 0 | Ends the selected disk's trial |
| q | Quits |

Nothing is learned from a cleanup or a surge that you've marked, even once it's over, but the space that it freed or took still counts. Marks are saved in marks.json, beside the samples, where other monitors and `check` see them. Trials aren't saved.

In the demo, /srv/builds was cleaned by hand on three afternoons, which hides how fast it grows. Mark one of those, and it moves up the list. /var/spool has a surge. Press `p` on it, and it fits.

### Checking
`diskcast check FOLDER [--days N] [--at TIME]` needs no terminal and changes no file. It prints a line for each disk that's full, is stale, or overflows in under N days, in the screen's order and words. N is from 1 to 90, and is 7 by default. Silence means that the disks have room, so a disk with no forecast gets a line too, and so does a file with no samples from the last 29 days.

| Exit code | What it means |
|-|-|
| 0 | The disks have room for those days, and nothing was printed |
| 1 | The samples or the marks couldn't be read |
| 2 | An option was wrong |
| 3 | It printed a line |

Lines of samples.csv that were skipped are reported on standard error, and don't change the exit code. The check remembers nothing, so it repeats a line for as long as that's true. Times are in the local zone, so set TZ in the crontab if yours isn't the machine's.

## How it forecasts
The forecast is of usual days and weeks, so a busier day may overflow sooner. It starts from today's level, and adds these parts:
- **The growth** is the average change from day to day at the disk's quietest hours, over four weeks, or over the last week if that was faster. The two largest jumps each way count as ordinary days, and so do two copies of up to 12 hours, whenever they start. A purged disk grows by what its purges leave behind.
- **The daily shape** is the median of the last seven whole days, hour by hour on the local clock, leaving out two such copies. A swell that has been rising from week to week goes on rising.
- **The weekly cycle** is how each weekday differs from an ordinary day, as with a purge or an idle weekend. What piles up before the next purge has to fit.
- **A queued job** counts once a night, at its median size of the last seven, in the hours in which it has come. A larger peak takes its place on one weekday once that has come in three weeks, within six hours of one another, and has the size that all three reached.
- **A surge** goes on at its pace for 72 hours from the latest sample, even an old one, or for three hours if it's planned. No cleanup is expected to free what it adds.

Samples stop at the capacity. So a disk that was full at the same hour on each of the last three days or weeks is expected to be full again in the coming week. For a weekly peak that moves, within six hours is the same hour.

NOTES.md has the exact rules, and AGENTS.md has a map of the code.

## What's proved
The proofs take the projection, which is each hour's expected peak, as given. So "fits" below means that the projected peaks fit, and not that the real ones will.

- **The first overflow is the one that's reported.** It's no later than the first projected hour that leaves no room, whatever comes after that. A disk fits only if it has a forecast and all of that fits.
- **No overflow is given without a reason.** Either that hour's projected peak leaves no room, or it's an hour of the coming week in which the disk keeps filling up. That means that the disk held its capacity or more at that hour on each of the last three days or weeks, give or take six hours for a weekly peak, or 11 if it was full then, and that the projected peak is less than a quarter of a swell short. That such a disk does get a warning is only tested. So are the swells, the hours of a weekly peak, which hours were full, and how the past hours are laid out.
- **Every disk that has been read is listed once,** and none is below one that runs out later or isn't expected to. That holds after every mark, trial and reading of the file. A disk is dropped for its age only when it has had no sample for 29 days.
- **Each disk is judged by its own samples.** Each hour's peak is the highest of that hour's samples, and the usage and capacity are the newest sample's, whatever order they came in, plus any capacity that's being tried. Which old hours are forgotten, and that a disk starts with no trial, are only tested.
- **Capacity makes no difference to the usage that a forecast is made from.** Trying more changes neither the history nor the projection, never brings an overflow closer, and leaves the other disks' trials alone. A listed disk keeps its trial through new marks and samples. The forecast is also told in which hours the disk was full, and what it makes of that is only tested.
- **Too little history gives no forecast,** and so no all-clear. It takes four different local days in which every hour has a sample, or lies between two such hours that are at most six apart. That a marked day doesn't count, that enough history does give a forecast, and the change to local time are only tested.
- **A surge never makes an overflow later.** Its pace is added to each projected peak, for at most 72 hours from the latest sample, or three if it's planned. Finding a surge, its pace, and which one a mark covers are only tested.
- **One jump of any size can't pull the growth outside the range of the disk's other daily changes.** The proof stops short in these ways:
  - It needs eight days in a row with no gap, mark or planned surge, and leaves out a disk whose planned surges leave too few days to learn from.
  - The daily changes are what's left once the jobs and the weekly cycle are taken out. Learning those is only tested, and if they're wrong the growth can be too.
  - On a purged disk, the growth is then moved to agree with what the purges leave, and no further. Finding what they leave is only tested.
  - For a shorter history or a second jump, only one step is proved: an average of daily changes stays within the range of the others, despite one odd change, or two among five or more.
- **No key changes the samples in memory,** and `watch` writes to files only through the function that saves marks. That this is given marks.json, and not the samples, is only tested.
- **The check changes no file.** If it can read its files, it exits with 0 when it has printed nothing, and otherwise with 3. It makes a line for each listed disk, in order, unless that disk's latest sample is at most 12 hours old and isn't full, and it has a forecast in which all N days fit. It makes a line if there are no disks, too. That it prints those lines, for the days and time that you gave, and that it agrees with the screen, are only tested.

## What's only tested
**The projection itself is only tested,** as are that it covers 90 days and is made again after a mark. That includes every rule about weeks, purges, copies and jobs. The tests compare it with exact made-up disks, with thousands of randomly drawn ones that mix swells, purges, jumps, backups, surges and gaps, and with 200 noisy ones whose real overflow it has to come within a day of.

Finding cleanups, reading and following the file, recording, saving marks, and how the answers are worded and drawn are only tested too. A month of five-minute samples of 200 disks (95 MB) opens, or is checked, in about a second. Indexes, sums and the like that aren't proved safe are checked as the program runs.

## Limits that may hide an overflow
In each of these cases a disk may be said to fit when it won't, or you may hear of it late.

### What it doesn't see
1. **A job or cleanup that's neither daily nor weekly isn't learned,** even on a disk that keeps filling. A disk that a job fills on every second night may be said to fit. One that's emptied every 3, 10 or 14 days may be warned about too soon, or too late.
2. **A falling capacity isn't forecast.** A disk is judged by its latest capacity, even if a neighbour in a shared pool keeps taking from that.
3. **Samples over an hour apart can miss a surge or a peak.**
4. **Samples don't show how much a full disk wanted,** so it may be said to fit with too little extra capacity.
5. **`check` says nothing of a disk that was full only earlier, or has been silent for 29 days.**
6. **An open screen can lag behind `check`,** if a line is dated ahead or corrected in place. Start it again to catch up.

### Changes and short histories
7. **A change is weekly only once it has come on the same weekday three times.** Until then, a weekly backup's overflow may be missed, and a purge or an idle weekend is taken for a jump, which can give a false overflow. It takes four weeks to learn a cycle despite a jump or uneven weeks. Two jumps or copies on one weekday can still hide what that day usually does, and move the growth a little.
8. **Faster filling is taken for a jump at first,** for four or five days, or five working days on a disk that rests at weekends. Its space counts at once, but the disk may be said to fit, unless it has a surge.
9. **A rise or fall that takes two to three days may be either a jump or growth.** A longer one is growth. Jumps on four days of the last week are taken for speeding up, unless they're two rises that were each over within 12 hours.
10. **In a short history, a jump either way may be taken for growth.** It takes eight days to outvote one of 48 hours, and nine to outvote two overnight copies.
11. **A clock change, a moved cleanup, or enlarging a disk that kept filling can make the answers wrong for some days.** An overflow may be false or late, and the part of a swell that never fitted before may pass for a surge.

### Purged disks
12. **A jump in the two days before the latest purge can't always be told from a speed-up.** With a busy week, it may give a false growth until the next purge. A disk that sped up in the three days before a purge, and also had a jump that month, may not get its new growth until the next one, though what piles up until then still has to fit.
13. **A quiet week can hide growth, and a busy one can pass for it, if what the purges leave can't be read.** That takes weeks that fill at different paces, and also under four purges, a mark or long gap, a slow purge, or one that frees no more than the days differ by. Rarely, a fall on such a disk, or on one that has no hour without its swell, does it too.
14. **A jump or an uneven swell blurs the weekly cycle.** Peaks may be a few percent too high or too low, and with both, the growth may be a GiB or two a day out. A fall that takes over a day can hide faster filling in its own week. If cleanups come late too, a peak may very rarely be too high by the whole jump.

### Peaks and jobs
15. **A weekly peak that moves by more than six hours may be missed.**
16. **The overflow of a daily peak that wanders may be up to a day early.** It may be up to a day late if one weekday has gone without that peak at its usual hour three times, by chance. Such a disk is never said to fit.
17. **On a disk that rests on some days, a queued job can be miscounted** if the swell is over within about eight hours, the job takes over four, or there's a weekly purge too. That happened to 2 to 5 in 100 made-up disks of those kinds, and to under 1 in 100 with three weeks of samples or while the job was running.
18. **A jump that's no larger than a job, in that job's usual hours, may be taken for it for some hours.** A job that's running at an unusual hour may be taken for a jump until it ends.
19. **A rise of under a twentieth of a usual day's range, or one that's lost in the noise, isn't taken for a job.** If it wanders, a peak may be out by that much.

### Surges
20. **A surge takes three whole hours to show, and up to six to clear.** Each of the three needs a sample, and so does the hour before. Where a job that builds up may be running, a surge has to outlast that job, or take twice as much.
21. **A runaway that fills the disk within two hours isn't a surge yet.** After you make room, it has to rise for the rest of its three hours.
22. **A surge that's slower than the swell can't begin during it.** Nor can one that's lost in the disk's noise, or that's much like what the disk has done at those hours on a quarter of its days, and on three at least. Two earlier runaways aren't that, unless they took up most of the last week's days, or half of a short history's.
23. **A quiet day or a late swell can end a slow surge,** and any surge ends if cleanups or jobs at unusual times hide it for five hours in a row. What follows is a new one, which has to be marked again.
24. **A surge and its planned mark may outlast their six hours** if the disk flickers or falls during a cleanup that's slow or doesn't keep to its hour, or if a job or a file of about an hour's filling comes just then. The mark would then cover new filling.
25. **A planned mark covers a runaway that joins its surge.** You then hear of it only three hours before the disk fills.
26. **A planned surge hides the weekly habits of its days.** A purge or a punctual backup is still expected if two other weeks show it, so a surge of over 12 days can hide it. If the surge leaves under four whole days, the growth is what an ordinary day gained before it.
27. **Deleting a planned copy bit by bit is a cleanup like any other.** Done three times in four weeks, it counts as shrinking unless it's marked as unusual.

## Other limits
These can give a false warning or an error.

28. **A copy that's still running is a surge,** since the samples can't say whether it will go on. So may be a day or a week that's over twice as busy as usual, even on a disk that would have ended its week where it began.
29. **What hasn't been learned yet may be a surge,** such as a weekly backup in its first three weeks, a job at an hour in which it hasn't run lately, or, in a short history, one that starts early.
30. **A planned mark that's older than the 29 days of samples holds only if its surge has kept its pace,** to within a twentieth, or has been over for a week. Otherwise the filling counts as growth.
31. **A weekly purge has to keep to its weekday.** It may come 12 hours early. If it's over an hour late, it's taken to have been missed until it comes. One that moves to another weekday isn't expected at all.
32. **Telling a busy week from growth, despite a jump or an uneven swell, takes four purges,** with no mark or long gap between them, and a week that's busier on all of its days alike. Even then, the growth was over half a GiB a day out on up to 5 in 2,000 made-up disks.
33. **Growth that can't be told from uneven days is left to stand.** A level, purged disk whose days gain unevenly, or that starts to swell as soon as it's cleaned, may be said to gain in a week seven times the most that a day is out by, leaving aside one jump. That doesn't apply if its purges all left the same, or if they come outside the swell and two of their gains agree.
34. **A job that starts just as the weekly purge comes can't be told from a late purge.** That night's peak may be projected as if the job came first. That happened to 1 or 2 in 100 made-up purged disks.
35. **A samples.csv that's a link out of its folder is refused,** with exit code 1.
