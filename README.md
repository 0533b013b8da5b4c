# diskcast

A full-screen storage monitor. It separates each disk's steady growth from its daily and weekly fill-and-clean cycles, and ranks the disks by the first peak that won't fit. It warns of a surge, such as a runaway log, within hours. Cron can get the same answers, and mail them to you.

```
Disk space forecast                               as of Thu 7 Jan 2027 08:42 UTC
Disk                          Used   Capacity Growth/day  First overflow
/var/spool            445 GiB  43%   1.00 TiB  +1.01 GiB ! Fri 07:00, in 23h
/var/log              141 GiB  70%    200 GiB  +3.04 GiB  Mon 02:00, in 3d 18h
/backup              2.84 TiB  70%   4.00 TiB  +55.1 GiB  17 Jan, in 9 days
/srv/builds           622 GiB  60%   1.00 TiB  +12.2 GiB  21 Jan, in 13 days
/home                1.52 TiB  76%   2.00 TiB  +9.01 GiB  22 Feb, in 46 days
/scratch             67.4 GiB  13%    500 GiB   +120 MiB  none, peaks at 53%
/mnt/archive          300 GiB  29%   1.00 TiB             no forecast
╭ /var/spool ──────────────────────────────────────────────────────────────────╮
│Runs out on Fri 8 Jan 07:00, in a peak that needs 581 GiB more.               │
│Steady growth +1.01 GiB a day, daily swell 63.0 GiB, from 27 days.            │
│Surge: +25.1 GiB an hour since Thu 03:00. Without it: none, peaks at 58%.     │
│2.26 TiB                                   ┊           ⣀⡤⠖⠋⠉⠉⠙⠒⠋⠉⠉⠙⠒⠋⠉⠉⠙⠒⠋⠉⠉⠙⠒│
│                                           ┊       ⢀⣠⠴⠋⠁                      │
│1.22 TiB                                   ┊    ⣀⡴⠋⠉                          │
│1.00 TiB ⠉⠉⠉⠉⠉⠉⠉⠉⠉⠉⠉⠉⠉⠉⠉⠉⠉⠉⠉⠉⠉⠉⠉⠉⠉⠉⠉⠉⠉⠉⠉⠉⠉⠉⠉⣉⡽⠛⠋⠉⠉⠉⠉⠉⠉⠉⠉⠉⠉⠉⠉⠉⠉⠉⠉⠉⠉⠉⠉⠉⠉⠉⠉⠉⠉⠉⠉⠉⠉│
│ 183 GiB ⠤⠤⠤⠤⠤⠤⠤⠤⠤⠤⠤⠤⠤⠤⠤⠤⠤⠤⠤⠤⠤⠴⠒⠦⠤⠤⠖⠒⠦⠤⠤⠤⠤⠴⠚⠃⠂⠂⠂⠂⠂⠂⠂⠂⠂⠂⠂⠂⠂⠂⠂⠂⠂⠂⠂⠂⠂⠂⠂⠂⠂⠂⠂⠂⠂⠂⠂⠂⠂│
│            ▿    ▿    ▿    ▿    ▿    ▿    ▿┊    ▲ overflow                    │
│            Fri  Sat  Sun  Mon  Tue Wed  Thu  Fri  Sat  Sun  Mon  Tue  Wed    │
│▿ Cleanup by Thu 7 Jan 02:00, -50.8 GiB.                                      │
│                              ⠒⠒ recorded  ⠒⠒ capacity  ⠒⠒ projected  ⠒⠒ trend│
╰──────────────────────────────────────────────────────────────────────────────╯
↑↓ disk  ←→ cleanup  u unusual  p planned  +- try capacity  0 end trial  q quit
```

## Running it
Build it with `stet build`, which writes tmp/main. Then:

    tmp/main demo                    # try it on made-up disks
    tmp/main record disks / /var     # add a sample of each disk to disks/samples.csv
    tmp/main watch disks             # follow that file, and show the forecasts
    tmp/main watch disks --at 2027-01-06T14:30:00Z   # show them as they stood then
    tmp/main check disks             # print the disks that need you

Run `record` from cron, every five minutes or so. Forecasts appear after four whole days. Any other collector can add to the file too, with sizes in bytes and lines in any order:

    disk,used,capacity,time
    /var,137438953472,214748364800,2027-01-06T14:30:00Z

| Key | What it does |
|-|-|
| ↑ ↓ | Selects a disk |
| ← → | Selects one of its cleanups (▿). The chart moves back for older ones |
| u | Marks that cleanup as unusual (×), or takes the mark off. Marks are saved in marks.json, beside the samples |
| p | Marks the disk's surge (!) as planned (~), or takes the mark off. That's saved in marks.json too |
| + - | Tries more or less extra capacity, and ranks the disks again. Trials aren't saved |
| 0 | Ends the selected disk's trial |
| q | Quits |

In the demo, /srv/builds was purged by hand on three afternoons, which hides how fast it grows. Mark one of those, and it moves up the list. /var/spool has a surge. Press `p` on it, and it fits.

### Checking from cron
`check FOLDER [--days N] [--at TIME]` reads the samples and marks once, needs no terminal and changes no file. With the program copied to /usr/local/bin/diskcast, this crontab records every five minutes and checks every hour:

    MAILTO=you@example.com
    */5 * * * * /usr/local/bin/diskcast record /var/lib/diskcast / /var
    2 * * * *   /usr/local/bin/diskcast check /var/lib/diskcast

It prints a line for each disk that's full, is stale, or overflows in under N days, in the screen's order and words. N is from 1 to 90. It's 7 by default, which gives the overflows in red. Silence means that the disks have room, so a disk with no forecast gets a line too, and so does a file with no samples from the last 29 days.

    /logs: ! Wed 15:00, in 5h
    /db: Sat 18:00, in 3d 8h
    (stale) /calm: none, peaks at 52%
    /new: no forecast

| Exit code | What it means |
|-|-|
| 0 | The disks have room for those days, and nothing was printed |
| 1 | The samples or the marks couldn't be read |
| 2 | An option was wrong |
| 3 | It printed a line |

Skipped lines are reported on standard error, which cron mails too, but they don't change the exit code. The check remembers nothing, so it repeats a line each time for as long as that's true. Times are in the local zone, so set TZ in the crontab if yours isn't the machine's.

## How it forecasts
- **Jobs that don't keep to their hour** are taken out first, and put back once. A job is a rise that's freed again within about ten hours, as a queued backup is. They're looked for as if the disk had swelled on its days of rest too, be those weekends or holidays. A nightly one has its median size of the last seven nights. A larger peak is weekly once it has come in three weeks, within six hours of one another, and has the size that three of them reached. It takes the place of that night's job, and each is expected in the hours in which it has come.
- **The weekly cycle** is how each weekday differs from an ordinary day, as with a purge on Mondays or an idle weekend. It's taken out before the rest is fitted, and put back in the projection, so what piles up before the next purge has to fit.
- **Growth** is the average change from day to day at the disk's quietest hours, over four weeks. The two largest jumps each way count as ordinary days, as do two copies of up to 12 hours that each run on into a second day. If the last week grew faster, that rate is used. So a disk whose weeks are alike grows by a seventh of what it gains in one, and a busy week isn't growth if the purge takes it all.
- **What a weekly purge leaves** is compared from one purge to the next. If a jump or an uneven swell hides that, it's worked out from the days in between: each week is given its own pace, and the weeks vote on each weekday. Those days are cut at an hour when the disk is usually at its lowest, and only at such an hour is one week's gain set aside as a jump.
- **The daily shape** is the median of the last seven whole days, hour by hour on the local clock, leaving out two such copies. If the swell has been rising from week to week, it goes on rising.
- **The starting level** is today's, so a jump that wasn't growth still takes up its space.
- **A surge** begins with three hours in a row that each rose by over twice what was expected, and by over a thousandth of the usage more. What's expected comes from the seven whole days before, the weekly cycle and the jobs. An hour that a cleanup, a gap or a full disk hides is passed over. The pace is the middle one of the last three hours' excesses, less what has since become growth, and the surge ends once that's no longer over the thousandth, or once five whole hours show no filling, however the disk flickers or falls. The pace is added for 72 hours from the latest sample, and then stays.
- **A planned surge** is added for only three hours. Nothing is learned from its days, even once it's over, nor from the cleanup that deletes about as much as it brought.

### Limits of surges
The samples can't say whether filling will go on.
- **A copy that's still running is a surge,** and so may be a day that's over twice as busy as usual, or such a week. So a disk that would have ended its week where it began may be warned about meanwhile.
- **A surge takes three whole hours to show, with a sample in each, and up to six to clear.** The hour before them needs a sample too. Where a job that builds up may be running, it has to outlast that job, or take twice as much.
- **A runaway that fills the disk within two hours isn't a surge yet.** After you make room, it has to rise for the rest of its three hours.
- **One that's slower than the daily swell can't begin during it.** Nor can one that's lost in the disk's noise, or that's much like what the disk has done at those hours on a quarter of its days, and on three at least. Two earlier runaways aren't that, unless they took up most of the last week's days, or half of a short history's.
- **A quiet day or a late swell can end a slow surge,** and any surge ends if cleanups or jobs at unusual times hide it for five hours in a row. What follows is a new one, which has to be marked again.
- **A surge may take some hours longer to clear** if the disk flickers or falls during a slow cleanup, or one that doesn't keep to its hour, or if a job or a file of about an hour's filling comes just then.
- **What hasn't been learned yet may be a surge,** such as a weekly backup in its first three weeks, a job at an hour in which it hasn't run lately, or, in a short history, one that starts early.
- **A planned mark covers a runaway that joins its surge.** You then hear of it only three hours before the disk fills.
- **A planned surge hides the weekly habits of its days.** A purge or a punctual backup is still expected if two other weeks show it, so one that lasts over 12 days can hide it. If it leaves under four whole days, the growth is what an ordinary day gained before it.
- **A mark that's older than the 29 days of samples holds only if its surge has kept its pace,** to within a twentieth, or has been over for a week. Otherwise the filling counts as growth.
- **Deleting a planned copy bit by bit is a cleanup like any other.** Done three times in four weeks, it counts as shrinking unless it's marked as unusual.

### Other limits
- **A change is weekly once it has come on the same weekday three times.** That's the rule for a short history: until then, a purge or an idle weekend is taken for a one-time jump, so the disk is said to grow as it does in between. With two weeks' history, a purged disk may so be given a false overflow, and that of a weekly backup may be missed. Three weeks are enough to learn a cycle, and four to learn it despite a jump or uneven weeks. Two jumps or copies on the same weekday can still hide what that day usually does, such as rest, and so move the growth a little.
- **A job or cleanup that's neither daily nor weekly isn't learned, and can hide an overflow,** even on a disk that keeps filling. A disk that a job fills on every second night may be said to fit. One that's purged every 3, 10 or 14 days may be warned about too soon, or too late.
- **A falling capacity isn't forecast.** A disk is judged by its latest capacity, even if a neighbour in a shared pool keeps taking from that.
- **Samples over an hour apart can miss a surge or a peak,** and the disk may then be said to fit.
- **A clock change, a moved cleanup, or enlarging a disk that kept filling can make the answers wrong for some days.** An overflow may be false or late, and the part of a swell that never fitted before may pass for a surge.
- **A rise or fall that's over within 48 hours is one jump.** One that takes more than three days is growth, and one in between may be either. Jumps on four days of the last week are taken for speeding up, unless they're two rises that were each over within 12 hours.
- **In a short history, a jump may be taken for growth.** It takes eight days of samples to outvote one of 48 hours, and nine to outvote two overnight copies.
- **Faster filling is taken for a jump at first,** for four or five days, or five working days on a disk that rests at weekends. The space that it has taken counts at once, but until then the disk may be said to fit, unless it's fast enough to be a surge.
- **A jump in the two days before the latest purge can't always be told from a speed-up.** With a busy week, it may give a false growth until the next purge. The other way round, a disk that sped up in the three days before a purge, and also had a jump that month, may not be given its new growth until the next one, though what piles up until then still has to fit.
- **Telling a busy week from growth despite a jump or an uneven swell takes four purges,** with no mark or long gap between them, and a week that's busier on all of its days alike. Of about 2,000 drawn months of busy weeks, leaving out a jump just before the latest purge, the growth was still over half a GiB a day out in 2 with a jump, 2 with an uneven swell, and 5 with both.
- **Growth that can't be told from uneven days is left to stand.** If the days between purges are uneven even at their lowest hour, a week may have gained seven times the most that a day is out by, leaving aside one jump. So a level disk whose days gain unevenly, or that starts to swell as soon as it's cleaned, may be given a false growth, and be warned about. That doesn't apply if its purges all left the same, or if they come outside the swell and two of their gains agree.
- **Without a reading of what the purges leave, a quiet week can hide growth,** just as a busy one can pass for it. That takes weeks that fill at different paces, and also under four purges, a mark or long gap, a slow purge, or one that frees no more than the days differ by. Rarely, a fall on such a disk, or on one that has no hour without its swell, does it too.
- **A jump or an uneven swell blurs the weekly cycle a little.** Peaks may then be projected a few percent too high or too low, so a disk with less than that to spare may be warned about, and with both, the growth may be a GiB or two a day out. A fall that takes more than a day can hide faster filling in its own week. If cleanups come late too, a peak may be too high by the whole jump, as it was on 2 of 1,200 drawn disks.
- **The overflow of a peak that wanders may be up to a day early,** since the samples can't say at which hour it will come. It may be up to a day late if a weekday has gone without it at its usual hour three times, by chance, which looks like a weekly habit. Such a disk is never said to fit.
- **A weekly peak that moves by more than six hours may be missed.**
- **A job that's still running at an unusual hour may be taken for a jump until it ends.** The other way round, a jump that's no larger than a job, in that job's usual hours, may be taken for it for some hours.
- **On a disk that rests on some days, a queued job can still be miscounted** if the swell is over within about eight hours, the job takes over four, or there's a weekly purge too. That happened to about 2 in 100 drawn disks with such a swell, 5 with jobs of two to eight hours, and 3 with a purge. With three weeks of samples, or while the job is running, it was under 1 in 100.
- **A job that starts just as the weekly purge comes can't be told from a late purge.** That night's peak may then be projected as if the job came before the purge. That happened to about 1 in 100 drawn purged disks, or 2 with jobs of up to three hours.
- **A rise of under a twentieth of a usual day's range, or one that's lost in the noise, isn't taken for a job.** If it wanders, a peak may be out by that much.
- **Samples stop at the capacity.** They don't show how much a disk that fills up wanted, so it may be said to fit with too little extra.
- **A weekly purge has to keep to its weekday.** It may come 12 hours early. If it's over an hour late, it's taken to have been missed until it comes, and the disk may be warned about meanwhile. One that moves to another weekday isn't expected at all, which can give a false overflow too.

### Limits of the check and the files
- **`check` says nothing of a disk that was full only earlier, or has been silent for 29 days.**
- **An open screen can lag behind `check`,** if a line is dated ahead or corrected in place. Start it again to catch up.
- **Samples that are a link out of their folder are refused,** with exit code 1.

## What's proved
The proofs take the projection, which is each hour's expected peak, as given. That it's right, that it covers the next 90 days, and that it's made again after a mark, are only tested. So "fits" below means that the projected peaks fit, and not that the real ones will. How the answers are worded and drawn is only tested too.

- **What a disk is judged by.** A sample of the last 29 days that has been read goes into its own disk's history, and no other. Each hour's peak is the highest of that hour's samples. A disk is judged by its newest sample's usage and capacity, whatever order the samples came in, plus any capacity that's being tried. Reading the file, which old hours are forgotten, and that a disk starts with no trial capacity, are only tested.
- **The first overflow.** A disk's overflow is no later than the first projected hour that leaves no room, whatever comes after it. A disk fits only if it has a forecast and all of that fits.
- **No overflow without a reason.** An overflow is given only for an hour whose projected peak leaves no room, or for an hour of the coming week in which the disk keeps filling up. That means that it held its capacity or more at that hour on each of the last three days or weeks, give or take six hours for a weekly peak, or 11 hours if it was full then, and that the projected peak is less than a quarter of that day's, night's or week's swell short. That a disk which keeps filling up does get a warning is only tested. So are the swells, the hours of a weekly peak, which hours were full, and how the past hours are laid out.
- **Surges.** A surge's pace is added to each projected peak, from the latest sample to the end of that hour, for at most 72 hours, or three if it's planned. A disk doesn't fit unless all of those peaks do, and a surge never makes its overflow later. Finding a surge, its pace, and which one a mark covers, are only tested.
- **The list.** Every disk that has been read is listed once, with its own history, and none is below one that runs out later or isn't expected to. That holds after every mark, trial and reading of the file. A disk is dropped for its age only when it has had no sample for 29 days.
- **Capacity.** The capacity that a sample reports makes no difference to the usage that a forecast is made from. The forecast is also told in which hours the disk was full, and what it makes of that is only tested. Trying more changes neither the history nor the projection, never brings an overflow closer, and leaves the other disks' trials alone. A disk that stays listed keeps its trial through new marks and samples.
- **Too little history.** There's no forecast, and so no all-clear, without four different local days in which every hour has a sample or lies between two such hours that are at most six apart. That a marked day doesn't count, that enough history does give a forecast, and the change to local time are only tested.
- **Jumps.** One jump of any size that's over within 48 hours can't pull the growth outside the range of the disk's other daily changes. The proof stops short in these ways:
  - It needs eight days in a row with no gap, mark or planned surge, and leaves out a disk whose planned surges leave too few days to learn from.
  - Those daily changes are what's left once the jobs and the weekly cycle are taken out. If either is learned wrongly, the growth can be wrong with no jump at all. Learning them, finding planned surges, and laying the peaks out by the local clock are only tested.
  - On a disk with a weekly purge, the growth is then moved to agree with what the purges leave, and no further. Finding the purges and what they leave is only tested.
  - For a shorter history or a second jump, only one step of fitting the growth is proved: an average of daily changes stays within the range of the others, despite one odd change, or two among five or more.
- **The samples.** Marks, trials and the selection never change the samples in memory. `watch` writes to files only through the function that saves marks. That this is given marks.json, and not the samples, is only tested.
- **The check.** It changes no file. If it can read its files, it exits with 0 when it has printed nothing, and otherwise with 3. It makes a line for each listed disk, in the list's order, except those with room: their latest sample is at most 12 hours old and isn't full, and they have a forecast in which every hour of the N days fits. It makes a line if there are no disks, too. That it prints those lines, for the days and time that you gave, and that it agrees with the screen, are only tested.

## What's only tested
The projection, and so the rules about weeks: that a disk which ends each week where it began isn't said to be growing or running out, that one which won't reach its purge isn't said to fit, that one whose purges each leave more is said to be growing, that two copies aren't growth, that a nightly job counts once, and that a weekly peak is expected in full whatever its hour. The limits above say where those can fail.

It's compared with exact made-up disks, and with 200 noisy ones whose real overflow it has to come within a day of. Weekly cycles are tested on drawn weeks of writes and purges, with and without a jump, looked at on any minute of the week: the growth has to be the week's, an overflow has to be reported in time, and a disk that ends each week where it began has to fit. Busy weeks are tested with a jump, an uneven swell and both, on a fixed set of drawn months that leaves out a jump just before the latest purge: the growth has to be within half a GiB a day of none, and the disk has to fit with 5% to spare. Growing disks are drawn with uneven days and a purge at any minute of the week, and two copies are drawn at any times, on disks that are level, growing, uneven or purged.

Backups are drawn with starts up to four hours apart, or six for a weekly one, and lengths of up to three hours, on disks that grow and swell. Each of the next 14 nights has to peak within a point of what the disk holds with that night's backup, and a weekly one's overflow has to be in its own hours. Nightly ones are also drawn at any time of day, on disks that rest at weekends, on Sundays or on a holiday. Disks that keep filling are drawn with jobs that start up to ten hours apart.

That a disk which only does what it usually does has no surge is tested on drawn disks with noise, uneven or late swells, frequent purges and queued backups. That no filling counts twice is tested on drawn paces and ages, up to eight days: each of the next 72 peaks has to be near what the disk will hold. A runaway is tested after two earlier ones, on every pair of days in four weeks. That a surge is over within six hours, and its mark with it, is tested on drawn copies after which the disk is level, flickers or falls. So is that one which goes on keeps its mark through cleanups and gaps, and its pace too while the disk is full. Planned surges are tested with lengths of up to 37 days, on growing, uneven, purged and backed-up disks.

The check's lines are compared with the screen's rows, on drawn disks that are full, stale, new, surging or planned.

Finding cleanups, reading and following the file, recording, saving marks and the screen are tested too. A month of five-minute samples of 200 disks (95 MB) opens, or is checked, in about a second.

Indexes, sums and the like that aren't proved safe are checked as the program runs.
