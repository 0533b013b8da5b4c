# Notes

## Rules that must always hold
1. **The first peak that won't fit is the one I'm told about,** even if a cleanup would bring the disk down again afterward.
2. **The disk that overflows first is at the top,** and ranking leaves no disk out.
3. **Adding capacity never counts as a fall in usage,** whether it's really added or only tried out, and it never brings an overflow closer.
4. **Too little history gives no forecast at all,** and never an all-clear.
5. **A one-time jump isn't taken for growth, even if it took two days,** though the space that it took still counts.
6. **Nothing that I press changes the recorded samples.**
7. **A disk that ends every week where it began,** and has never run out of room, isn't said to be growing or to be running out.
8. **A disk that will fill before its next weekly purge is never said to fit.**
9. **A disk whose weekly purges each leave the same amount more is said to be growing,** whatever the hour of the purge, and even if its days are uneven.
10. **Two overnight copies in one week aren't taken for growth,** though their space counts.
11. **An overflow is reported only for an hour whose projected peak won't fit,** or in which the disk has kept filling up.
12. **A disk whose weekly peak won't fit is never said to fit because that peak's hour varies.**
13. **A job that runs once a night counts exactly once,** in the overflow, the highest peak and the amount that's needed, even if it's queued, and whether or not the disk rests at weekends.
14. **A disk that its surge would fill, in the hours for which that's projected, is never said to fit,** and a surge never makes an overflow later.
15. **A disk that only does what it usually does has no surge.**
16. **No filling is counted twice,** as both surge and growth.
17. **The check and the screen never disagree about a disk's overflow,** given the same folder and time.
18. **The check changes no file.**
19. **A planned mark covers no later filling,** once the samples show that its own stopped for six hours.
20. **A disk that has filled on each of the last three nights isn't said to fit because its job's hour varies.**

Where they clash, as README.md's limits describe:
- Rule 1 outranks rule 7. A disk that ends every week where it began, but whose peaks keep climbing, is given no growth, and its first peak that won't fit is reported.
- Rule 8 outranks rule 7, when a purge is late or the days swell unevenly.
- Rule 9 outranks rule 7, when the samples can't tell growth from uneven days.
- Rule 5 outranks rule 8, while faster filling still looks like a jump and isn't a surge.
- Rule 15 outranks the three hours that begin a surge. They don't count if they're within the disk's noise, or under one and a half times what it has often risen at those hours: on a quarter of its days and three at least, or both in an earlier week and in every hour of the day before. So two earlier runaways don't make a third one usual, whichever days they came on.
- Rule 17 gives way for an open screen, if a line is dated ahead or corrected in place.
- Rule 14 outranks rule 7, while a surge is going on. The samples can't say that this week will end where it began. So a week that's over twice as busy as the last is a surge, even on a purged disk.
- Rules 13 and 19 have a few misses, which the owner has accepted as limits.

## Other rules
These are the ones that neither SPEC.md nor README.md gives.

### The list
- The order is full disks, overflows by time, disks that fit by how close they come, and disks with no forecast. Ties go by name. A full disk goes first even if it has no forecast.
- A step of trial capacity is the largest power of two that's at most a 16th of the disk. The percentage in use is always of the real capacity.
- "Without it" counts what the surge has already added, and any trial capacity. A surge that began six days ago or more is given its date, and no hour.

### Growth and level
- A whole day has no cleanup that's marked as unusual, and the gaps between its samples go by their hours and not their minutes. So such a mark can leave a disk with too little history.
- A cleanup is a fall of over a tenth of a usual day's range, however long it takes. A sharp fall and a slow one beside it are two cleanups. A mark covers all of its cleanup, even if it was made before that was over.
- Changes on up to three days in a row are one jump. A jump that comes three times or more in four weeks is growth. Falls that come so often are shrinking, unless the last week grew faster without its two largest. The last week is the last seven daily changes, so it reaches further back past a mark or a gap.
- Usage above the usual shape, as after a missed cleanup, is taken to stay until a cleanup removes it, or the job that held it ends. A quiet day doesn't lower the forecast. A fall counts from the next sample on, or once it has lasted an hour or two if the disk dips half that far for some minutes of most days.
- A weekly purge lowers the day's lowest hourly peak, so a weekday that only swells less, or dips further for some minutes, isn't one. An early fall is taken for it if it's of about its size. It's still expected after a mark if three others are unmarked.
- A busy week on a purged disk isn't a speed-up until a purge leaves more behind than the others did. Until then, the extra is projected to pile up and be purged. So is a pace that's kept on any four days since the purge, unless those were only two copies.

### Peaks and jobs
- A daily peak that doesn't keep to one hour is expected in each hour in which it came in the last seven whole days. A moving job's overflow is given in the first of its hours that won't fit, even if tonight's run is already over.
- Jobs are looked for as if the disk had swelled on its days of rest too, be those weekends or holidays. A nightly job isn't expected on a weekday that it has skipped three times, and is expected smaller on one where it has been three times. A large night whose cleanup is marked as unusual doesn't count toward a habit.
- A second job adds to the nightly one if it keeps to its hours and lasts longer, or comes every day. Otherwise they're added once they've run at the same time in three weeks.
- A disk that was full within 11 hours of a night's peak, on the last three nights or on that weekday's last three if its job is queued, is expected to be full at that peak. A queued job has missed a night six hours after its last usual hour.
- A disk that keeps filling up is judged by its projection again after one day or week that fits, with any extra capacity, or once a quarter of its swell has been freed. That's measured at the projected peak, so what it will have grown by then doesn't count as free.

### Surges
- An hour's excess is how far its peak rose from the previous hour's, less the rise that was expected from growth, the daily and weekly cycles, and usual jobs, going by the seven whole days before. An expected fall counts as no rise. Only hours that were over by the latest sample count, and one whose rise is hidden by a cleanup, a gap or a job that has since ended is passed over.
- Each of the three hours that begin a surge has an excess that's over both the expected rise and a thousandth of the usage. An hour in which the disk filled can be one of them, if what fitted was enough. A disk with no forecast has no surge, and filling that's still going on isn't one of the three weeks that make a habit.
- A surge's pace is the middle one of its last three excesses, less what has become growth or is projected to pile up until a weekly purge. An hour of a slow daily cleanup is passed over, unless it shows that the surge has lost over half its pace. A sudden rise in a job's hours is taken for the job, for as long as that rises.
- A surge ends once its pace is no longer over a thousandth of the usage, or once five whole hours in a row show no filling.
  - They show filling if one of them rose at about its pace, or two rose by more than was expected and the second led higher. A file that comes and goes isn't filling.
  - A gap shows no filling if the disk gained under a quarter of the pace across it. If it fell across the gap, and had been rising, that's one cleanup, and the surge stays.
  - An hour in which the disk was full, the hour after it, and a gap beside them, neither end a surge nor lower its pace. It keeps any mark, and goes on once there's room.
- A planned mark covers the whole of its surge, and never leaves a disk with too little history. Nothing is learned from the first cleanup that frees about as much more than usual as the surge brought, to within a quarter.

### The files and the commands
- A line that can't be read, or is dated over five minutes ahead, is skipped. The screen and `check` say how many there were, and what's wrong with the last. One that's ahead is read when its time comes. Sizes go up to 10^18 bytes. Of two samples of a disk with the same time, the later line is its latest.
- `watch` checks the files every two seconds. If one can't be read at the start, it exits with 1. Later, the screen says so and keeps what it had.
- A mark that can't be saved isn't made, and a marks file that can't be understood is never overwritten. A monitor from before there were surges can't read that file while it has a planned mark.
- `record` names a disk by the path that it was given, and counts capacity as `df` does for its percentage: what's used plus what ordinary users can still write. If a disk can't be measured, it records the others and exits with 1.
- `check` counts its days from the start of the present hour, as the countdown does, and knows nothing of a monitor's trials. It never cuts a name short. As on the screen, a tab in one becomes spaces, and any other control character a "?".
