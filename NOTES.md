# Notes

## Open questions about the spec
- **Are the remaining misses of rules 13 and 19 acceptable as limits?** On a disk that rests, a queued job is still miscounted on a few in 100 drawn disks, if the swell is short, the job is long or there's a weekly purge too. A surge and its mark can outlast six hours if the disk flickers or falls during a slow or wandering cleanup. README.md gives both.

## Rules that must always hold
1. **The first peak that won't fit is the one I'm told about,** even if a cleanup would bring the disk down again afterward.
2. **The disk that overflows first is at the top,** and ranking leaves no disk out.
3. **Adding capacity never counts as a fall in usage,** whether it's really added or only tried out, and it never brings an overflow closer.
4. **Too little history gives no forecast at all,** and never an all-clear.
5. **A one-time jump isn't taken for growth, even if it took two days,** though the space that it took still counts.
6. **Nothing that I press changes the recorded samples.**
7. **A disk that ends every week where it began,** and has never run out of room, isn't said to be growing or to be running out.
8. **A disk that will fill before its next weekly purge is never said to fit.**
9. **A disk whose weekly purges each leave the same amount more is said to be growing,** whatever the hour of the purge, and even if its days are uneven.
10. **Two overnight copies in one week aren't taken for growth,** though their space counts.
11. **An overflow is reported only for an hour whose projected peak won't fit,** or in which the disk has kept filling up.
12. **A disk whose weekly peak won't fit is never said to fit because that peak's hour varies.**
13. **A job that runs once a night counts exactly once,** in the overflow, the highest peak and the amount that's needed, even if it's queued, and whether or not the disk rests at weekends.
14. **A disk that its surge would fill, in the hours for which that's projected, is never said to fit,** and a surge never makes an overflow later.
15. **A disk that only does what it usually does has no surge.**
16. **No filling is counted twice,** as both surge and growth.
17. **The check and the screen never disagree about a disk's overflow,** given the same folder and time.
18. **The check changes no file.**
19. **A planned mark covers no later filling,** once the samples show that its own stopped for six hours.
20. **A disk that has filled on each of the last three nights isn't said to fit because its job's hour varies.**

Where they clash, as README.md's limits describe:
- Rule 1 outranks rule 7. A disk that ends every week where it began, but whose peaks keep climbing, is given no growth, and its first peak that won't fit is reported.
- Rule 8 outranks rule 7, when a purge is late or the days swell unevenly.
- Rule 9 outranks rule 7, when the samples can't tell growth from uneven days.
- Rule 5 outranks rule 8, while faster filling still looks like a jump and isn't a surge.
- Rule 15 outranks the three hours that begin a surge. They don't count if they're within the disk's noise, or under one and a half times what it has often risen at those hours: on a quarter of its days and three at least, or both in an earlier week and in every hour of the day before. So two earlier runaways don't make a third one usual, whichever days they came on.
- Rule 17 gives way for an open screen, if a line is dated ahead or corrected in place.
- Rule 14 outranks rule 7, while a surge is going on. The samples can't say that this week will end where it began. So a week that's over twice as busy as the last is a surge, even on a purged disk.

## Other rules
- Samples are read from `samples.csv` in a folder that the administrator names, which `record` or any other collector adds to.
- Too little history is fewer than four whole days, the fewest in which one jump can be outvoted.
- A disk that's exactly full has overflowed. Recorded usage can't pass the capacity, so a disk that fills up every night would otherwise never be warned about.
- A disk that was full at the same hour of each of the last three days, or weeks, is expected to be again in the coming week. For a weekly peak that moves, within six hours is the same hour. A disk that was full within 11 hours of a night's peak, on the last three nights or on that weekday's last three if its job is queued, is expected to be at that peak. A queued job has missed a night six hours after its last usual hour. The disk is judged by its projection again after one day or week that fits, with any extra capacity, or once a quarter of its swell has been freed. That's measured at the projected peak, so what it will have grown by then doesn't count as free.
- A full disk goes first, even with too little history. That it's full is a measurement, so it's shown, though there's still no forecast.
- A cleanup is a fall of over a tenth of a usual day's range, however long it takes. A sharp fall and a slow one beside it are two cleanups. A mark covers all of its cleanup, even if it was made before that was over.
- Neither the growth nor the shape is learned from a cleanup that's marked as unusual, but the space that it freed stays free. A weekly purge is still expected if three others are unmarked.
- A whole day runs from local midnight, has its samples at most six hours apart, going by their hours and not their minutes, and has no unusual cleanup. So a mark can leave a disk with too little history.
- Overflows are looked for 90 days ahead. The order is full disks, overflows by time, disks that fit by how close they come, and disks with no forecast. Ties go by name.
- Red is an overflow within a week. Yellow is a later one, or a peak of 90% or more.
- The forecast is of usual days and weeks, and a day that's busier than usual may overflow sooner.
- A daily peak that doesn't keep to one hour is expected in each hour in which it came in the last seven whole days.
- A nightly job isn't expected on a weekday that it has skipped three times, and is expected smaller on one where it has been three times.
- One or two large nights aren't a habit, and nor is one whose cleanup is marked as unusual.
- A second job adds to the nightly one if it keeps to its hours and lasts longer, or comes every day. Otherwise they're added once they've run at the same time in three weeks.
- A moving job's overflow is given in the first of its hours that won't fit, even if tonight's run is already over.
- Usage above the usual shape, as after a missed cleanup, is taken to stay until a cleanup removes it, or the job that held it ends. A quiet day doesn't lower the forecast.
- A fall counts from the next sample on. If the disk dips half that far for some minutes of most days, it counts once it has lasted an hour or two.
- A jump that comes three times or more in four weeks counts as growth. Falls that come so often count as shrinking, unless the last week grew faster without its two largest. Changes on up to three days in a row are one jump. Two rises in one week, each over within 12 hours, are two jumps, whenever they start.
- A weekly purge lowers the day's lowest hourly peak. A weekday that only swells less, or dips further for some minutes, isn't one.
- A busy week on a purged disk isn't a speed-up until a purge leaves more behind than the others did. Until then, the extra is projected to pile up and be purged.
- On a purged disk, a pace that's kept on any four days since the purge is projected until the next, unless those days were only two copies.
- The last week's growth is that of the last seven daily changes, so it reaches further back past a mark or a gap.
- A fall of about the weekly purge's size, from 12 hours before it's due, is taken for that purge.
- An hour's excess is how far its peak rose from the previous hour's, less the rise that was expected from growth, the daily and weekly cycles, and usual jobs. An expected fall counts as no rise. Only hours that were over by the latest sample count, and one whose rise is hidden by a cleanup or a gap is passed over.
- A surge begins with three hours in a row, each with an excess that's over both the expected rise and a thousandth of the usage. Its pace is the middle one of its last three excesses, and it ends once that's no longer over the thousandth. A disk with no forecast has no surge.
- A surge is also over once five whole hours in a row show no filling, so within six hours of the filling's end, whether the disk is then level, flickers or falls. Those hours show filling if one of them rose at about the surge's pace, or two rose by more than was expected and the second led higher. A file that comes and goes isn't filling.
- A gap shows that the filling stopped if the disk gained under a quarter of the surge's pace across it. If it fell across the gap, and had been rising, that's one cleanup, and the surge stays.
- An hour in which the disk was full, and the hour after it, neither end a surge nor lower its pace, and nor does a gap beside them. The surge keeps any mark, and goes on once there's room, until the samples show that it's over. Such an hour can be one of the three that begin a surge, if what fitted was enough.
- A surge's pace is added to the projection for 72 hours from the latest sample, even if that's old, or for three hours if it's planned. What it has added then stays, through any cleanup. Whatever part of the filling has become growth is no longer part of the surge.
- Filling that's still going on isn't one of the three weeks that make a habit.
- A rise in a job's hours is taken for the job until it has gone on longer than the job rises, or has taken twice as much. A job's hours are passed over once it has freed its space.
- During a surge, an hour of a slow daily cleanup is passed over, unless it shows that the surge has lost over half its pace.
- Filling that's projected to pile up until a weekly purge is no longer part of a surge.
- "Without it" counts what the surge has already added, and any trial capacity. A surge that began six days ago or more is given its date, and no hour.
- A planned mark covers the whole of its surge, however long that goes on, within README.md's limits, and no later one. Neither growth nor a habit is learned from it, even once it's over, though its space counts. It's saved and shared as a cleanup's mark is.
- A planned mark never leaves a disk with too little history. On a weekday that planned surges have hidden, two weeks make a habit.
- The first cleanup that frees about as much more than usual as a planned surge brought, to within a quarter, isn't learned from either.
- A monitor from before there were surges can't read the marks file while that has a planned mark in it.
- Samples count for 29 days. A disk with none for 12 hours is flagged as stale, and is still forecast. With none for 29 days, it's no longer listed.
- A line that can't be read, or is dated over five minutes ahead, is skipped and reported, on the screen or on `check`'s standard error. The report has how many there were, and what's wrong with the last. One that's ahead is read when its time comes. Sizes go up to 10^18 bytes, and a time needs Z or an offset with minutes.
- Of two samples of a disk with the same time, the later line is its latest.
- The files are checked every two seconds. If one can't be read at the start, the program exits with 1. Later, the screen says so and keeps what it had.
- A mark that can't be saved isn't made. A marks file that can't be understood is never overwritten.
- A step of trial capacity is the largest power of two that's at most a 16th of the disk. The percentage in use is always of the real capacity.
- `record` names a disk by the path that it was given, and counts capacity as `df` does for its percentage: what's used plus what ordinary users can still write. If a disk can't be measured, it records the others and exits with 1.
- `check` lists a disk that's full, is stale, has no forecast, or overflows in under `--days` days. That's counted from the start of the present hour, as the countdown is. A file with no samples from the last 29 days gets a line and exit 3 too. It reads the saved marks, and knows nothing of a monitor's trials.
- `check` never cuts a name short. As on the screen, a tab in one becomes spaces, and any other control character a "?".
