# Reviews

## 7 January 2027, at 6f3cbf4

### What I tried
I ran the built program's `check`, `watch` and `record`. It was given 32,000 odd disks, with gaps, marks, clock changes and sizes up to 10^18, and none made it panic. I compared its answers with the known futures of about 13,000 disks that mix growth, swells, idle weekends, jobs, purges and gaps, and added runaways to 5,000. I also tried bad options, odd names and zones, doubled and shuffled lines, broken marks, two monitors at once, and samples that were linked, cut short, replaced or removed. A month of 200 disks was checked in under a second.

### Bugs, worst first
In 1 to 3, the disk /d has a capacity of 1,000 GiB, and a sample every five minutes from Mon 14 Dec 2026 00:00. Samples stop at the capacity. The zone is UTC, and both commands are given `--at 2027-01-13T10:00:00Z`. Lists that come in turn begin on 14 Dec. A job takes all of its space at its start, and frees it at its end.

**1. A disk that has been full every night for a month gets an all-clear.**
- Input: it holds 600 and 601 GiB on days in turn. A job wants 500 GiB for an hour, from 01:00 and 02:00 in turn. So all 31 nights have samples of 1,000 GiB.
- Right: an overflow tonight, on Thu 14 Jan at 01:00 or 02:00, and exit 3. That's the spec's first peak that won't fit, and rule 1. NOTES.md says that a disk which fills up every night is to be warned about, and README.md that one whose peak wanders "is never said to fit".
- Got: `check` prints nothing and exits with 0, even with `--days 90`. The screen says "none, peaks at 99%" and "Every peak in 90 days fits". It was silent at 64 of the 168 hours up to then.
- It says "Thu 01:00, in 15h" if the job keeps to 01:00, or if the disk holds just 600 GiB each day. Of 600 drawn disks that fill nightly, 15 got silence, all with 1 to 5 GiB of noise.

**2. On a disk that's idle at weekends, a queued nightly job is left out, and an overflow is missed.**
- Input: it begins with 390 GiB, and gains 5 GiB a day, evenly. From Monday to Friday it swells by 250 GiB, evenly from 08:00 to 20:00, which is cleaned up at 02:00. Every night a job takes 200 GiB for three hours, from 01:00, 02:00 and 03:00 in turn. It has already reached 990 GiB.
- Right: it fills on Sat 16 Jan at 01:00, so an overflow within a day of that, and exit 3. That's rule 1, and NOTES.md says that such a peak "is expected in each hour in which it came in the last seven whole days".
- Got: `check` prints nothing and exits with 0. The screen says "24 Feb, in 41 days", which is when it would fill with no job at all.
- If it swells at weekends too, it says "Fri 01:00, in 1d 15h". Of about 2,000 drawn disks with idle weekends and a queued job, 125 were said to fit a capacity 45 GiB under the coming week's peak.

**3. On such a disk, a queued job also gives false growth and false overflows.** Both disks below end every week where they began, and never run out. By rules 7, 11 and 13, they have no growth and they fit. Both get that answer if they swell at weekends too.
- Input: it holds 700 GiB. From Monday to Friday it swells by 250 GiB, evenly from 08:00 to 20:00, which is cleaned up at 22:00. Every night a job takes 100 GiB for three hours, from 04:00, 01:00 and 01:00 in turn. It never passes 950 GiB.
- Got: "+42.9 GiB" a day and `/d: Thu 19:00, in 1d 9h`, with exit 3.
- Input: it holds 650 GiB, with the same swell, but of 120 GiB. Every day a job takes 200 GiB for two hours, from 15:00, 12:00, 14:00 and 12:00 in turn. It never passes 940 GiB.
- Got: `/d: Tue 12:00, in 6d 2h`, with exit 3, "in a peak that needs 109 GiB more". That's more than the disk, its whole swell and one job come to.

**4. The check and an open screen disagree about a sample that's dated ahead.** It lasts at most five minutes for each such sample.
- Input: `watch` is open, without `--at`, on a disk that has held 400 of 1,000 GiB for ten days. Add a sample of 1,000 GiB that's dated 5 minutes and 10 seconds ahead. Run `check` 20 seconds later.
- Right: the same answer from both, by rule 17.
- Got: `check` prints `/c: FULL NOW`. The screen says "none, peaks at 40%", and that the line is dated in the future.

### For the owner to decide
These may be deliberate, but in each the check exits with 0 and prints nothing.
- **A planned mark covers a runaway that joins it.** I marked a copy of 5 GiB an hour at 10:00, and 60 GiB an hour more began at 12:00. The check was silent up to 19:00, and warned at 20:00. The disk filled soon after 22:00. README.md's limits for planned marks don't mention this.
- **A falling capacity isn't forecast.** `record` counts it as what's used plus what's free, so it falls when a neighbour fills a shared pool. A disk with 400 GiB used, whose capacity had fallen by 24 GiB a day to 410, had ten hours left.
- **Samples two hours apart never show a surge,** though they do give a forecast. A disk that had gained 60 GiB an hour for ten hours was 100 minutes from full.
- **A disk that was full once is never mentioned.** One was full from 01:00 to 03:00, and checked at 10:00. That matters if cron checks only once a day.
- **Limits in README.md that now mean no mail,** each on a disk that filled within three days: a weekly backup with 15 days of history, a weekly backup that moves by ten hours, and a level disk that had gained 18 GiB a day for three days.
- **A stale disk stops being reported after 29 days,** even if it was last seen at 99%.
- **A bad last line with no newline isn't reported as skipped,** however old the file is.

One more fails loudly: a samples.csv that's a link out of its folder is refused, with exit 1. README.md doesn't say so.
