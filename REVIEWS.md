# Reviews

## 7 January 2027, at 6f3cbf4

### What I tried
I ran the built program's `check`, `watch` and `record`. It was given 32,000 odd disks, with gaps, marks, clock changes and sizes up to 10^18, and none made it panic. I compared its answers with the known futures of about 13,000 disks that mix growth, swells, idle weekends, jobs, purges and gaps, and added runaways to 5,000. I also tried bad options, odd names and zones, doubled and shuffled lines, broken marks, two monitors at once, and samples that were linked, cut short, replaced or removed. A month of 200 disks was checked in under a second.

### Bugs, worst first
In 1 to 3, the disk /d has a capacity of 1,000 GiB, and a sample every five minutes from Mon 14 Dec 2026 00:00. Samples stop at the capacity. The zone is UTC, and both commands are given `--at 2027-01-13T10:00:00Z`. Lists that come in turn begin on 14 Dec. A job takes all of its space at its start, and frees it at its end.

**1. A disk that has been full every night for a month gets an all-clear.**
- Input: it holds 600 and 601 GiB on days in turn. A job wants 500 GiB for an hour, from 01:00 and 02:00 in turn. So all 31 nights have samples of 1,000 GiB.
- Right: an overflow tonight, on Thu 14 Jan at 01:00 or 02:00, and exit 3. That's the spec's first peak that won't fit, and rule 1. NOTES.md says that a disk which fills up every night is to be warned about, and README.md that one whose peak wanders "is never said to fit".
- Got: `check` prints nothing and exits with 0, even with `--days 90`. The screen says "none, peaks at 99%" and "Every peak in 90 days fits". It was silent at 64 of the 168 hours up to then.
- It says "Thu 01:00, in 15h" if the job keeps to 01:00, or if the disk holds just 600 GiB each day. Of 600 drawn disks that fill nightly, 15 got silence, all with 1 to 5 GiB of noise.

**2. On a disk that's idle at weekends, a queued nightly job is left out, and an overflow is missed.**
- Input: it begins with 390 GiB, and gains 5 GiB a day, evenly. From Monday to Friday it swells by 250 GiB, evenly from 08:00 to 20:00, which is cleaned up at 02:00. Every night a job takes 200 GiB for three hours, from 01:00, 02:00 and 03:00 in turn. It has already reached 990 GiB.
- Right: it fills on Sat 16 Jan at 01:00, so an overflow within a day of that, and exit 3. That's rule 1, and NOTES.md says that such a peak "is expected in each hour in which it came in the last seven whole days".
- Got: `check` prints nothing and exits with 0. The screen says "24 Feb, in 41 days", which is when it would fill with no job at all.
- If it swells at weekends too, it says "Fri 01:00, in 1d 15h". Of about 2,000 drawn disks with idle weekends and a queued job, 125 were said to fit a capacity 45 GiB under the coming week's peak.

**3. On such a disk, a queued job also gives false growth and false overflows.** Both disks below end every week where they began, and never run out. By rules 7, 11 and 13, they have no growth and they fit. Both get that answer if they swell at weekends too.
- Input: it holds 700 GiB. From Monday to Friday it swells by 250 GiB, evenly from 08:00 to 20:00, which is cleaned up at 22:00. Every night a job takes 100 GiB for three hours, from 04:00, 01:00 and 01:00 in turn. It never passes 950 GiB.
- Got: "+42.9 GiB" a day and `/d: Thu 19:00, in 1d 9h`, with exit 3.
- Input: it holds 650 GiB, with the same swell, but of 120 GiB. Every day a job takes 200 GiB for two hours, from 15:00, 12:00, 14:00 and 12:00 in turn. It never passes 940 GiB.
- Got: `/d: Tue 12:00, in 6d 2h`, with exit 3, "in a peak that needs 109 GiB more". That's more than the disk, its whole swell and one job come to.

**4. The check and an open screen disagree about a sample that's dated ahead.** It lasts at most five minutes for each such sample.
- Input: `watch` is open, without `--at`, on a disk that has held 400 of 1,000 GiB for ten days. Add a sample of 1,000 GiB that's dated 5 minutes and 10 seconds ahead. Run `check` 20 seconds later.
- Right: the same answer from both, by rule 17.
- Got: `check` prints `/c: FULL NOW`. The screen says "none, peaks at 40%", and that the line is dated in the future.

### For the owner to decide
These may be deliberate, but in each the check exits with 0 and prints nothing.
- **A planned mark covers a runaway that joins it.** I marked a copy of 5 GiB an hour at 10:00, and 60 GiB an hour more began at 12:00. The check was silent up to 19:00, and warned at 20:00. The disk filled soon after 22:00. README.md's limits for planned marks don't mention this.
- **A falling capacity isn't forecast.** `record` counts it as what's used plus what's free, so it falls when a neighbour fills a shared pool. A disk with 400 GiB used, whose capacity had fallen by 24 GiB a day to 410, had ten hours left.
- **Samples two hours apart never show a surge,** though they do give a forecast. A disk that had gained 60 GiB an hour for ten hours was 100 minutes from full.
- **A disk that was full once is never mentioned.** One was full from 01:00 to 03:00, and checked at 10:00. That matters if cron checks only once a day.
- **Limits in README.md that now mean no mail,** each on a disk that filled within three days: a weekly backup with 15 days of history, a weekly backup that moves by ten hours, and a level disk that had gained 18 GiB a day for three days.
- **A stale disk stops being reported after 29 days,** even if it was last seen at 99%.
- **A bad last line with no newline isn't reported as skipped,** however old the file is.

One more fails loudly: a samples.csv that's a link out of its folder is refused, with exit 1. README.md doesn't say so.

## 7 January 2027, second review, at 8b7cd44

### What I tried
I looked where the review above didn't, so its four bugs aren't repeated here, and they still stand. In the built program, I compared `check` with the known futures of about 26,000 disks. They had jumps, falls, outages, sparse samples, short histories, moved or missed cleanups, and cycles of 2 to 14 days. On several thousand more, I pressed `u` or `p` in `watch`, and followed the mark through later hours and later surges. I also followed disks through clock changes in four zones, and tried disks that were enlarged after filling, keys pressed twice, extreme times and marks, odd names in `record`, and a line corrected while `watch` was open. Nothing panicked, and no mark was lost.

### Bugs, worst first
In 1 to 4, the disk /d has a capacity of 1,000 GiB, and a sample every five minutes. Samples stop at the capacity, and filling is even. In 1 to 3 they begin on Mon 14 Dec 2026 00:00, the zone is UTC, and both commands are given `--at 2027-01-13T10:00:00Z`, a Wednesday.

**1. A small temporary file keeps a finished surge going for weeks, and its planned mark then hides a later runaway.**
- Input: it holds 400 GiB, and 1 GiB more at every 15th sample, beginning with the first. A copy adds 20 GiB an hour from 06:00 to 12:00 on Mon 11 Jan.
- Right: no surge, and exit 0. It has been level for 46 hours, and README.md says that a surge takes about three hours to clear. Without the 1 GiB, it clears at 14:00 on Monday.
- Got: `/d: ! Thu 09:00, in 23h`, and "Surge: +20.0 GiB an hour since Mon 03:00". It warned at every hourly check up to 29 Jan, where my samples ended.
- Input: the same, but I pressed `p` in `watch --at 2027-01-11T10:00:00Z`, and a runaway adds 30 GiB an hour from Wed 00:00. It fills the disk at 16:00.
- Right: `/d: ! Wed 15:00, in 5h`, as it says without the 1 GiB, when it warns from 03:00. NOTES.md says that a mark covers "no later" surge, and see rule 14.
- Got: `check` prints nothing and exits with 0, until 13:00. The screen says "~ none, peaks at 91%" and "Planned: +30.0 GiB an hour since Mon 03:00".
- It needn't be regular. With the 1 GiB in a random fifth of the samples, 13 of 30 disks had a surge 12 hours after the copy, and 4 did after 46 hours.

**2. A disk that fills up every second or third night gets an all-clear.**
- Input: it holds 600 GiB. A job wants 500 GiB from 01:00 to 03:00 on every second night, beginning on 14 Dec. So it has been full on 16 nights, including the last.
- Right: an overflow by Fri 15 Jan at 01:00, and exit 3, by the spec and rule 1. README.md says that a cleanup which is neither daily nor weekly isn't learned, but that the disk is then "warned about too soon". It doesn't say that an overflow can be missed.
- Got: `check` prints nothing and exits with 0, even with `--days 90`. The screen says "none, peaks at 60%".
- Its last word before each night is the wrong way round. On Mon 11 Jan at 23:30 it says "Tue 01:00, in 2h", when no job will run. On Tuesday at 23:30 it's silent, 90 minutes before the disk fills.
- With the job on every third night, it was silent at 162 of the last 168 hours, which is whenever the disk wasn't already full.

**3. A surge goes on for as long as the disk is being emptied, and so does its planned mark.**
- Input: it holds 400 GiB. A copy adds 40 GiB an hour from 06:00 to 12:00 on Mon 11 Jan, and is then moved off at 5 GiB an hour for two days.
- Right: no surge, and exit 0. It has fallen for 46 hours in a row, to 410 GiB. NOTES.md passes over an hour whose rise a cleanup hides, but no owner would say that this disk is gaining 40 GiB an hour.
- Got: `/d: ! Thu 00:00, in 14h`, "in a peak that needs 930 GiB more". It warned at every hour of those two days.
- Input: the same, but I pressed `p` on Monday at 10:00. At Wed 00:00 the moving stops, and a runaway adds 30 GiB an hour, which fills the disk at 18:00.
- Right: `/d: ! Wed 17:00, in 7h`, as it says with no mark. The runaway began 36 hours after the copy ended, so it's a later surge.
- Got: `check` prints nothing and exits with 0, until 15:00. The screen says "~ none, peaks at 85%".

**4. After the clocks go forward, a level disk whose jobs keep to UTC has a false overflow for 12 days.** README.md suggests setting a TZ that isn't the machine's, which gives just this.
- Input: samples begin on Mon 1 Mar 2027 00:00, and these times are all in UTC. It holds 770 GiB, and swells by 120 GiB from 08:00 to 20:00, which is cleaned up at 03:00. A backup takes 200 GiB on Sundays from 06:00 to 08:00. Run `TZ=Europe/London check --at 2027-04-02T10:00:00Z`.
- Right: nothing, and exit 0, by rule 7, as with `TZ=UTC`. It never passes 970 GiB.
- Got: `/d: Sun 03:00, in 1d 16h`, with exit 3, "in a peak that needs 10.0 GiB more". It holds 890 GiB in that hour. It warned at each of the 290 hours from 1 Apr at 22:00 to 13 Apr at 23:00.

**5. An open screen misses a line that's corrected in place, if a sample is added at the same time.** That has to come within the same two seconds, and the correction has to keep the line's length.
- Input: `watch` is open on /d and /e, which have each held 400 GiB for ten days. The last line but one says that /d has 900 of 900 GiB. Write the file again in place, with that usage as 400 GiB, and with one more sample of /e at its end.
- Right: the same answer from the screen and the check, by rule 17.
- Got: `check` prints nothing and exits with 0. The screen still said "FULL NOW" 20 seconds later.

### For the owner to decide
- **A cleanup on every second or third day can make a warning late, and not only early** as README.md says. In 6 of 600 drawn disks with a cycle of 2 to 14 days, an overflow within five days got no line. One that was 55 hours away was given as "in 24 days".
- **Enlarging a disk that filled every day gives a false surge on each of the next four afternoons,** since the rest of its swell hasn't been seen before. A disk of 950 GiB that swells by 120 was enlarged from 1,000 to 1,200 GiB, and was said to run out "in 19h".
- **A cleanup that's moved two hours later, past a backup, may get no line.** Six days after such a move, a disk that the weekly backup would fill in 80 hours was given "in 17 days".
- **Samples three to six hours apart can miss the peak, and still give an all-clear.** One disk was 15 hours from full, and was given "in 10 days". README.md doesn't list that as a limit.
