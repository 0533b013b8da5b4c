# Notes

## Open questions about the spec
- **Where do samples come from?** The spec doesn't say. They're read from `samples.csv` in a folder that the administrator names, and any collector may add to it.
- **How much history is too little?** We chose four whole days, the fewest in which one jump can be outvoted.
- **Is a disk that's exactly full an overflow?** We say yes. Recorded usage can't pass the capacity, so a disk that fills up every night would otherwise never be warned about.
- **Where does a full disk with too little history go?** First. That it's full is a measurement, so it's shown, though there's still no forecast.

## Rules that must always hold
1. **The first peak that won't fit is the one I'm told about,** even if a cleanup would bring the disk down again afterward.
2. **The disk that overflows first is at the top,** and ranking leaves no disk out.
3. **Adding capacity never counts as a fall in usage,** whether it's really added or only tried out, and it never brings an overflow closer.
4. **Too little history gives no forecast at all,** and never an all-clear.
5. **A one-time jump isn't taken for growth,** though the space that it took still counts.
6. **Nothing that I press changes the recorded samples.**
