# Notes

## Open questions
None.

## Rules that must always hold
1. A trusted line is never adjusted.
2. Every other line gets at most one offset. It's one of the known ones, and is the same for all corrected members of a campaign.
3. A line with no chain of crossings to a trusted one stays unresolved, whatever its campaign chose, and gets no thickness.
4. A missing echo never becomes a thickness, not even zero, and is never evidence for or against an offset.
5. The new reader gives the same raw values as the old one, and refuses the same files.
6. The order in which the files or the offsets are named changes no choice and no dispute.
7. A place has at most one vote, however many crossings it has. A member has at most one vote in its campaign, and crossings between fellow members never count towards it.
8. Naming a copy of a file gives the same four reports as naming that file again.
9. Marking a result never changes it. A dispute changes no offset or thickness, and the `--no-data` marker changes no offset, no status and no row whose status is `ok`.
10. When `pack` succeeds, each line after the header that holds a value is one sample.

## Other rules
- A trusted line's delays are taken as true, and every offset is relative to them.
- A choice that lines which are settled later contradict is kept, and marked as disputed.
- Lines that only touch count as crossing. Lines that run along each other cross at every sample of one that lies on the other.
- A line's crossings with itself are left out, since its offset cancels there.
- A crossing right on a sample needs no other sample's echo.
- A crossing's delays are rounded to the nanosecond, and its position to 0.1 m, with halves going up.
- Samples are numbered from 1. A crossing names the sample that it's on, or the one before it.
- Crossings on one leg are listed in the other line's order, so the `place` column may count down there.
- A crossing in a gap that's longer than `--max-gap`, or on a stray sample, is listed as `no_echo`. By default no gap is too long.
- A delay that equals its offset is a thickness of 0. One below it has no thickness, but is still evidence.
- A file that's named twice is one line, under its first name, and is trusted if either mention is. It isn't called a copy, even if one name is a link.
- Files with no samples are copies of each other.
- A line that's trusted under any name may be named in several campaigns, and is a member of none.
- Campaigns' names are compared exactly, so `Old` and `old` are two campaigns.
- Links are followed to see whether a campaign's name is a file's. So a link to a folder or to nothing is allowed, and so is a path that can't be looked up.
- A median's halves go up even below zero, so that of -3 and -2 is -2.
- An offset that's listed twice isn't tied with itself, for a line or a campaign.
- A campaign isn't disputed just because another offset fits its final estimates too.
- `correct` needs a trusted file, and writes nothing if any file is damaged or the readers differ.
- `correct` replaces the reports in its folder. It removes the old ones first, so their permissions aren't kept, and they're gone even if the disk then fills. If it's cut short, the folder never mixes two runs, and has all four reports if it has lines.csv.
- `compare` goes on past a damaged file, but stops at one that it can't read.
- Control characters in a file's or a campaign's name are escaped when it's printed. The reports keep them, and are always UTF-8, with a private-use character for each byte of a name that isn't.
- No output may replace an input.
- `pack` refuses a value that the format can't hold exactly, and doesn't round it.
- `pack` takes a lone CR in a cell for a line break too. It skips blank lines, and rows whose cells are all empty.
- `--speed` has to be from 30 to 300, to catch a wrong unit.
- `--no-data` refuses a number that could be a thickness in any run, which is one from 0 to 5033164.2. It's judged as a tool would read it, as a 64-bit float, so `-0` and `-0.0` are refused too.
