# Notes

## Open questions
None.

## Rules that must always hold
1. A trusted line is never adjusted.
2. Every other line gets at most one offset. It's one of the known ones, and is the same for all corrected members of a campaign.
3. A line with no chain of crossings to a trusted one stays unresolved, whatever its campaign chose, and gets no thickness.
4. A missing echo never becomes a thickness, not even zero, and is never evidence for or against an offset.
5. The new reader gives the same raw values as the old one, and refuses the same files.
6. The order in which the files or the offsets are named changes no choice and no dispute.
7. A place has at most one vote, however many crossings it has. A member has at most one vote in its campaign, and crossings between fellow members never count towards it.
8. Naming a copy of a file gives the same four reports as naming that file again.
9. Marking a result never changes it. A dispute changes no offset or thickness, and the `--no-data` marker changes no offset, no status and no row whose status is `ok`.
10. When `pack` succeeds, each line after the header that holds a value is one sample.

## Other rules
### Crossings and places
- Lines that only touch count as crossing. Lines that run along each other cross at every sample of one that lies on the other.
- A line's crossings with itself are left out, since its offset cancels there.
- A crossing right on a sample needs no other sample's echo.
- A crossing's delays are rounded to the nanosecond, and its position to 0.1 m, with halves going up.
- A stray is judged by the nearest sample on each side that's at another position, and one side is enough at the end of a line. It keeps its row in thickness.csv.
- Each line forms its own places, in order along its own path and from all of its crossings, usable or not. Their distance is a straight line between the reported positions.

### Offsets and campaigns
- A trusted line's delays are taken as true, and every offset is relative to them.
- An offset that's listed twice isn't tied with itself, for a line or a campaign.
- The median of an even count is the mean of the middle two. A half goes up even below zero, so that of -3 and -2 is -2.
- In the vote that can dispute a member, its places vote as for a line in no campaign. Earlier fellows count, and `--min-votes` doesn't apply.
- A campaign isn't disputed just because another offset fits its final estimates too.

### The list of files
- A file that's named twice is one line, under its first name, and is trusted if either mention is. It isn't called a copy, even if one name is a link.
- Files with no samples are copies of each other.
- Repeating a campaign's name adds to that campaign, and a member that's also named under `--others` stays one.
- A line is in each campaign that a copy of it was named in. Two campaigns are refused with exit code 2, unless the line is trusted under some name.
- Campaigns' names are compared exactly, so `Old` and `old` are two campaigns.
- A campaign's name is refused if it's empty, or is the path of anything but a folder, since `--campaign old/*.icr` would lose its first file. Links are followed, so a link to a folder or to nothing is allowed, and so is a path that can't be looked up.

### Reports and messages
- Samples are numbered from 1. A crossing names the sample that it's on, or the one before it.
- Places are numbered from 1 along the line, afresh for each other line. Crossings on one leg are listed in the other line's order, so the `place` column may count down there.
- A crossing in a gap that's longer than `--max-gap`, or on a stray sample, is listed as `no_echo`.
- A delay that equals its offset is a thickness of 0. One below it is still evidence.
- `correct` prints its counts, the copies, the campaigns in the order first named, the disputed lines and then any count of marked rows. If a member is disputed for both reasons, only its count of places is printed.
- Control characters in a file's or a campaign's name are escaped when it's printed. The reports keep them, and are always UTF-8, with a private-use character for each byte of a name that isn't.
- `correct` removes the old reports before it writes, so their permissions aren't kept. If it's cut short, the folder never mixes two runs, and has all four reports if it has lines.csv.
- No output may replace an input.

### Commands and options
- `pack` refuses a value that the format can't hold exactly, and doesn't round it. It refuses an exponent, such as `1e+05`, in a position but not in a delay.
- `pack` refuses a line break or a lone CR in any cell, even in the header, since two ditto marks (`"`) would make one cell of the rows between them. It skips blank lines, and rows whose cells are all empty.
- `dump` ends quietly with 141 if its pipe is closed.
- `compare` goes on past a damaged file, but stops at one that it can't read.
- `--speed` has to be from 30 to 300, to catch a wrong unit.
- A `--no-data` marker is `NaN`, or digits with an optional minus sign and decimals, and is written just as it's given. It stands for the thickness wherever the status isn't `ok`, and for the delay too in a `no_echo` row.
- `--no-data` refuses a number that could be a thickness in any run, which is one from 0 to 5033164.2. It's judged as a tool would read it, as a 64-bit float, so `-0` and `-0.0` are refused too.
