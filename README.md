# icecross

icecross turns ice radar surveys into ice thicknesses that agree with each other.

A radar records the delay of the echo from the bed as it moves along a survey line. Older instruments added a timing offset to every delay, and nobody wrote it down. But two lines measured the same ice where they cross, so a line that you trust shows the offset of a line that crosses it. You list the possible offsets, and icecross chooses one for each line. It reports the corrected thicknesses, and the crossings for and against each choice.

It also replaces the C reader in legacy/, and checks its own raw values against that reader's.

## Try it
example/ has four lines as CSV. Run this from the top of the project. It builds the program, packs each line into a survey file, and corrects the three older lines against the one from 2019.

    stet build
    for year in 2019 1998 1974 1967; do tmp/main pack example/$year.csv --out tmp/$year.icr; done
    tmp/main correct --offset 0 --offset 400 --offset -250 --tolerance 50 \
      --reports tmp/reports --trusted tmp/2019.icr --others tmp/19*.icr
    cat tmp/reports/lines.csv

The last two commands print:

    1 trusted, 2 corrected, 1 unresolved
    file,status,offset_ns,round,crossings,supporting,contradicting,note,campaign,estimate_ns
    tmp/2019.icr,trusted,0,0,4,3,1,,,-10
    tmp/1967.icr,unresolved,,,0,0,0,no_chain,,
    tmp/1974.icr,corrected,-250,2,2,1,0,,,-260
    tmp/1998.icr,corrected,400,1,6,4,1,,,410

The 1998 line crosses the trusted one, and was 400 ns late. The 1974 line crosses only the 1998 line, so it got its offset a round later. The 1967 line crosses nothing, so it has no offset and no thicknesses. The other lines' thicknesses are in tmp/reports/thickness.csv.

Before you rely on your own results, read [Limits](#limits). If you move tmp/main, keep the folder main.foreign beside it.

## Commands
One survey file holds one line, and legacy/icr.h gives its layout.

- `pack CSV --out FILE` makes a survey file. The CSV needs a header with the columns `x_m`, `y_m` and `delay_ns`, in any order, and other columns are ignored. Positions are meters on a flat grid, with at most one decimal. A delay is whole nanoseconds, and is blank if the echo is missing.
- `dump FILE` prints a file's raw values as CSV, with the new reader alone.
- `compare FILE...` reads each file with both readers, and reports any difference or damage.
- `correct` makes the same comparison, chooses the offsets and writes four reports.

These are the options of `correct`. It needs the first four.

| Option | What it does |
|-|-|
| `--trusted FILE...` | These lines are never adjusted. |
| `--offset NS` | This offset is possible. Repeat the option for each, and list 0 if a line may need no correction. |
| `--tolerance NS` | Two corrected delays agree if they're this close. Keep it under half of the distance between two offsets, or those may tie. |
| `--reports FOLDER` | The reports go in this folder. |
| `--others FILE...` | Each of these lines may have an offset of its own. |
| `--campaign NAME FILE...` | These lines share one offset. |
| `--max-gap METERS` | No delay is taken from between two samples that are further apart than this. |
| `--vote-distance METERS` | Crossings this close share one vote. The default is 500. |
| `--min-votes N` | Nothing is decided on fewer votes than this. The default is 1. |
| `--speed N` | Radio waves travel this many meters a microsecond in the ice. The default is 168.5. |
| `--no-data MARKER` | This fills the empty cells of thickness.csv. It's `NaN`, or a number that can't be a thickness, such as `-9999`. |

Files with exactly the same samples in the same order are *copies*, and count as one line. It goes under the first name, and is trusted if any of them is.

The exit code is 1 for a damaged file or a difference between the readers, 2 for a wrong command line or a file that can't be read, and 3 if output couldn't be written. An unresolved line isn't an error.

## How an offset is chosen
A line is *settled* once its offset is known, which means that it's trusted or has been corrected. Until then it's *unresolved*.

At a crossing, each line's delay is interpolated between its two samples there. The line has no delay if either echo is missing, or if the samples are more than `--max-gap` apart. Right on a sample, it has that sample's delay, unless the sample is a *stray*. That's one that is more than `--max-gap` from the positions on both sides of it, as a lost GPS fix is.

A crossing is *usable* if both lines have a delay there and the other line is settled. It *supports* an offset if the two corrected delays are then within the tolerance.

A radar that lingers may cross one line many times, so crossings vote in groups. A *place* is a run of a line's crossings with one other line, in which each is within `--vote-distance` of the one before. A place with a usable crossing has one vote. It supports an offset if more than half of its usable crossings do, and is otherwise against it.

The trusted lines are settled in round 0. In each later round, a line's places vote if their other line was settled in an earlier round. An offset wins if more than half of the votes support it, and every other offset has fewer. The line keeps that offset for good, and can then settle others.

The thickness is (delay − offset) × speed / 2.

### Campaigns
Lines that were recorded with one instrument share one offset, and together they can show it where each alone is too noisy. Name them as the *members* of a campaign:

    tmp/main correct --offset 0 --offset 400 --offset -250 --tolerance 50 \
      --reports tmp/reports --trusted tmp/2019.icr --campaign old tmp/1998.icr tmp/1967.icr

Each usable crossing implies an offset, and a place's value is the median of those. A line's *estimate* is the median of its places' values, leaving out its places with fellow members. In each round, a member's estimate is its one vote. An offset *fits* if it's within the tolerance of the middle vote, or of both middle ones. The campaign takes an offset for good once there are enough votes and exactly one fits.

From then on, a member gets that offset as soon as it has a usable crossing, even one that disagrees or is with a fellow member. A trusted line is never a member, and no other line can be in two campaigns.

### Disputes
A dispute is a warning, which is printed and noted in the reports. It changes no offset or thickness.

- A settled line, even a trusted one, is disputed if in the end some places are against its offset, and no more than that are for it.
- A corrected member is also disputed if the lines that were settled before it vote for another offset. It may have been filed in the wrong campaign.
- A campaign is disputed if its offset no longer fits its members' final estimates.

## The reports
- **lines.csv** has each line's offset and final estimate. `supporting` and `contradicting` count places. The note says `disputed`, or why there's no offset: `no_chain` (no usable crossing), `too_few`, `no_majority` or `tied`. An unresolved member with a usable crossing has its campaign's note.
- **crossings.csv** lists each crossing under both of its lines, with the verdict `supports`, `contradicts`, `no_echo` or `unresolved`. `implied_offset_ns` would make this line agree exactly, so it can reveal an offset that you didn't list. `voted` says whether the crossing took part in the last vote of this line, or of its campaign.
- **campaigns.csv** has each campaign's offset, and the count and median of its members' final estimates. The note says `disputed`, or why there's no offset: `no_chain` (no votes), `too_few`, `no_fit` or `tied`.
- **thickness.csv** has every sample, with a thickness if its status is `ok`. The other statuses are `no_echo`, `unresolved` and `negative`, which is for a delay that's less than the offset.

NOTES.md has the finer rules.

## Limits
The rules can choose a wrong offset, often with no warning.

**Votes**
- One place can settle a line, unless you set `--min-votes`.
- A camp has a vote for each file that passes through it, and a line that returns to a spot can vote there again. So bad echoes at a busy camp can outvote the rest of a line.
- A trimmed or reversed copy of a file is a line of its own, and has its own votes.

**Echoes and positions**
- Without `--max-gap`, a gap of any length is evidence, and so is a lost GPS fix.
- Even with `--max-gap`, a lost fix counts if its line has no other position, or if the next or the previous position is a lost fix near it.
- Where the radar stood still on a crossing, only its last echo counts. If that one is missing or wrong, the good ones before it don't help. A crossing on the way into a stop uses the stop's first echo.
- A missing echo that's written as `0` is a delay. Leave its cell blank.

**Campaigns**
- A trusted file that's named in a campaign isn't compared with that campaign's offset.
- A line that's filed in the wrong campaign gets the wrong offset, and can pass that error on. The lines that it misleads aren't marked.
- The dispute of a member can miss such a line in four cases:
  - The lines that were settled before it have the same error.
  - You didn't list its true offset, or the tolerance covers both that and the campaign's.
  - Its places with earlier lines are too noisy or too split for any offset to win.
  - It decided its campaign's offset, alone or with others like it. The rightly filed members are then the ones that are disputed.

So also look in lines.csv for a member whose `estimate_ns` is far from its `offset_ns`, and in crossings.csv for a member's crossing that `contradicts`.

**Reports**
- thickness.csv calls a disputed line's samples `ok`, so check lines.csv too.
- A large `--no-data` marker, such as `9999999`, could equal a real `delay_ns`.
- A run that fails while writing loses the old reports.

**Time and memory**
- Memory grows with the samples and the crossings. An archive of 4,000 lines and 20 million samples took 7 seconds and 0.9 GB.
- If two radars were parked at one spot and their positions wandered, the time grows with the product of their samples there, and so may the crossings. With 4,000 samples each, there were 3.6 million, which took 0.6 GB.

## What's proved
`stet prove` shows that these hold for every input. They say that the rules are followed, and not that the chosen offset is the instrument's true one. They rule out a crash only in the new reader, and don't rule out running out of memory.

**Reading**
- The new reader never crashes. It refuses a file exactly when its first four bytes, its size or its checksum is wrong, and otherwise gives every sample as the file holds it.
- `correct` uses only samples on which both readers agreed, and writes no file if a comparison fails.
- Copies become one line, with the name and trust that are described above. No untrusted line gets through in two campaigns.

**Crossings and places**
- Each crossing that's found is a point that two different lines pass through, to the nearest 0.1 m, and is listed under both. Wherever two lines cross at an angle, however slight, a crossing is found.
- Each line's delay at a crossing follows the rules above. A crossing that lacks a delay is neither for nor against any offset.
- Each of a line's crossings is in exactly one place, and the places follow the rules above. A place has at most one vote. That it's counted only once is checked on every call.

**Offsets**
- A trusted line is never adjusted. Any other line gets at most one offset, which is one that you listed.
- A line with no chain of usable crossings to a trusted one stays unresolved, whatever its campaign chose.
- Each line and campaign gets the offset that the rules give, in the first round in which they give one. If they never do, its note has the right reason.
- All corrected members of a campaign have the same offset. No campaign takes an offset if half or more of its votes are beyond the tolerance on one side of it.
- Given the same crossings and places, the order of the files, campaigns and offsets changes no offset, round or reason.

**Results**
- The verdicts, the `voted` column, the counts of places, the estimates and the disputes follow the rules above.
- A missing echo, an unresolved line and a delay that's less than its offset get no thickness. Any other thickness is the formula's, to the nearest centimeter.
- A `--no-data` marker never reads as zero or as a possible thickness. It changes no status, and no row that's `ok`.

## What's only tested
`stet test --scripts` runs the tests. All of the proofs rely on the first two jobs here.

- Reading the command line is only tested. That includes which files are trusted or in each campaign, which markers are accepted, and passing on `--speed` and `--no-data`.
- Putting each result in the right cell or printed line is only tested, and so are the counts of lines, members and marked rows. For drawn surveys, a test works out every place, choice, verdict and thickness again from the reports.
- The search for crossings is compared with a slow model. Only that shows that crossings are found at a line's last sample and where lines run along each other, that none is listed twice, and that a stop counts once.
- Only tests show that the crossings, places and disputes are the same in any order of the files, that naming a copy gives the same reports as naming the file again, and that a marker leaves the other reports alone.
- `pack`, `dump`, `compare`, saving the reports, time and memory are only tested.
- Nothing is proved about the C module. That the two readers agree is tested, and is checked on every file that `compare` or `correct` reads.
