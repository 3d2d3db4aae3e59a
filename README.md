# icecross

Reads ice radar surveys, and finds each line's unrecorded timing offset from where it crosses trusted lines, directly or through others. It reports corrected thicknesses, and the crossings for and against each choice. It replaces the C reader in legacy/, and checks its own raw values against that reader's.

## Try it
`stet build` writes tmp/main, which needs the folder tmp/main.foreign beside it. Then:

    for year in 2019 1998 1974 1967; do tmp/main pack example/$year.csv --out tmp/$year.icr; done
    tmp/main dump tmp/1998.icr
    tmp/main compare tmp/*.icr
    tmp/main correct --offset 0 --offset 400 --offset -250 --tolerance 50 \
      --reports tmp/reports --trusted tmp/2019.icr --others tmp/*.icr
    cat tmp/reports/lines.csv

The last prints:

    file,status,offset_ns,round,crossings,supporting,contradicting,note,campaign,estimate_ns
    tmp/2019.icr,trusted,0,0,4,3,1,,,-10
    tmp/1967.icr,unresolved,,,0,0,0,no_chain,,
    tmp/1974.icr,corrected,-250,2,2,1,0,,,-260
    tmp/1998.icr,corrected,400,1,6,4,1,,,410

| Command | What it does |
|-|-|
| `pack` | Packs a CSV with the C module. Positions are on a flat grid, to 0.1 m. A blank delay is a missing echo. A cell with a line break is refused, in any column or the header, since two ditto marks (`"`) would make one cell of the rows between them. |
| `dump` | Prints a file's raw values, with the new reader alone. |
| `compare` | Reads each file with both readers, and reports any difference or damage. |
| `correct` | Makes the same comparison, chooses the offsets and writes four reports. |

One file is one line, and legacy/icr.h gives its layout. In `correct`, files with exactly the same samples in the same order are one line, which goes under the first name and is trusted if any of them is. Each later one is named as a copy in what's printed, after the counts. A line for each campaign comes next, and then the disputes.

The exit code is 1 for a damaged file or a difference between the readers, 2 for a wrong command line, a line in two campaigns or a file that can't be read, and 3 if output couldn't be written, though `dump` ends quietly with 141 if its pipe is closed. Unresolved lines aren't an error.

## How an offset is chosen
At a crossing, each line's delay is interpolated between its two samples there. If either has no echo, or they're more than `--max-gap` meters apart, the crossing is no evidence. Otherwise it supports an offset if the two corrected delays are within `--tolerance` nanoseconds.

Right on a sample, the delay is that sample's, unless it's a *stray*, such as a lost GPS fix that was logged as `0,0`. Take the line's last sample before it at another position, and its first after it at another. If there's at least one, and each is more than `--max-gap` away, the line has no delay at that crossing. The sample keeps its row in thickness.csv. So a lost fix still counts if you don't set `--max-gap`, if its line has no other position, or if the next or the previous position is a lost fix near it.

Where the radar stood still, only its last sample speaks for the spot. So nine good echoes and then a missing one are no evidence, which can leave a line unresolved, and nine and then a wrong one count as wrong.

Take a line's crossings with one other line, in order along its own path. Each that's at most `--vote-distance` meters from the one before it, in a straight line between the reported positions, is at the same *place*, with an echo or without. Any other starts a new place. The distance is 500 unless you set it. So a camp is one place, and so is a stretch that two lines share, if its crossings are that close. Each line forms its own places.

A place has one vote if any of its crossings is evidence. It supports an offset if more than half of those do, and is otherwise against it.

Trusted lines are settled in round 0. In each later round, a line's places with the lines that were settled before vote. An offset wins if more than half of those that vote support it, and every other offset has fewer. So one place can settle a line, unless you set `--min-votes N`: a line with fewer than N voting places isn't decided in that round. Only the offsets that you list can win, so list 0 if a line may need no correction. Keep the tolerance under half of the distance between two offsets, or they may tie.

A place's *value* is the median of the offsets that its usable crossings imply. A line's *estimate* is the median of the values of its places with settled lines, apart from any in its own campaign. The median of an even count is the mean of the middle two, with a half going up.

The thickness is (delay − offset) × speed / 2. `--speed` is 168.5 m/µs unless you set it.

## Campaigns
Files that were recorded with one instrument share one offset, and together can show it where each alone is too noisy:

    tmp/main correct --offset 0 --offset 400 --offset -250 --tolerance 50 \
      --reports tmp/reports --trusted tmp/2019.icr --campaign old tmp/1998.icr tmp/1967.icr

`--campaign NAME` covers the files after it, as `--others` does, and makes them its *members*. Repeat a name to add to that campaign. A name is refused if it's the path of anything but a folder, since `--campaign old/*.icr` would otherwise lose its first file. A trusted line is never a member, and a member that's also named under `--others` stays one. An untrusted line can't be in two campaigns, even through a copy.

Members aren't decided alone. In each round, a member's estimate from the lines that were settled before is its one vote. An offset *fits* if it's within the tolerance of the middle vote, or of both middle ones. If there are at least `--min-votes` votes and exactly one listed offset fits, the campaign takes it for good. Otherwise it tries again in the next round.

From then on, a member gets that offset as soon as it has a usable crossing with a line that was settled in an earlier round, even one that disagrees or is a fellow member. It's then evidence like any other line. So a misfiled line gets the wrong offset, and can pass that error on.

The lines that it misled then agree with it, so each corrected member is also checked without them. Its places with the lines that were settled in earlier rounds, fellow members included, vote as for a line in no campaign, whatever `--min-votes` is. If another offset wins, the member is `disputed`, which is printed as `m.icr is disputed: earlier lines give it 0`. If it also has at least as many places against it as for it, only that is printed. A dispute changes no offset, count, estimate or thickness, and the lines that were misled aren't marked.

That check can't catch a misfiled line:
- whose earlier lines have the same error, as when it's reached only through a fellow that was misfiled the same way, or through a line that such a fellow misled.
- whose true offset you didn't list, or is so near the campaign's that the tolerance covers both.
- whose places with earlier lines are too noisy or too split for any offset to win.
- that decided its campaign's offset, as the only voter or with others like it. The campaign then has the misfiled line's offset, and it's the rightly filed members that are disputed.

So also look for a member whose `estimate_ns` is far from its `offset_ns`, and in crossings.csv for a member's crossing that `contradicts`.

## The reports
- **lines.csv** has each line's offset. Its note says why there's none: `no_chain` (no usable crossing with a settled line), `too_few`, `no_majority` or `tied`. A member with such a crossing has its campaign's note. `disputed` marks a settled line, even a trusted one, that in the end has at least as many places against it as for it, and a member to which earlier lines give another offset. `crossings` counts crossings, and `supporting` and `contradicting` count places. `campaign` is the one that it's a member of, and `estimate_ns` is its estimate after the last round. Either may be blank.
- **crossings.csv** lists each crossing under both of its lines. `implied_offset_ns` would make this line agree exactly, so it can reveal an offset that you didn't list. The verdict is the crossing's own, and is `supports`, `contradicts`, `no_echo` or `unresolved`. `voted` says whether the crossing had a say in this line's choice, or for a member, in its campaign's last vote. `place` is numbered from 1 along the line, afresh for each other line.
- **campaigns.csv** has each campaign's offset, in the order first named. `votes` and `median_ns` are the count and median of its members' final estimates. Its note says why there's no offset: `no_chain` (no votes), `too_few`, `no_fit` or `tied`. `disputed` marks an offset that's kept, but no longer fits those estimates.
- **thickness.csv** has every sample. The thickness is blank unless the status is `ok`. The others are `no_echo`, `unresolved` and `negative`, for a delay that's less than the offset.

For a tool that can't read an empty cell, `--no-data MARKER` fills those in thickness.csv: the thickness wherever the status isn't `ok`, and the delay too for `no_echo`. The other reports keep theirs. The marker is written just as you give it. It's `NaN`, or digits with an optional minus sign and decimals, such as `-9999` or `-9999.0`. A number from 0 to 5033164.2 is refused, since that could be a real thickness. The last line that's printed then counts the rows, as in `no data: 4 of 9 marked -9999`.

An archive of 4,000 lines and 20 million samples took 7 seconds and 0.9 GB. Memory grows with the samples and the crossings. Each place is counted once, so a long line that stays unresolved through thousands of rounds takes no longer than one that's settled. Where two radars were parked at one spot and their positions wandered, the time grows with the product of their samples there, and so may the crossings: 4,000 samples each gave 3.6 million, in 0.6 GB.

## What's proved
The proofs are about the answers that the program gives. Unless it says so, none rules out a crash, and none rules out running out of memory. They show that the rules above are followed, and not that the offset which those choose is the instrument's true one.

Two jobs are only tested, and all of the rules below rely on them. One is reading the command line, which includes which files are trusted or in each campaign, and passing on `--speed` and `--no-data`. The other is putting each result in the right row and cell of a report, or printing it.

**Reading**
- The new reader never crashes. It refuses a file exactly when its first four bytes, its size or its checksum is wrong. Otherwise it gives every sample, with the position and the delay or missing echo that the file holds.
- `correct` uses only samples for which both readers gave the same values, and writes no file if a comparison fails.

**Crossings**
- Each crossing that's found is a point that two different lines pass through, with its position to the nearest 0.1 m, and is listed under both.
- Each line's delay there is its sample's, or else is interpolated to the nearest nanosecond. It has none exactly when an echo that it needs is missing, the gap is longer than `--max-gap`, or the sample that it's on is a stray. So a line that moves has none on a position that's more than `--max-gap` from all of its others. A crossing that lacks a delay has no vote, and is neither for nor against an offset.
- Wherever two lines cross at an angle, however slight, a crossing is found. Finding those at a line's last sample, or where lines run along each other, is only tested.
- That no crossing is listed twice is only tested, and so is that only the last sample counts where the radar stood still.

**Places**
- Each of a line's crossings is in exactly one of its places, and those are formed and numbered as described above, with the `--vote-distance` that you gave. Rounding the positions doesn't change their order along the path.
- A place has at most one vote, however many crossings it has. That it's added to its line's count only once is checked on every call.

**Copies**
- No two of the lines that `correct` works on have exactly the same samples in the same order. A trimmed or reversed copy is a line of its own, and has its own votes.
- Exact copies become one line, under the first one's name. It's trusted exactly if one of them is, and keeps the campaigns that each was named in. That this gives the same reports as naming one file twice is only tested.
- `correct` never goes on with an untrusted line that's in two campaigns.

**Offsets,** given the crossings and places that were found
- A trusted line is never adjusted. Any other gets at most one offset, which is one that you listed.
- For a line in no campaign, that offset won its vote as described above, in the first round in which any did. Such a line stays unresolved only if none won in any round, and its note gives the right reason.
- A campaign takes an offset in the first round in which it has enough votes and exactly one fits. If that never happens, its note gives the right reason. Each member has at most one vote, which is its estimate, and crossings between fellow members are no part of that.
- No campaign takes an offset if half or more of its votes in that round are too high for it by more than the tolerance, or half or more are that much too low.
- Once its campaign has an offset, a member gets it in the first round in which it has a usable crossing with a line that was settled before. If it never does, its note gives the right reason. All corrected members of a campaign have the same offset.
- A line with no chain of usable crossings to a trusted one stays unresolved, whatever its campaign chose.
- The order of the lines, of their places and crossings, of the campaigns and of the offsets changes no line's or campaign's offset, round or reason. That the same crossings and places are found in any order of the files is only tested.

**Values in the reports**
- These are worked out as described above: whether a crossing supports or contradicts an offset, whether it voted, how many of a line's places are for and against, each line's estimate, a campaign's final votes, whether a line or a campaign is disputed, and the offset that earlier lines give a disputed member. A campaign's counts of members and of corrected ones are only tested, and so is that the order of the files and offsets changes no dispute.
- A missing echo or an unresolved line gets no thickness, and nor does a delay that's less than its offset. Any other sample's is the formula's, to the nearest centimeter.
- A `--no-data` marker, read as a 64-bit float, is never zero or a thickness that any sample could have. A large one such as `9999999` could still equal a real `delay_ns`.
- The marker doesn't change the delay, thickness or status in a row that's `ok`. In any other it fills the cells described above, and the status stays. Which markers are accepted, the count of marked rows and that the other reports stay the same are only tested.

## What's only tested or checked
- The search for crossings is tested against a slow model, which includes lines that run along each other or stand still. That memory grows only with the samples and crossings is tested on drawn lines.
- Drawn surveys are tested from their samples to the reports. Shuffling the files and offsets has to give the same rows, and every place, estimate, choice, verdict and thickness is worked out again from the CSV. Crossing more often at one place, with the same echo, has to change no offset or vote. With exact echoes and misfiled lines, the first line to get a wrong offset has to be disputed.
- That `pack` makes one sample of each line that holds a value is tested on drawn CSVs.
- The C module, `pack`, `dump`, `compare`, the command line (including which files are trusted, or named in each campaign) and saving the reports are tested, and so is a made-up archive with known offsets.
- That a line which stays unresolved doesn't slow a run is tested, by timing the built program.
- Nothing is proved about the C reader. That the two readers agree is tested, and is checked on every file that `compare` or `correct` reads.
