# icecross

Reads ice radar surveys, and finds each line's unrecorded timing offset from the places where it crosses trusted lines, directly or through others. It reports corrected thicknesses, and the crossings for and against each choice. It replaces the C reader in legacy/, and checks its own raw values against that reader's.

## Try it
`stet build` writes tmp/main, which needs the folder tmp/main.foreign beside it. Then:

    for year in 2019 1998 1974 1967; do tmp/main pack example/$year.csv --out tmp/$year.icr; done
    tmp/main dump tmp/1998.icr
    tmp/main compare tmp/*.icr
    tmp/main correct --offset 0 --offset 400 --offset -250 --tolerance 50 \
      --reports tmp/reports --trusted tmp/2019.icr --others tmp/*.icr
    cat tmp/reports/lines.csv

The last prints:

    file,status,offset_ns,round,crossings,supporting,contradicting,note
    tmp/2019.icr,trusted,0,0,4,3,1,
    tmp/1967.icr,unresolved,,,0,0,0,no_chain
    tmp/1974.icr,corrected,-250,2,2,1,0,
    tmp/1998.icr,corrected,400,1,6,4,1,

| Command | What it does |
|-|-|
| `pack` | Packs a CSV with the C module. Positions are on a flat grid, to 0.1 m. A blank delay is a missing echo. |
| `dump` | Prints a file's raw values, with the new reader alone. |
| `compare` | Reads each file with both readers, and reports any difference or damage. |
| `correct` | Makes the same comparison, chooses the offsets and writes three reports. |

One file is one line, and legacy/icr.h gives its layout. The exit code is 1 for a damaged file or a difference between the readers, 2 for a wrong command line or a file that can't be read, and 3 if output couldn't be written. Unresolved lines aren't an error.

## How an offset is chosen
At a crossing, each line's delay is interpolated between its two samples there. If either has no echo, or they're more than `--max-gap` meters apart, the crossing is no evidence. Otherwise it supports an offset if the two corrected delays are within `--tolerance` nanoseconds.

Trusted lines are settled in round 0. In each later round, a line's crossings with the lines that were settled before vote. An offset wins if more than half of them support it, and every other offset has fewer. Only the offsets that you list can win, so list 0 if a line may need no correction. Keep the tolerance under half of the distance between two offsets, or they may tie.

The thickness is (delay − offset) × speed / 2. `--speed` is 168.5 m/µs unless you set it.

## The reports
- **lines.csv** has each line's offset. Its note says why there's none: `no_chain` (no usable crossing with a settled line), `no_majority` or `tied`. `disputed` marks a settled line, even a trusted one, that in the end has at least as many crossings against it as for it.
- **crossings.csv** lists each crossing under both of its lines. `implied_offset_ns` would make this line agree exactly, so it can reveal an offset that you didn't list. The verdict is `supports`, `contradicts`, `no_echo` or `unresolved`. `voted` says whether the crossing had a say in this line's choice.
- **thickness.csv** has every sample. The thickness is blank unless the status is `ok`. The others are `no_echo`, `unresolved` and `negative`, for a delay that's less than the offset.

An archive of 4,000 lines and 20 million samples took 7 seconds and 0.9 GB. Time and memory also grow with the crossings, and two lines that wander around the same camp can have millions.

## What's proved
- Given the lines and their crossings, a trusted line is never adjusted. Any other gets at most one offset, which is a known one, and agrees with a line that was settled earlier at a crossing where both have an echo. So lines with no such chain to a trusted one stay unresolved.
- Given a line's votes, an offset is chosen exactly when it wins them as described above.
- No delay is interpolated from a missing echo, and a crossing that lacks a delay has no vote.
- A missing echo or an unresolved line gets no thickness, and nor does a delay that's less than its offset. Any other sample's is the formula's, to the nearest centimeter.
- The new reader never panics, drops no sample, and finds an echo missing exactly where the file marks it so.

## What's only tested or checked
- Finding the crossings, and gathering the votes in each round, are tested against slow models. So is that a line which can be resolved is, and that the order of the files and offsets changes no choice.
- The C module, the positions and delays that the new reader gives, `--max-gap`, the command line and writing the reports are tested, including on a made-up archive with known offsets.
- That the two readers agree is checked on every file that `compare` or `correct` reads.
