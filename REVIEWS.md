# Reviews

## 2027-01-09, at 54433e1
**No bug found.** The program followed its written rules in all that I tried. Some of those rules can give a wrong thickness with no warning, and they're listed below for the owner.

### What I tried, on the built program
- 10,000 drawn surveys, against an exact model that I wrote for this review. They had stops, overlaps, touches, missing echoes, copies, campaigns, ties, markers, and positions and delays near their limits. The rows of all four reports and the printed lines agreed every time.
- 26 markers, 45 odd CSVs for `pack`, options that were repeated or lacked a value, names with quotes, line breaks or bad UTF-8, and both examples in README.md.
- Files that were empty, cut short, doubled, linked, piped in or emptied during a run, `dump` piped into `pack`, and outputs aimed at an input.
- Two runs into one folder at once, runs killed while writing, and writes that failed. No input was harmed, and no folder mixed two runs.
- One line of 10 million samples (2 s), and 30,000 lines in a chain (3 s, or 7 s as 10,000 campaigns).

### For the owner to decide, worst first
Samples are written as `x_m,y_m,delay_ns`. Each run is `correct --offset 0 --offset 400 --tolerance 50 --reports r --trusted t.icr`, with more as shown, and t is `0,0,10000 9000,0,10000`.

1. **A misfiled line can be hidden by the lines that it misled.** Add `--campaign old a.icr b.icr m.icr --others d.icr e.icr`, with:

       a  1000,-50,10400   1000,50,10400
       b  2000,-50,10400   2000,50,10400
       m  3000,-50,10000   3000,3000,10000
       d  2900,1000,10000  3100,1000,10000
       e  2900,2000,10000  3100,2000,10000

   The ice is 842.50 m thick throughout, and m agrees exactly with the trusted line. But m gets its campaign's 400 and passes that to d and e, so all three say `808.80,ok`. Then d and e count in m's favor: its `estimate_ns` is 400, the same as its offset, and nothing is disputed. README.md's advice was to look for an estimate that's far from the offset, which misses this. The only trace is the one crossing of m and t, which `contradicts`. Should a line's estimate and dispute leave out the lines that got their offset from it?
2. **A trimmed or reversed copy votes again.** Take p as `1000,-50,10000 1000,50,10000`, and add `--min-votes 2 --campaign old p.icr`. That gives `too_few`. Name a reversed copy of p too, and the campaign takes 0 on that one crossing, with no notice of a copy. Likewise, `--campaign old p.icr b.icr` gives `no_fit`, but takes 0 once it also has a copy of p with one more sample. Should files that share a run of samples be pointed out?
3. **By default, a gap of any length is evidence.** Under `--others`, the line `1000,-50000,10000 1000,50000,10800` gets 400 and isn't disputed, though its nearest sample is 50 km from t. A file with a break in its recording could do this. `--max-gap 100` leaves it unresolved. Should there be a default?
4. **Only the last echo of a stop counts.** A line that stood on t for the delays 10000, 10000, 10000 and 10400 gets 400, and isn't disputed. NOTES.md no longer asks about this, so it may be settled.
5. **A disputed line's thicknesses are `ok`.** A line that one place settled at 400, and three later ones put at 0, keeps 400. That's printed and is in lines.csv, but a tool that reads only thickness.csv can't tell.
6. **A forgotten campaign name drops a file.** `--campaign a.icr b.icr`, as `--campaign old/*.icr` would give, takes a.icr as the name. It exits with 0, and a's samples are in no report. The only sign is the printed `campaign a.icr: …`. Should a name that's also a survey file be refused?
7. **Two parked radars can use up the memory.** Two files of 20,000 and 5,000 samples (250 KB in all), whose positions flicker between the same two points 0.1 m apart, took 28 s and 7.6 GB, and wrote a crossings.csv of 5 GB. Doubling both files takes four times as much, all for one vote.
8. **Markers.** `--no-data 9999` and `99999` exit with 2, though the ticket allows any number. That's the open question in NOTES.md. `9999999` is accepted, and could be a real `delay_ns`, though the status tells the two apart.
9. **A run that fails while writing loses the old reports.** After a failed write the folder was empty. After Ctrl-C it had only a hidden, partly written file, which the next run cleared.

## 2027-01-09, a second review, at a8c6fd3
**One bug found, of speed.** I found no answer that breaks a written rule. I looked where the review above didn't.

### The bug: one unresolved line turns 12 seconds into nearly 5 minutes
**Input.** A traverse of 2,000 km was saved in pieces, and was later driven back with another radar, in one file. That's 4,001 lines and 20 million samples, the size for which README.md gives 7 seconds. Sample `i` is at x = 0.2 × `i` m and y = 0.

- `K.icr`, for K from 0 to 3999, has the samples from 2500 × K to 2500 × (K + 1), with the delay 20000. So each piece ends where the next begins.
- `back.icr` has the samples from 10,000,000 down to 0, with the delay 20700.

Pack those, and run:

    tmp/main correct --offset 0 --offset 400 --offset -250 --tolerance 50 --reports r \
      --trusted 0.icr --others $(seq -f %g.icr 1 3999) back.icr

**The right answer** is `1 trusted, 3999 corrected, 1 unresolved`, in seconds. With `--offset 700` added, the program finds the same crossings, settles back.icr and writes all four reports in 12 s. Leaving an offset out is ordinary use, since README.md offers the reports as the way to find one that you didn't list. The only slow case that it warns of is two parked radars.

**The program** gave that answer after 282 s, and printed nothing until then.

It doesn't depend on the two paths being the same. Below, both wander at random by up to 0.5 m, and the delays by up to 20 ns. The slowdown grows with the number of pieces, so it takes a chain of thousands to reach minutes.

| Pieces | Samples in each | With `--offset 700` | Without it | Without it, and back.icr in a campaign |
|-|-|-|-|-|
| 1,000 | 1,000 | 1 s | 4 s | 3 s |
| 2,000 | 1,000 | 2 s | 16 s | 11 s |
| 4,000 | 2,500 | 9 s | 188 s | not tried |

### What else I tried, on the built program
- 300 drawn surveys of long, winding lines with stops and overlaps, against an exact search of every pair of legs. All 43,860 rows of crossings.csv had the same samples, positions and delays.
- `compare` on one file of 200 million samples (15 s). `correct` on 2,000 flights from one base, on two nested spirals, on lines with lost GPS fixes, and with 5,000 offsets (each under 10 s). 1,000 diagonal lines that ran only 0.7 m apart took 39 s, which I don't take for a real survey.
- About 100 CSVs, with extra and reordered columns, other line endings, exponents and other tools' words for no value, and 36 odd command lines.
- Report folders that were reached through `..` or a link, or had odd names, a report that was a link, closed and full outputs, and the program run through a link or without its C module. No input was harmed.

### For the owner to decide, worst first
These follow the rules, but could hurt. The notation, the command and t are those of the review above.

1. **A camp still outvotes a line, if several files pass through it.** The line `1000,-50,10000 1000,50,10000 2000,50,10400 2000,-50,10400 3000,-50,10400 3000,50,10400` has bad picks at a camp at x = 1000, and rightly gets 400. Also trust two short lines at that camp, `990,5,10000 1010,5,10000` and `990,10,10000 1010,10,10000`. It now gets 0, by 3 votes to 2, and its good echoes say `876.20,ok` for 842.50. Only t is called disputed. With the three trusted lines joined in one file, it gets 400 again. The ticket asked for this, but many lines start at a camp. Should one spot have one vote, whichever lines cross there?
2. **A lost GPS fix joins lines that never met, even with `--max-gap`.** Trust `500000,0,10000 0,0,10000 502000,0,10000` in place of t, and add `--max-gap 100 --others v.icr`, where v is `0,800000,10000 0,0,10400 0,802000,10000`. They're over 900 km apart, but each logged one lost fix as `0,0`. So v gets 400 and says `808.80,ok` for 842.50, with nothing disputed. Should a sample count if it's further than `--max-gap` from both of its neighbors?
3. **A line that comes back to a spot votes there again.** `1000,-50,10000 1000,50,10000 2000,50,10400 2000,-50,10400 1000,-50,10000 1000,50,10000` crosses t at two spots, which disagree. It meets `--min-votes 3` and gets 0, since the second lap's crossing at `1000.0,0.0` is a new place. Only t is called disputed.
4. **Ditto marks in a notes column make `pack` drop samples.** Under the header `x_m,y_m,delay_ns,note`, take the rows `0,0,1,"`, `1,0,2,`, `2,0,3,"` and `3,0,4,`. It packs only the first and the last, prints nothing and exits with 0. That's valid CSV, in which the two marks quote the rows between them. Should `pack` refuse a cell with a line break, or print its count of samples?
5. **Just short of a stop, its first echo counts.** `1000,-50,10000 1000,0.1,10400 1000,0.1,10000 1000,0.1,10000 1000,50,10000` stood 0.1 m past t, and only its first echo there is wrong. It gets 400, with nothing disputed. So README.md's "only its last sample speaks for the spot" doesn't cover a crossing on the way in.
6. **A campaign can contradict its own trusted file.** With a as above, `--campaign new t.icr a.icr` prints `campaign new: offset 400, 1 of 1 corrected`, though t was filed under that instrument and has no offset. Should that be pointed out?
7. **A missing echo that's written as `0` becomes `0.00,ok`** on a trusted line. `pack` refuses `-1`, `NaN` and `NA`, but can't tell this one.
8. **`pack` refuses the position `1e+05`,** which is how R writes 100000, as not "a number with at most 1 decimal places". It accepts the same text as a delay.
