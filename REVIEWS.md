# Reviews

## 2027-01-09, at 54433e1
**No bug found.** The program followed its written rules in all that I tried. Some of those rules can give a wrong thickness with no warning, and they're listed below for the owner.

### What I tried, on the built program
- 10,000 drawn surveys, against an exact model that I wrote for this review. They had stops, overlaps, touches, missing echoes, copies, campaigns, ties, markers, and positions and delays near their limits. The rows of all four reports and the printed lines agreed every time.
- 26 markers, 45 odd CSVs for `pack`, options that were repeated or lacked a value, names with quotes, line breaks or bad UTF-8, and both examples in README.md.
- Files that were empty, cut short, doubled, linked, piped in or emptied during a run, `dump` piped into `pack`, and outputs aimed at an input.
- Two runs into one folder at once, runs killed while writing, and writes that failed. No input was harmed, and no folder mixed two runs.
- One line of 10 million samples (2 s), and 30,000 lines in a chain (3 s, or 7 s as 10,000 campaigns).

### For the owner to decide, worst first
Samples are written as `x_m,y_m,delay_ns`. Each run is `correct --offset 0 --offset 400 --tolerance 50 --reports r --trusted t.icr`, with more as shown, and t is `0,0,10000 9000,0,10000`.

1. **A misfiled line can be hidden by the lines that it misled.** Add `--campaign old a.icr b.icr m.icr --others d.icr e.icr`, with:

       a  1000,-50,10400   1000,50,10400
       b  2000,-50,10400   2000,50,10400
       m  3000,-50,10000   3000,3000,10000
       d  2900,1000,10000  3100,1000,10000
       e  2900,2000,10000  3100,2000,10000

   The ice is 842.50 m thick throughout, and m agrees exactly with the trusted line. But m gets its campaign's 400 and passes that to d and e, so all three say `808.80,ok`. Then d and e count in m's favor: its `estimate_ns` is 400, the same as its offset, and nothing is disputed. README.md's advice was to look for an estimate that's far from the offset, which misses this. The only trace is the one crossing of m and t, which `contradicts`. Should a line's estimate and dispute leave out the lines that got their offset from it?
2. **A trimmed or reversed copy votes again.** Take p as `1000,-50,10000 1000,50,10000`, and add `--min-votes 2 --campaign old p.icr`. That gives `too_few`. Name a reversed copy of p too, and the campaign takes 0 on that one crossing, with no notice of a copy. Likewise, `--campaign old p.icr b.icr` gives `no_fit`, but takes 0 once it also has a copy of p with one more sample. Should files that share a run of samples be pointed out?
3. **By default, a gap of any length is evidence.** Under `--others`, the line `1000,-50000,10000 1000,50000,10800` gets 400 and isn't disputed, though its nearest sample is 50 km from t. A file with a break in its recording could do this. `--max-gap 100` leaves it unresolved. Should there be a default?
4. **Only the last echo of a stop counts.** A line that stood on t for the delays 10000, 10000, 10000 and 10400 gets 400, and isn't disputed. NOTES.md no longer asks about this, so it may be settled.
5. **A disputed line's thicknesses are `ok`.** A line that one place settled at 400, and three later ones put at 0, keeps 400. That's printed and is in lines.csv, but a tool that reads only thickness.csv can't tell.
6. **A forgotten campaign name drops a file.** `--campaign a.icr b.icr`, as `--campaign old/*.icr` would give, takes a.icr as the name. It exits with 0, and a's samples are in no report. The only sign is the printed `campaign a.icr: …`. Should a name that's also a survey file be refused?
7. **Two parked radars can use up the memory.** Two files of 20,000 and 5,000 samples (250 KB in all), whose positions flicker between the same two points 0.1 m apart, took 28 s and 7.6 GB, and wrote a crossings.csv of 5 GB. Doubling both files takes four times as much, all for one vote.
8. **Markers.** `--no-data 9999` and `99999` exit with 2, though the ticket allows any number. That's the open question in NOTES.md. `9999999` is accepted, and could be a real `delay_ns`, though the status tells the two apart.
9. **A run that fails while writing loses the old reports.** After a failed write the folder was empty. After Ctrl-C it had only a hidden, partly written file, which the next run cleared.
