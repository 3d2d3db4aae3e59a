# Notes

## Open questions
- **What is the real file format?** SPEC.md gives none and has the builder write the C module, so the format is ours. If an archive already exists, both readers have to follow its layout instead.
- **Do the trusted lines have no offset?** They're never adjusted, so we take their delays as true, and every offset is relative to them.
- **How much agreement is enough?** We ask that more than half of a line's usable crossings support an offset, and that no other offset does as well. So a single crossing can settle a line.
- **Should a choice be taken back when lines that are settled later contradict it?** We keep it, since it rests on lines that are nearer to a trusted one, and report the contradictions.

## Rules that must always hold
1. A trusted line is never adjusted.
2. Every other line gets at most one offset, and it's one of the known ones.
3. A line with no chain of crossings to a trusted one stays unresolved, and gets no thickness.
4. A missing echo never becomes a thickness, not even zero.
5. A missing echo is never evidence for or against an offset.
6. The new reader gives the same raw values as the old one, and refuses the same files.
7. The order in which I name the files or the offsets doesn't change any choice.
