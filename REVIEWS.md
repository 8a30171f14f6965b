# Reviews

## 2027-01-08, at 9398487
One bug, in the command line. None was found in planning or saving.

### Tried
- The 16 given cases, and README.md's three examples. All are as described.
- 2,500 random experiments, each carried over up to five nights with trips, `lost`, `fresh`, `end` and names that look alike. A separate checker replayed all 9,861 scripts, for the time, the heating, the pairs, the numbers, what was dropped and the closing ramp. None failed. Of the 8,442 with at most 11 runs, 23 missed the quickest order, by at most 6% of the time spent on changes.
- Numbers and times at their limits, repeated JSON keys, and logs that were cut short, doubled, piped or in other encodings.
- Saving through links, into nested and occupied folders, six commands at once, and 156 killed commands. No file was lost, and no two plans were mixed.
- Seven large plans of different shapes, with up to 2,600 runs. The slowest took 8 seconds.

### Bug: with `--done` given twice, the first log is ignored without warning
Input: two nights of the example, each in its own log. The first night heats lysozyme to 350 K, past its limit of 335 K.

    tmp/main examples/night.json tmp/a
    sed 's/^count 1200 001_/lost 1200 001_/' tmp/a/script.txt > tmp/one.txt
    tmp/main examples/night.json tmp/b --done tmp/one.txt
    cp tmp/b/script.txt tmp/two.txt
    tmp/main examples/night.json tmp/c --done tmp/one.txt --done tmp/two.txt

Right answer: exit 2 for a mistake in the command, since README.md asks for one log. Or else use both, which exits 1 with "nothing is left to do", as the two files do when they're joined. A log that the user named mustn't be passed over, since rule 11 in NOTES.md depends on it.

What it did: it exits 0 and saves a script of 8:36:50, which repeats 14 finished measurements. That measures lysozyme at 283 K and 310 K as if it were unheated, and the summary says "Run 43 heats the rack enough to change lysozyme for good". The only hint is "Done already: 1 of 16".

### For the owner to decide
Each of these was seen, and could hurt a user. Most are deliberate. Unless the example is named, `gel` changes for good at 335 K, and asks for 20m at 300 K and at 350 K.

With no warning:
1. **A count that's later marked `lost` stays good.** Log `count 1200 001_gel_300K_near`, and then add `lost 1200 001_gel_300K_near` and don't edit the first line. The measurement is finished, and pairs.csv names the bad data.
2. **A cool count of a changed sample finishes its measurement.** After `ramp 350 2` and `ramp 300 1`, a count of gel at 300 K goes into pairs.csv like any other. The summary says that gel is changed, but not that this count came afterwards.
3. **A new holder under the old sample name gets the wrong background.** Change gel's holder from quartz to `ti`, and its count in quartz is paired with `003_empty-ti_300K_near`.
4. **A log's slots and waits aren't checked.** A count labeled `empty-quartz` is reused as a background though gel's slot was in the beam. A count with no `wait` after its ramp is accepted too.
5. **`start` isn't compared with the log.** With a log that ends at 330 K and `start` left at 295, the first line is `ramp 300 2`, timed at 150 s. Cooling at the file's rate takes 1,800 s, and the plan had 30 s to spare.
6. **A log whose lines end in a bare CR is read as empty,** if it begins with a comment, as every script does. The example's first night is then planned again from run 001. CRLF works.

With a line in the summary:

7. **Trivial work can ruin a sample whose main measurement is too long.** In 3h, ask for 90m at 300 K with priority 1, and 1m at 350 K with priority 9. Only the second is planned, and it changes gel.
8. **An owed background can ruin a fresh portion.** Log a count at 350 K with no background, a ramp to 295 K and `fresh gel`, and grant 80m. The plan is that background alone, which changes the new portion before it's measured at 300 K.
9. **Most of a night can be left idle.** In 9h, ask for 10m at 300 K, 250m at 310 K and 5m at 300 K, with priorities 1, 2 and 3. The plan takes 0:34:10, and the 5m is dropped.
10. **A new or renamed sample takes on the log's earlier heating.** Rename gel, as README.md asks for a new holder, after a ramp to 350 K. Its 300 K work is dropped unless a `fresh` line is added. And an earlier `fresh gel` line now gets the log refused.
