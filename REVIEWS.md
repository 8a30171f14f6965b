# Reviews

## 2027-01-08, at 9398487
One bug, in the command line. None was found in planning or saving.

### Tried
- The 16 given cases, and README.md's three examples. All are as described.
- 2,500 random experiments, each carried over up to five nights with trips, `lost`, `fresh`, `end` and names that look alike. A separate checker replayed all 9,861 scripts, for the time, the heating, the pairs, the numbers, what was dropped and the closing ramp. None failed. Of the 8,442 with at most 11 runs, 23 missed the quickest order, by at most 6% of the time spent on changes.
- Numbers and times at their limits, repeated JSON keys, and logs that were cut short, doubled, piped or in other encodings.
- Saving through links, into nested and occupied folders, six commands at once, and 156 killed commands. No file was lost, and no two plans were mixed.
- Seven large plans of different shapes, with up to 2,600 runs. The slowest took 8 seconds.

### Bug: with `--done` given twice, the first log is ignored without warning
Input: two nights of the example, each in its own log. The first night heats lysozyme to 350 K, past its limit of 335 K.

    tmp/main examples/night.json tmp/a
    sed 's/^count 1200 001_/lost 1200 001_/' tmp/a/script.txt > tmp/one.txt
    tmp/main examples/night.json tmp/b --done tmp/one.txt
    cp tmp/b/script.txt tmp/two.txt
    tmp/main examples/night.json tmp/c --done tmp/one.txt --done tmp/two.txt

Right answer: exit 2 for a mistake in the command, since README.md asks for one log. Or else use both, which exits 1 with "nothing is left to do", as the two files do when they're joined. A log that the user named mustn't be passed over, since rule 11 in NOTES.md depends on it.

What it did: it exits 0 and saves a script of 8:36:50, which repeats 14 finished measurements. That measures lysozyme at 283 K and 310 K as if it were unheated, and the summary says "Run 43 heats the rack enough to change lysozyme for good". The only hint is "Done already: 1 of 16".

### For the owner to decide
Each of these was seen, and could hurt a user. Most are deliberate. Unless the example is named, `gel` changes for good at 335 K, and asks for 20m at 300 K and at 350 K.

With no warning:
1. **A count that's later marked `lost` stays good.** Log `count 1200 001_gel_300K_near`, and then add `lost 1200 001_gel_300K_near` and don't edit the first line. The measurement is finished, and pairs.csv names the bad data.
2. **A cool count of a changed sample finishes its measurement.** After `ramp 350 2` and `ramp 300 1`, a count of gel at 300 K goes into pairs.csv like any other. The summary says that gel is changed, but not that this count came afterwards.
3. **A new holder under the old sample name gets the wrong background.** Change gel's holder from quartz to `ti`, and its count in quartz is paired with `003_empty-ti_300K_near`.
4. **A log's slots and waits aren't checked.** A count labeled `empty-quartz` is reused as a background though gel's slot was in the beam. A count with no `wait` after its ramp is accepted too.
5. **`start` isn't compared with the log.** With a log that ends at 330 K and `start` left at 295, the first line is `ramp 300 2`, timed at 150 s. Cooling at the file's rate takes 1,800 s, and the plan had 30 s to spare.
6. **A log whose lines end in a bare CR is read as empty,** if it begins with a comment, as every script does. The example's first night is then planned again from run 001. CRLF works.

With a line in the summary:

7. **Trivial work can ruin a sample whose main measurement is too long.** In 3h, ask for 90m at 300 K with priority 1, and 1m at 350 K with priority 9. Only the second is planned, and it changes gel.
8. **An owed background can ruin a fresh portion.** Log a count at 350 K with no background, a ramp to 295 K and `fresh gel`, and grant 80m. The plan is that background alone, which changes the new portion before it's measured at 300 K.
9. **Most of a night can be left idle.** In 9h, ask for 10m at 300 K, 250m at 310 K and 5m at 300 K, with priorities 1, 2 and 3. The plan takes 0:34:10, and the 5m is dropped.
10. **A new or renamed sample takes on the log's earlier heating.** Rename gel, as README.md asks for a new holder, after a ramp to 350 K. Its 300 K work is dropped unless a `fresh` line is added. And an earlier `fresh gel` line now gets the log refused.

## 2027-01-08, a second review, at 6f9e504
One bug, in how much of a large plan is kept. The code is the same as in the review above, so its bug and its list still stand.

### Tried
- The order of plans with 12 to 1,100 runs. 1,600 were compared with plain nested loops, and 1,500 with the same file shuffled or with a sample taken out. Five were planned over a range of times granted. More time never gave fewer measurements.
- The time to plan 300 measurements, in 165 shapes with up to 12 axes, 300 settings or 300 temperatures.
- Editing the file between nights: a new axis, a renamed setting or holder, a longer count, a higher limit and a hotter `start`.
- Options in other orders and forms, odd folder names, the working folder as FOLDER, modes and groups, a full standard output, and other ways to write a time. A log in the plan's folder is refused even through /dev/stdin.

### Bug: with a full rack, dozens of measurements that fit are dropped "for lack of time"
Input: 20 samples at 5 temperatures and 8 settings, with one slow axis and one quick one. Save this as tmp/rack.py:

    import json, sys
    settings = {f"d{d}-a{a}": {"detector": d, "angle": a} for d in (2, 8) for a in (0, 10, 20, 30)}
    ask = {"kelvin": [300, 310, 320, 330, 340], "settings": list(settings), "count": "30s", "priority": 1}
    print(json.dumps({
      "granted": sys.argv[1], "slot_change": "30s", "axes": {"detector": "30m", "angle": "5s"},
      "temperature": {"start": 295, "heating_per_minute": 10, "cooling_per_minute": 2, "settle": "1m"},
      "settings": settings, "holders": {"can": {"slot": 0}},
      "samples": {f"s{i}": {"slot": i, "holder": "can", "measure": [ask]} for i in range(1, 21)}}))

Then:

    for t in 11h 11h10m 12h; do python3 tmp/rack.py $t > tmp/rack.json; tmp/main tmp/rack.json tmp/$t; done

| Granted | What it did | What fits |
|-|-|-|
| 11h | Planned 696 of 800 in 10:16:05, leaving 44 minutes idle | At least 750, since its own plan in the next row takes under 11h |
| 11h10m | Planned 750 in 10:59:50 | |
| 12h | Planned 765 in 11:56:40 | All 800, in 11:33:30 |

The order that takes 11:33:30 is four nested loops, each going upward: detector, temperature, slot, and angle innermost. Written out as a script and given to `--done`, it gets "nothing is left to do", so it has every measurement and background.

Right answer: within a few measurements of the last column. SPEC.md orders the work to reduce slow changes, and drops it only until the plan fits. NOTES.md says that not every number is tried, and README.md puts the cost at "now and then a few more measurements would have fitted". Here it's at least 54 and 35, all of priority 1, and nothing tells the user that they'd have fitted.

It isn't rare for this shape. Of 1,000 such racks with 100 to 1,100 runs, each granted just the time of its best nested loops, 250 lost work and 131 lost more than 20 measurements. The worst lost 141 of 720. None with fewer than 288 measurements lost more than 5.

### For the owner to decide
Each was seen. The numbers go on from the list above.

11. **A hot `start` is forgotten a night later.** A sample changes at 335 K, asks for 350 K and 380 K, and has done 350 K. With `start` at 400, its 380 K work is dropped as already heated, and only another sample's 300 K work is planned. Add that script to the log, and plan again from 295 K. The 380 K work is back, with no word of the 400 K. That's as README.md describes, but against the aim of rule 11 in NOTES.md.
12. **Adding an axis undoes all finished work.** After the example's first night, add an axis with the same position in both settings. The plan takes 8:20:55 where 1:30:40 was left, and four finished measurements of lysozyme are said to be beyond making up. Renaming a setting does the same to its work. The summary's only hint is in "Done already: 0 of 16" and "Counts not used: 24".
13. **Saving changes who can read the plan, with no warning.** A folder that was given to the team's group comes back in the user's own group, whether it was empty or replaced. Files that were made private with `chmod 600` are 644 after `--replace`.
14. **300 measurements can take far longer than README.md's half a second.** A map of one sample over 100 positions at three temperatures, with `end` and a few dropped, took about 6 seconds. Of 120 random plans that had to be trimmed, run four at a time, half took 5 seconds or more. The worst took 97 seconds when run alone, but with 12 axes and 84 hours it isn't a likely night.
15. **If the summary can't be printed, the exit code is 101, though the plan was saved.** Send the output to /dev/full to see it. README.md lists only 0 to 3.
