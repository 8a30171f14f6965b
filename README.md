# beamplan

beamplan plans a night at a neutron instrument. You tell it your samples, what you want to measure and how many hours you have. It adds the backgrounds that those measurements need, which are runs on an empty holder under the same conditions. It puts the runs in an order that avoids slow changes, and drops the least important work until the rest fits. Then it writes the script for the instrument.

## Planning a night
Build the program with `stet build`, which writes tmp/main. Run the examples on this page from the project's top folder, in the order that they appear.

Describe your experiment in a JSON file. You can start from [examples/night.json](examples/night.json), which grants nine hours to three samples. This is one of them:

    "lysozyme": {"slot": 3, "holder": "quartz", "irreversible_from": 335, "measure": [
      {"kelvin": [283, 310, 350], "settings": ["high-q", "low-q"], "count": "20m", "priority": 1}
    ]},

That asks for six measurements of 20 minutes, one for each temperature at each setting. It also says that heating to 335 K changes the sample for good. Give beamplan the file and a folder for the plan, and it prints a summary:

    $ tmp/main examples/night.json tmp/plan
    Planned 15 of 16 measurements, with 9 backgrounds.
    It takes 8:36:50 of the 9:00:00 granted: 7:00:00 counting, and 1:36:50 moving and settling.
    Dropped 1 for lack of time, from priority 3 down.
    Run 17 heats the rack enough to change lysozyme for good.

The folder now has three files:
- **script.txt** has [the commands](#the-script) to give the instrument.
- **timetable.txt** has the summary, the time at which each run starts and ends, and each measurement that was dropped.
- **pairs.csv** tells you which background goes with each measurement.

Each run's data is saved under a label, and pairs.csv names the runs by those labels:

    $ head -n 3 tmp/plan/pairs.csv
    measurement,background,sample,holder,kelvin,setting,measurement_seconds,background_seconds
    001_lysozyme_283K_high-q,003_empty-quartz_283K_high-q,lysozyme,quartz,283,high-q,1200,600
    002_buffer_283K_high-q,003_empty-quartz_283K_high-q,buffer,quartz,283,high-q,600,600

If the night is cut short, or you get another, you can [carry on from the finished work](#carrying-on-from-finished-work). Before you rely on a plan, see [what's proved and what's only tested](#whats-proved-and-whats-only-tested).

### The experiment's file
Times are whole seconds, written as `"90s"`, `"20m"` or `"1h30m"`. Temperatures are in kelvin.

| Field | Meaning |
|-|-|
| `granted` | This is the time that you have. |
| `starts_at` | This is the time of day at which the timetable begins. If you leave it out, the timetable counts from zero. |
| `temperature` | Give the rack's `start` temperature, its `heating_per_minute` and `cooling_per_minute`, and the time to `settle` after each ramp. You may add an `end` to [leave the rack at](#leaving-the-rack-at-a-temperature). |
| `slot_change` | This is the time that it takes to put another slot of the rack in the beam. |
| `axes` | Name each thing that moves between settings, and give the time of its longest move. |
| `settings` | Name each setting, and give its position on every axis as a number. |
| `holders` | Name each kind of holder, and give the `slot` that has an empty one. Its backgrounds count for as long as the longest measurement that shares them, unless you give the holder a `count`. |
| `samples` | Name each sample, and give its `slot`, its `holder` and a list of what to `measure`. If heating to some temperature or above changes it for good, give that as `irreversible_from`. |
| `measure` | Each item asks for all of its `settings` at each of its `kelvin`, for `count` each. A `priority` of 1 is the most important. |

All the samples are taken to share one heated rack. So nothing is heated to a sample's `irreversible_from` until that sample's cooler measurements are done, and from there on its measurements only get warmer.

### The script
Each command finishes before the next begins, and `#` starts a comment. The first run sets the temperature, every axis and the slot.

| Command | What it does |
|-|-|
| `ramp 283 1` | It goes to 283 K at 1 K a minute. |
| `wait 300` | It settles for 300 seconds. |
| `move detector 8` | It moves an axis. |
| `slot 3` | It puts a slot in the beam. |
| `count 1200 001_lysozyme_283K_high-q` | It counts for 1200 seconds, and saves the data under that label. |

### The order of the runs
The order is found by a search, and may not be the quickest that there is. With up to three axes, the search also tries all *plain nested loops*. Those are the runs, backgrounds included, sorted upward by temperature, slot number and each axis's position, in any one nesting that keeps the rules on heating.

With four axes or more, the loops aren't tried, and a plan of hundreds of runs may drop dozens that would have fitted.

### Leaving the rack at a temperature
The script normally stops at its last count, however hot that is. If you add an `end` to `temperature`, the script finishes with a closing ramp:

    $ sed 's/"start": 295/"start": 295, "end": 295/' examples/night.json > tmp/closed.json
    $ tmp/main tmp/closed.json tmp/closed
    Planned 14 of 16 measurements, with 8 backgrounds.
    It takes 8:31:10 of the 9:00:00 granted: 6:00:00 counting, and 2:31:10 moving and settling.
    Dropped 2 for lack of time, from priority 3 down.
    Run 15 heats the rack enough to change lysozyme for good.
    The rack is left at 295 K.
    $ tail -n 2 tmp/closed/script.txt
    # Closing ramp, from 7:36:10 to 8:31:10
    ramp 295 1

The ramp has to fit in your time, so here it costs one measurement. It goes at the heating or cooling rate, with no settling afterwards, and the summary counts it as moving and settling. It isn't a run, so it has no number and isn't in pairs.csv, but the timetable has a row for it, marked `end`.

If the last run is at `end` already, there's no closing ramp, though the summary still says where the rack is left. If there's nothing to run, no plan is saved, even just to ramp.

`end` has to be below every sample's `irreversible_from`, even if that sample has nothing to measure or is changed already.

### Saving
The three files are saved together or not at all. To plan again into the same folder, add `--replace`. A folder that holds anything but a plan is refused, even if that's a file of your own with one of the three names.

Saving swaps in a whole new folder, which has these limits:
- You can't give `.` as the folder. It's refused with exit code 3.
- Saving resets the folder's group and the files' modes, so set them again if you had changed them.
- If another program saves a file into the folder in the last moment before the swap, that file is lost with the old plan.

| Exit code | Meaning |
|-|-|
| 0 | The plan was saved, though some work may have been dropped. |
| 1 | Nothing fits, the [owed backgrounds](#backgrounds) don't fit, or nothing is left to do. |
| 2 | There's a mistake in the command, the file or the log. |
| 3 | The plan couldn't be saved. |
| 101 | The summary couldn't be printed, though the plan was saved. A crash gives this code too. |

## Carrying on from finished work
Say that the beam trips during the example's third run. Copy the lines of the script that were carried out into a log, and change `count` to `lost` where the data is bad:

    $ cat examples/done.txt
    ramp 283 1
    wait 300
    move detector 2
    move wavelength 6
    slot 3
    count 1200 001_lysozyme_283K_high-q
    slot 4
    count 600 002_buffer_283K_high-q
    slot 1
    lost 600 003_empty-quartz_283K_high-q  # the beam tripped

In the experiment's file, keep all your requests, and update `granted`, `start` and any `starts_at`. [examples/later.json](examples/later.json) has eight hours, from 283 K at 21:15. Then plan again, and name the log with `--done`:

    $ tmp/main examples/later.json tmp/second --done examples/done.txt
    Planned 13 of 14 measurements, with 9 backgrounds.
    It takes 7:54:10 of the 8:00:00 granted: 6:30:00 counting, and 1:24:10 moving and settling.
    Done already: 2 of 16. Backgrounds reused: 0. Backgrounds owed: 1. Counts not used: 0.
    Dropped 1 for lack of time, from priority 3 down.
    Run 18 heats the rack enough to change lysozyme for good.

The new runs are numbered from 004, and pairs.csv begins with the two finished measurements. The counts that are "not used" are those that aren't marked lost, and that pairs.csv doesn't name.

### Keeping the log
- Use one log for the whole experiment, since a second `--done` is refused. After another trip or another night, add that script's lines to it, including any closing ramp.
- Keep it outside the plan's folder, since a folder that holds it is refused.
- Its lines may end in LF, CRLF or a bare CR, in any mixture.

### The start temperature
The plan always begins from `start`, since the rack may have cooled. If the log's last ramp is to another temperature, the summary says so, as in `The log ends at 330 K, but this plan starts from 295 K.` Check `start` when you see that. If it's wrong, so is the first ramp's time, and the night may overrun.

### Finished work
A count in the log matches a run if it has that run's label, apart from the number, and the log had reached that run's temperature and positions. The count's `wait` isn't checked. Nor is its slot, unless labels are alike, as when a sample is called `empty-quartz` and a holder is called `quartz`.

Each count finishes one measurement that asks for no more seconds than were counted. If there's a choice, it finishes the longest, then the most important, and then the first in the file.

### Lost data
If you find out later that data is bad, you can leave its `count` line as it is, and add a `lost` line with the same label further down. That cancels the count, whether it was a measurement or a background, and whatever seconds the `lost` line gives.

Copy the label exactly. **A `lost` line with a mistyped label cancels nothing, and there's no warning.**

A count with that label after the `lost` line is a repeat, and is good. Two counts of one label are refused if there's no `lost` line for it between them.

### Backgrounds
The plan reuses the latest background in the log that's long enough for all the finished and planned measurements that share it. If there's none, one is planned for them all.

A background is *owed* if the finished work needs it and the log doesn't have it. It outranks every priority, even if it means heating a fresh sample.

### Samples that have been heated
Once a ramp in the log reaches a sample's `irreversible_from`, that sample is changed, and only then may `start` be that high. Its unfinished measurements are dropped as "already heated" if they're cooler than the hottest such ramp, or than `start`.

If you put in an unheated portion, add a line such as `fresh lysozyme` at that point in the log. Only later ramps count for that sample, and its finished work stays finished. If the portion goes into a rack that's still hot, repeat the `ramp` line after `fresh`.

**Heating that's done outside the scripts is only remembered if you add a `ramp` line for it to the log.** A hot `start` counts for that one plan.

### Changing the file between nights
- You may move a sample to another slot.
- **A sample in a different kind of holder needs a new name.** Labels don't name the holder, so its old counts would be paired with the new holder's backgrounds.
- After earlier heating, a new or renamed sample needs a `fresh` line. Otherwise it's taken to have been through every ramp in the log.
- Adding an axis undoes all the finished work, and renaming a setting undoes the work at that setting, because the log's counts no longer match.

## What's proved, and what's only tested
A proof covers every experiment, with or without a log, while a test only tries some. The proofs have these limits:
- The proofs start from what was read from your file and found in your log, and end before anything is written out. So if a finished count, a background or a ramp in the log were overlooked, the proofs wouldn't notice.
- They take your file's start temperature, rates and times to be true.
- They don't show that the program always finishes without a crash.

### Proved about backgrounds
- Finished and planned measurements with the same holder, temperature and setting share a background. Exactly one is planned for them, unless one that's long enough was found in the log. No other is planned.
- A planned background is taken in its empty holder's slot. It counts for that holder's `count`, or else for as long as the longest measurement that shares it asks for.
- For pairs.csv, every finished or planned measurement gets a background that's long enough, at its temperature and setting. A planned background has its holder too. A reused one's holder is taken from its label, which is only tested.

### Proved about heating
- No run heats a sample irreversibly before that sample's cooler, planned measurements are done.
- Once a logged ramp has changed a sample, nothing is planned for it below that ramp or below `start`, until the log says that it's `fresh`. Nothing else is dropped as already heated.
- If a sample's cooler measurement is dropped for lack of time, only more important work or an owed background may heat that sample irreversibly. A measurement that's too long even alone has no such protection.

### Proved about time, and what's dropped
- The counts, ramps, settling, moves and any closing ramp add up to no more than the time granted. Each ramp is rounded up to a whole second.
- Each item of `measure` gives one measurement for each of its temperatures with each of its settings, with the item's count and priority. Each measurement is finished, planned or dropped, exactly once, and nothing else is measured.
- A measurement is dropped as too long just when it wouldn't fit even alone, with any closing ramp, and its background unless that can be reused. No plan that keeps the rules above could have held it.
- Nothing is dropped for lack of time while work of a lower priority is planned. If any measurement would fit alone and no background is owed, at least one is planned.
- Work is only dropped for lack of time if adding the most important of it would overrun, in some order that goes from the coolest run to the hottest and, with up to three axes, in all plain nested loops. A cleverer order might still have fitted more. The same goes for giving up because the owed backgrounds don't fit.
- With up to three axes, no plain nested loops over a plan's runs are quicker than the plan, counting any closing ramp.

### Proved about the script
- Before each count, the commands bring the instrument to that run's temperature, positions and slot, and let it settle. Each command has the time that it needs, and each run ramps only to its own temperature. This is proved on a model of the instrument, src/instrument_model.stet.
- With `end`, every script that's saved leaves the rack at that temperature, on the same model. There's a closing ramp just when the last run is at another temperature. It starts as that run ends, and the plan's total is the time at which it ends. That the script, the timetable and the summary each print that time is only tested.
- The script, the pairing table, the timetable's rows and the summary above them are all made from one plan.

### Proved about the file and the log
- A file is refused if a sample is in an empty holder's slot, or starts at or above its `irreversible_from` when the log hasn't changed it. It's also refused if `end` is at or above any sample's `irreversible_from`.
- A logged count only matches work at its own temperature and setting, and only finishes a measurement that asks for no more seconds.
- A count that's followed by a `lost` line for its label is never taken as finished work or as a background. Recognizing those lines in the log's text is only tested.
- Each new run's number is above every number in the log.

### Only tested
- **Reading the file and writing the plan** are tested on generated experiments, which go through the whole command. That covers putting each sample together with its holder, its limit and all of its requests. The experiments have fractional temperatures, rates and positions, and every optional field. A second model of the instrument rehearses the text of each script, and checks the backgrounds, the heating, the time, where the rack is left and what was dropped. Every label, comment, cell and line of the summary has to agree with it.
- **Reading the log** is tested on generated logs, which go through the same rehearsal and are compared with a slow model. That covers following its ramps and moves, finding every finished measurement and background by its label, choosing the measurement that a count finishes, and reusing the latest background.
- **Which work is dropped first within one priority** is only tested, apart from the rule on heating above.
- **How quick the order is** is only tested, beyond matching the loops. A full rack of 800 measurements goes through the built program. Of 200 small plans, tried without `end` and with three values of it, at least 190 get the quickest order each time, and none spends over 10% more on changes. With `end`, the order is never slower than the one found for the same runs without it, with the ramp added.
- **Saving** is tested with crashes, a failing disk and a second command, none of which may leave a mixture of two plans. Tests also check that a folder is refused if it holds other files or the log.

## How long planning takes
These were measured on one core, and a quicker machine may halve them. Trimming is what takes the time, since the runs are put in order again for each number of measurements that's tried.

| Plan | Time |
|-|-|
| 300 measurements that all fit | Usually 0.1 to 2 seconds. The slowest of 200 random plans took 18 |
| 300 measurements, with some dropped | Usually 1 to 12 seconds. The slowest of 100 random plans took two and a half minutes |
| One sample at 100 positions and three temperatures, with `end` and three dropped | 2 to 8 seconds, for one to three axes |
| A full rack of 800, with some dropped | About 5 seconds |
| Choosing 3,000 from 20,000 | About half a minute, or a minute with `end` |
| Choosing 15,000 from 20,000 | About six minutes, without `end` |

With `end`, a plan takes about twice as long as without it, and now and then three times. Reading a log of 20,000 counts takes under a second.
