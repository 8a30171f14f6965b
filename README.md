# beamplan

Plans a night at a neutron instrument. It expands your samples, temperatures and settings into measurements, adds the empty-holder backgrounds that they need, orders the runs to reduce slow changes, and drops the least important work until the rest fits in your time.

Build it with `stet build`, which writes tmp/main. Then:

    $ tmp/main examples/night.json tmp/plan
    Planned 15 of 16 measurements, with 9 backgrounds.
    It takes 8:36:50 of the 9:00:00 granted: 7:00:00 counting, and 1:36:50 moving and settling.
    Dropped 1 for lack of time, from priority 3 down.
    Run 17 heats the rack enough to change lysozyme for good.

That makes a folder with three files, which are saved together or not at all:

| File | What it has |
|-|-|
| script.txt | The instrument's commands |
| timetable.txt | The summary, when each run starts and ends, and each measurement that was dropped |
| pairs.csv | Each measurement's label beside its background's |

To plan again into the same folder, add `--replace`. A folder that holds anything else is refused, even a file of your own that has one of these names. Don't let another program save into the folder meanwhile, since a file that arrives in the last moment before the plans are swapped is lost with the old one.

The exit code is 0 if the plan was saved, even with work dropped, 1 if nothing fits, owed backgrounds don't fit or nothing is left to do, 2 for a mistake in the command, the file or the log, and 3 if the plan couldn't be saved.

## The experiment's file
It's JSON, and [examples/night.json](examples/night.json) is one to start from. Times are whole seconds, written as `"90s"`, `"20m"` or `"1h30m"`. Temperatures are in kelvin.

| Field | Meaning |
|-|-|
| `granted` | The time that you have |
| `starts_at` | Optional. A time of day for the timetable, which otherwise counts from zero |
| `temperature` | The rack's `start` temperature, its `heating_per_minute` and `cooling_per_minute`, and the time to `settle` after each ramp. An optional `end` is the temperature to [leave the rack at](#leaving-the-rack-at-a-temperature) |
| `slot_change` | The time to put another slot of the rack in the beam |
| `axes` | Each thing that moves between settings, and the time that a move takes. Give its longest |
| `settings` | Each setting's position for every axis, as a number |
| `holders` | Each kind of holder, and the `slot` with an empty one. A background counts for as long as the longest measurement that shares it, or for the holder's optional `count` |
| `samples` | Each sample's `slot`, its `holder`, and a list of what to `measure`. If heating to some temperature or above changes it for good, give that as `irreversible_from` |
| `measure` | Each item asks for all of its `settings` at each of its `kelvin`, for `count` each. `priority` 1 is the most important |

All the samples are taken to share one heated rack. So nothing is heated to a sample's `irreversible_from` until that sample's cooler measurements are done, and from there on its measurements only get warmer.

## The script
Each command finishes before the next begins, and `#` starts a comment. The first run sets the temperature, every axis and the slot.

| Command | What it does |
|-|-|
| `ramp 283 1` | Goes to 283 K at 1 K a minute |
| `wait 300` | Settles for 300 seconds |
| `move detector 8` | Moves an axis |
| `slot 3` | Puts a slot in the beam |
| `count 1200 001_lysozyme_283K_low-q` | Counts for 1200 seconds, and saves the data under that label |

## The order
The order of the runs is found by a search, and may not be the quickest that there is. But **with up to three axes**, no plan is slower than *plain nested loops* over the same runs, or drops the next measurement in line if they'd fit it. Those are the runs, backgrounds included, sorted upward by temperature, slot number and each axis's position, in any one nesting that keeps the rules on heating. That holds with `end` and `--done` too.

With four axes or more, the loops aren't tried, and a plan of hundreds of runs may drop dozens that would have fitted.

## Leaving the rack at a temperature
Without `end`, the script stops at its last count, however hot that is. Add `"end": 295` to the example's `temperature`, and its script finishes with:

    # Closing ramp, from 7:36:10 to 8:31:10
    ramp 295 1

The ramp goes at the heating or cooling rate, with no settling afterwards. It isn't a run, so it has no number and isn't in pairs.csv. The timetable has a row for it, marked `end`. If the last run is at `end` already, there's no closing ramp. Either way, the summary's last line is `The rack is left at 295 K.`

The ramp has to fit in your time, and the summary counts it as moving and settling. So it may cost some work: the example now plans 14 measurements and not 15. It works with `--done` too, and in a log it's an ordinary ramp. If there's nothing to run, no plan is saved, even just to ramp.

`end` has the same range as `start`, and has to be below every sample's `irreversible_from`, even if a log has changed that sample already.

## Carrying on from finished work
Say that the beam trips during the example's third run. Copy the lines that were carried out into a log, done.txt, and change `count` to `lost` where the data is bad:

    ramp 283 1
    wait 300
    move detector 2
    move wavelength 6
    slot 3
    count 1200 001_lysozyme_283K_high-q
    slot 4
    count 600 002_buffer_283K_high-q
    slot 1
    lost 600 003_empty-quartz_283K_high-q  # the beam tripped

Keep your requests, and update `granted`, `start` and any `starts_at`. Here later.json has 8h, 283 K and 21:15.

    $ tmp/main later.json tmp/second --done done.txt
    Planned 13 of 14 measurements, with 9 backgrounds.
    It takes 7:54:10 of the 8:00:00 granted: 6:30:00 counting, and 1:24:10 moving and settling.
    Done already: 2 of 16. Backgrounds reused: 0. Backgrounds owed: 1. Counts not used: 0.
    Dropped 1 for lack of time, from priority 3 down.
    Run 18 heats the rack enough to change lysozyme for good.

The new runs are numbered from 004, and pairs.csv begins with the two finished measurements. After another trip, or another night, add that script's lines to the same log, since a second `--done` is refused. Keep the log outside the plan's folder, since a folder that holds it is refused. Its lines may end in LF, CRLF or a bare CR, in any mixture.

- **The start.** The plan always begins from `start`, since the rack may have cooled. If the log's last ramp is to another temperature, hotter or cooler, the summary says so after "Done already", as in `The log ends at 330 K, but this plan starts from 295 K.` Check `start` then. If it's wrong, so is the first ramp's time, and the night may overrun. A log with no ramp gives no such line.
- **Finished work.** A count matches a run if its label after the number is that run's, and the log had reached that run's temperature and positions. It finishes one measurement that asks for no more seconds: the longest, then the most important, then the first in the file. The counts that are "not used" are those that pairs.csv doesn't name.
- **Lost data.** You can also leave a `count` line as it is, and add a `lost` line with its label further down. That cancels the count, whatever its seconds, just as if you'd changed it to `lost`. This goes for backgrounds too. A count with that label after the `lost` line is a repeat, and is good. Two counts of one label with no `lost` for it between them are refused.
- **Names.** You may move a sample to another slot. But **a sample in a different kind of holder needs a new name.** Labels don't name the holder, so its old counts would be paired with the new holder's backgrounds.
- **Backgrounds.** The plan reuses the latest in the log that's long enough for all the finished and planned measurements that share it. If there's none, one is planned for them all. One that the finished work needs anyway is *owed*, and outranks every priority, even if it means heating a fresh sample.
- **Heating.** Once a ramp in the log reaches a sample's `irreversible_from`, that sample is changed, and `start` may be that high. Its unfinished measurements below the hottest of those ramps and `start` are dropped as "already heated". If you put in an unheated portion, add a line such as `fresh lysozyme` there. Only later ramps count for it, and its finished work stays finished. So if the portion goes into a rack that's still hot, repeat the `ramp` line after `fresh`. **Heating done outside the scripts is only remembered if you add a `ramp` line for it to the log.** A hot `start` counts for that one plan.

## What's proved, and what's tested
The rules below are proved for every experiment, with or without a log, within these limits:
- The proofs start from what was read from your file and found in your log, and end before anything is written out. So if a finished count, a background or a ramp in the log were overlooked, the proofs wouldn't notice.
- They take your file's start temperature, rates and times to be true.
- They don't show that the program always finishes without a crash.

**Backgrounds**
- Finished and planned measurements with the same holder, temperature and setting share a background. Exactly one is planned for them, unless one that's long enough was found in the log. No other is planned.
- A planned background is taken in its empty holder's slot. It counts for that holder's `count`, or else for as long as the longest measurement that shares it asks for.
- For pairs.csv, every finished or planned measurement gets a background that's long enough, at its temperature and setting. A planned background has its holder too. A reused one's holder is taken from its label, which is only tested.

**Heating**
- No run heats a sample irreversibly before that sample's cooler, planned measurements are done.
- Once a logged ramp has changed a sample, nothing is planned for it below that ramp or below `start`, until the log says that it's `fresh`. Nothing else is dropped as already heated.
- If a sample's cooler measurement is dropped for lack of time, only more important work or an owed background may heat that sample irreversibly. A measurement that's too long even alone has no such protection.

**Time, and what's dropped**
- The counts, ramps, settling, moves and any closing ramp add up to no more than the time granted. Each ramp is rounded up to a whole second.
- Each item of `measure` gives one measurement for each of its temperatures with each of its settings, with the item's count and priority. Each measurement is finished, planned or dropped, exactly once, and nothing else is measured.
- A measurement is dropped as too long just when it wouldn't fit even alone, with any closing ramp, and its background unless that can be reused. No plan that keeps the rules above could have held it.
- Nothing is dropped for lack of time while work of a lower priority is planned. If any measurement would fit alone and no background is owed, at least one is planned.
- Work is only dropped for lack of time if adding the most important of it would overrun, in some order that goes from the coolest run to the hottest and, with up to three axes, in all plain nested loops. A cleverer order might still have fitted more. The same goes for giving up because the owed backgrounds don't fit.
- With up to three axes, no plain nested loops over a plan's runs are quicker than the plan, counting any closing ramp.

**The script**
- Before each count, the commands bring the instrument to that run's temperature, positions and slot, and let it settle. Each command has the time that it needs, and each run ramps only to its own temperature. This is proved on a model of the instrument, src/instrument_model.stet.
- With `end`, every script that's saved leaves the rack at that temperature, on the same model. There's a closing ramp just when the last run is at another temperature. It starts as that run ends, and the plan's total is the time at which it ends. That the script, the timetable and the summary each print that time is only tested.
- The script, the pairing table, the timetable's rows and the summary above them are all made from one plan.

**The file and the log**
- A file is refused if a sample to be measured is in an empty holder's slot, or starts at or above its `irreversible_from` when the log hasn't changed it. It's also refused if `end` is at or above any sample's `irreversible_from`.
- A logged count only matches work at its own temperature and setting, and only finishes a measurement that asks for no more seconds.
- A count that's followed by a `lost` line for its label is never taken as finished work or as a background. Recognizing those lines in the log's text is only tested.
- Each new run's number is above every number in the log.

These are only tested:
- Reading the JSON, putting each sample together with its holder, its limit and all of its requests, and writing the three files and the summary. Generated experiments go through the whole command, with fractional temperatures, rates and positions, and with every optional field. A second model of the instrument rehearses the text of each script, and checks the backgrounds, the heating, the time, where the rack is left and what was dropped. Every label, comment, cell and line of the summary has to agree with it.
- Reading the log, following its ramps and moves, and passing all that it shows on to the planner. That includes finding every finished measurement and every background by its label, which measurement a count finishes, and that the background reused is the latest. Generated logs go through the same rehearsal, and are compared with a slow model.
- Which work goes first within one priority, apart from the rule on heating above.
- That the order is a quick one, beyond matching the loops. A full rack of 800 measurements goes through the built program. Of 200 small plans, tried without `end` and with three values of it, at least 190 get the quickest order each time, and none spends over 10% more on changes. With `end`, the order is never slower than the one found for the same runs without it, with the ramp added.
- That a crash, a failing disk or a second command never leaves a mixture of two plans.
- That `--replace` refuses a folder with other files in it, and that a folder with the log in it is refused.

## How long planning takes
These were measured on one core, and a quicker machine may halve them. Trimming is what takes the time, since the runs are put in order again for each number of measurements that's tried.

| Plan | Time |
|-|-|
| 300 measurements that all fit | Usually 0.1 to 2 seconds. The slowest of 200 random plans took 18 |
| 300 measurements, with some dropped | Usually 1 to 12 seconds. The slowest of 100 random plans took two and a half minutes |
| One sample at 100 positions and three temperatures, with `end` and three dropped | 2 to 8 seconds, for one to three axes |
| A full rack of 800, with some dropped | About 5 seconds |
| Choosing 3,000 from 20,000 | About half a minute, or a minute with `end` |
| Choosing 15,000 from 20,000 | About six minutes, without `end` |

With `end`, a plan takes about twice as long as without it, and now and then three times. Reading a log of 20,000 counts takes under a second.
