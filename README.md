# beamplan

Plans a night at a neutron instrument. It expands your samples, temperatures and settings into measurements, adds the empty-holder backgrounds that they need, orders the runs to reduce slow changes, and drops the least important work until the rest fits in your time.

Build it with `stet build`, which writes tmp/main. Then:

    $ tmp/main examples/night.json tmp/plan
    Planned 15 of 16 measurements, with 9 backgrounds.
    It takes 8:36:50 of the 9:00:00 granted: 7:00:00 counting, and 1:36:50 moving and settling.
    Dropped 1 for lack of time, from priority 3 down.
    Run 17 heats the rack enough to change lysozyme for good.

That makes a folder with three files, which are saved together or not at all:

| File | What it has |
|-|-|
| script.txt | The instrument's commands |
| timetable.txt | The summary, when each run starts and ends, and each measurement that was dropped |
| pairs.csv | Each measurement's label beside its background's |

To plan again into the same folder, add `--replace`. A folder that holds anything else is refused, even a file of your own that has one of these names. Don't let another program save into the folder meanwhile, since a file that arrives in the last moment before the plans are swapped is lost with the old one.

The exit code is 0 if the plan was saved, even with work dropped, 1 if no measurement fits, 2 for a mistake in the command or the file, and 3 if the plan couldn't be saved.

## The experiment's file
It's JSON, and [examples/night.json](examples/night.json) is one to start from. Times are whole seconds, written as `"90s"`, `"20m"` or `"1h30m"`. Temperatures are in kelvin.

| Field | Meaning |
|-|-|
| `granted` | The time that you have |
| `starts_at` | Optional. A time of day for the timetable, which otherwise counts from zero |
| `temperature` | The rack's `start` temperature, its `heating_per_minute` and `cooling_per_minute`, and the time to `settle` after each ramp |
| `slot_change` | The time to put another slot of the rack in the beam |
| `axes` | Each thing that moves between settings, and the time that a move takes. Give its longest |
| `settings` | Each setting's position for every axis, as a number |
| `holders` | Each kind of holder, and the `slot` with an empty one. A background counts for as long as the longest measurement that shares it, or for the holder's optional `count` |
| `samples` | Each sample's `slot`, its `holder`, and a list of what to `measure`. If heating to some temperature or above changes it for good, give that as `irreversible_from` |
| `measure` | Each item asks for all of its `settings` at each of its `kelvin`, for `count` each. `priority` 1 is the most important |

All the samples are taken to share one heated rack. So nothing is heated to a sample's `irreversible_from` until that sample's cooler measurements are done, and from there on its measurements only get warmer.

## The script
Each command finishes before the next begins, and `#` starts a comment. The first run sets the temperature, every axis and the slot.

| Command | What it does |
|-|-|
| `ramp 283 1` | Goes to 283 K at 1 K a minute |
| `wait 300` | Settles for 300 seconds |
| `move detector 8` | Moves an axis |
| `slot 3` | Puts a slot in the beam |
| `count 1200 001_lysozyme_283K_low-q` | Counts for 1200 seconds, and saves the data under that label |

## What's proved, and what's tested
These are proved of the planned runs, for every experiment:
- Every measurement has exactly one background with its holder, temperature and setting, and every background has a measurement.
- A background is taken in its empty holder's slot. It counts for that holder's `count`, or else for as long as the longest planned measurement that shares it.
- No run heats a sample irreversibly before one of that sample's cooler, planned measurements.
- The counts, ramps, settling and moves add up to no more than the time granted. Each ramp is rounded up to a whole second.
- Every measurement in the expanded list is either planned or dropped, and nothing else is measured.
- A measurement is set aside as too long just when it wouldn't fit alone with its background. No plan that keeps the rules above could have held it.
- Of the rest, nothing is dropped while work of a lower priority is planned, and if there's any, some of it is planned.
- If a sample's cooler measurement is dropped for lack of time, only more important work may heat that sample irreversibly. One that's set aside as too long has no such protection.
- Work is only dropped for lack of time if adding the most important of it would overrun, in some order that goes from the coolest run to the hottest. That doesn't rule out a cleverer order in which it would fit, and now and then a few more measurements would have.

These are proved of the steps before and after planning:
- Each item of `measure` expands to just its temperatures with just its settings, with its own count and priority.
- In a file that's accepted, no sample to be measured starts at or above its `irreversible_from`, or is in an empty holder's slot.
- By the time that each run counts, the commands have brought the instrument to that run's temperature, positions and slot, and let it settle. Each has the time that it needs, and the rack never ramps to any other temperature. This is proved on a model of the instrument, src/instrument_model.stet, which takes the file's start temperature, rates and times to be true.
- The background that's looked up for a row of pairs.csv has that measurement's holder, temperature and setting.
- The script, the pairing table and the timetable's rows are all made from that one plan.

The proofs stop at text: they start from the values that the JSON reader gives, and end at the commands and rows before they're written out. They don't show that the program always finishes without a crash.

These are only tested:
- Reading the JSON, putting each sample together with its holder, its limit and all of its requests, and writing the three files and the summary. Generated experiments go through the whole command, with fractional temperatures, rates and positions, and with every optional field. A second model of the instrument rehearses the text of each script, and checks the backgrounds, the heating, the time and what was dropped. Every label, comment, cell and line of the summary has to agree with it.
- Which work goes first within one priority, apart from the rule on heating above.
- That the order is a quick one. It's found by a search, and may not be the quickest. Of 200 small plans, at least 190 get the quickest order, and none spends over 10% more on changes.
- That a crash, a failing disk or a second command never leaves a mixture of two plans.
- That `--replace` refuses a folder with other files in it.

A night of 300 measurements takes about half a second to plan. The time grows quickly with the number that fit: choosing 3,000 from 20,000 takes 10 to 20 seconds, and choosing 15,000 takes about three minutes.
