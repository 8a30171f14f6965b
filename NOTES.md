# Notes

## Open questions about the spec
None.

## Rules that must always hold
1. Each of my measurements, finished or planned, has a background that's long enough, with the same holder, temperature and setting. No time goes on a background that none of them needs, or where one in the log would do.
2. Heating never spoils my sample's cooler work. The sample isn't heated irreversibly before its planned cooler measurements are done, even for an owed background, and nothing is planned cooler than an irreversible heating that it has already had. If its cooler work is dropped for lack of time, only more important work may heat it irreversibly.
3. The script ends within the time that I was granted, counting every move, all settling and the closing ramp. With `end`, it leaves the rack at that temperature.
4. Everything that I asked for is finished, planned or listed as dropped, exactly once.
5. My more important work is never dropped to make room for less important work, and an owed background outranks every priority. Nothing is set aside as too long if any plan could have held it.
6. With up to three axes, no plan is slower than plain nested loops over the same runs, and trimming never stops where they'd fit the next measurement.
7. The script, the timetable, the summary and pairs.csv all describe the same plan, including when its closing ramp ends.
8. Whenever the script counts, the instrument has settled at that run's temperature, setting and slot.
9. Every log that I name is read whole or refused, and is never changed.
10. No new run takes a number from the log, and pairs.csv never names data that I've since marked `lost`.

## Other rules
### The file
- A file is refused if it has an unknown field or name, two things in one slot, two settings with the same positions, a count of no time or nothing to measure. If `start` or `end` is too hot for several samples, the message names the first in the file.
- A name has only ASCII letters, digits and `_ - . +`, and begins with a letter or a digit, so that it's one word in the script.
- In the file and in the log, temperatures and rates are above 0 and at most 1,000,000, with up to 3 decimals. Positions have up to 6 decimals, a time is at most 1,000,000,000 seconds, and a slot or a label's number is below 2^63.
- A combination that's asked for twice is measured twice, with one background.

### What's dropped
- Spare time isn't filled with less important work, even if hours are left idle. Only a measurement that's too long even alone is dropped without taking the less important ones with it. In that test, its background is as long as any longer finished work that shares it.
- Within a priority, measurements at or above the `irreversible_from` of any sample that's to be measured are dropped first, hottest first. After those, the last in the file goes first. A request lists all its settings at one temperature before the next. A sample isn't to be measured if all its work is finished or ruled out by heating.
- Trimming stops at a number of measurements that fits, where one more didn't in the best order that was found. It doesn't try every higher number.

### The order and the times
- The same file and log always give the same plan.
- Every axis in the file counts toward the limit of three, even one that never moves.
- A background may come before or after its measurements, and isn't always next to them.
- The first run is charged for settling and for every move, even if the instrument is already there.
- The closing ramp counts when the order is chosen, and in whether the owed backgrounds fit.
- The timetable's clock ignores a change to or from summer time.

### The log
- Only the first mistake in a log is reported.
- A comment runs on past a form feed or Unicode's line separator.
- A count matches nothing until every axis has moved, and is refused if it comes before any ramp, unless a later `lost` line cancels it. A `lost` line may come before any ramp, and may repeat a label.
- The log's rates aren't compared with the file's.
- A label's number is all that comes before its first `_`, and is only digits. Labels are compared as they're spelled, so `1_gel` isn't `001_gel`, and two `count` lines may share a number if their labels differ.
- Where a sample's label is like a background's, a count in neither one's slot isn't used.
- A cool count finishes its measurement even if the log had already changed its sample.
- A finished measurement needs a background for the time that it asked for, even if it was counted for longer.

### Saving
- A file counts as part of an earlier plan only if it has one of the three names and begins as beamplan writes it. So `--replace` does discard edits that were made further down in a generated script.
- The output folder's parent has to exist, and the folder can't be a link. If two commands save to it at the same moment, one fails as busy.
- A folder that holds the log is refused before planning, so that exits with 3 even if nothing is left to do. If LOG is a link in that folder to a file outside it, it can't be read, which exits with 2.
