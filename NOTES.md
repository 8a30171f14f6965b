# Notes

## Open questions about the spec
- **Which instrument's language is the script in?** The spec names none, so the script uses five plain commands, which README.md lists.
- **Does heating reach every sample, or only the one in the beam?** We assume that all of them share one heated rack. So heating for one sample counts as heating for the others, which is safe on either kind of instrument.
- **Does "the same settings" include the temperature?** We assume so. A background matches in holder, temperature and instrument setting.
- **Should spare time be filled with less important work?** The spec says to drop the least important work until the plan fits, so it isn't. The one exception is a measurement that wouldn't fit even on its own. It's dropped first, and takes nothing else with it. This can leave hours idle: with the example's lysozyme counted for 5h, the plan uses 5:35 of its 9 hours. The alternative is to skip what doesn't fit and go on down the list.
- **May a sample be heated irreversibly when its cooler measurements were dropped?** It may for more important work, since the priorities are the scientist's. If they were too long to fit even alone, it may for any work. So a sample can be ruined without being measured at all, and the summary warns of it. The alternative is to drop the heating too.
- **Is it enough that trimming nearly always keeps as much as it could?** The search for an order can miss at one number of measurements and succeed at a higher one, and trimming doesn't try every number. With time limits chosen to be tight, 60 of 42,000 plans kept 2 to 5 too few. Trying every number would make large plans much slower.
- **May another program save into the plan's folder during a `--replace`?** We assume not, since a file that arrives just before the swap is lost. The alternative is to keep the old folder beside the new one, which needs the right to edit their parent.
- **Will a plan ever hold more than a few thousand runs?** We assume not. One of 15,000 takes minutes to make, and would need a quicker, rougher search.

## Rules that must always hold
1. Each of my measurements has a background with the same holder, temperature and setting.
2. No time goes on a background that none of my measurements needs.
3. My sample is never heated irreversibly before its planned cooler measurements are done.
4. The script ends within the time that I was granted, counting every move and all settling.
5. My more important work is never dropped to make room for less important work.
6. Everything that I asked for is either measured once or listed as dropped.
7. The script, the timetable and the pairing table all describe the same plan.
8. Whenever the script counts, the instrument has settled at that run's temperature, setting and slot.
9. Nothing is set aside as too long if any plan could have held it.
10. If my sample's cooler work is dropped for lack of time, only more important work may heat it irreversibly.

## Other rules
- Within a priority, measurements at or above the `irreversible_from` of any sample that's to be measured are dropped first, hottest first. After those, the last in the file goes first. A request lists all its settings at one temperature before the next.
- Trimming stops at a number of measurements that fits, where one more didn't in the best order that was found.
- A combination that's asked for twice is measured twice, with one background.
- A background may come before or after its measurements, and isn't always next to them.
- The first run is charged for settling and for every move, even if the instrument is already there.
- The script ends with its last count. It doesn't cool the rack, and no time is kept for that.
- The timetable's clock ignores a change to or from summer time.
- The same file always gives the same plan.
- A file is refused if it has an unknown field or name, two things in one slot, two settings with the same positions, a count of no time, nothing to measure, or an `irreversible_from` that isn't above the start temperature.
- A name has only ASCII letters, digits and `_ - . +`, and begins with a letter or a digit, so that it's one word in the script.
- Temperatures and rates are above 0 and at most 1,000,000, with up to 3 decimals. Positions have up to 6 decimals. A time is at most 1,000,000,000 seconds.
- A file counts as part of an earlier plan only if it has one of the three names and begins as beamplan writes it. So `--replace` does discard edits that were made further down in a generated script.
- The output folder's parent has to exist, and the folder can't be a link. If two commands save to it at the same moment, one fails as busy.
