# Notes

## Open questions about the spec
- **Which instrument's language is the script in?** The spec names none, so the script uses five plain commands, which README.md lists.
- **Does heating reach every sample, or only the one in the beam?** We assume that all of them share one heated rack. So heating for one sample counts as heating for the others, which is safe on either kind of instrument.
- **Does "the same settings" include the temperature?** We assume so. A background matches in holder, temperature and instrument setting.
- **Should spare time be filled with less important work?** The spec says to drop the least important work until the plan fits, so it isn't. The one exception is a measurement that wouldn't fit even on its own. It's dropped first, and takes nothing else with it.

## Rules that must always hold
1. Each of my measurements has a background with the same holder, temperature and setting.
2. No time goes on a background that none of my measurements needs.
3. My sample is never heated irreversibly before its cooler measurements are done.
4. The script ends within the time that I was granted, counting every move and all settling.
5. My more important work is never dropped to make room for less important work.
6. Everything that I asked for is either measured once or listed as dropped.
7. The script, the timetable and the pairing table all describe the same plan.
