# Notes

## Rules that must always hold
1. An area's time is exactly the sum of the dips during which it lay open.
2. A proposed dip length is never negative.
3. When a darker area gets less time than a lighter one, both are named.
4. If I follow the checklist, each area is bitten for the time that the screen showed. That counts the ticked steps, which I've already done.
5. If some lengths that keep my fixed ones would give every area that isn't overbitten its target, the proposed ones do. A done dip is fixed at its real time. An area is overbitten when its fixed dips alone add up to more than its target, leaving out any proposed dip that was done without overrunning. That one counts too if a later dip of the area has overrun, or the area has no proposed dip left. A dip overran if it took more than 5 s longer than the length shown for it.
6. A length that I fixed myself is never changed for me, until that dip is done and takes its real time.
7. My plan isn't lost: it's saved as I work, and a plan.json that can't be read, or that something else has changed, is never overwritten. When I quit, my plan is either in plan.json or printed.
8. Every area that misses its target by more than a quarter is named in some warning.
9. What's bitten stays bitten. A done dip keeps its length, and the areas that lay open in it, unless I correct its time, take it back or undo.
10. No dip is done while an earlier one isn't.
11. `o` never changes an area's name or tone, or the test strip.
12. One `u` brings back exactly the plan that I had before `o` changed it.
13. A dip that takes exactly the length shown changes no other dip's length.
14. `o` never takes an area further from its target.
15. Saving the checklist never changes my saved plan.

## Other rules
- Times are whole seconds, up to 2^32 - 1, and are typed as `1:30`, `90s` or `4m`. A bare number other than 0 is refused, since its unit would be a guess.
- A test strip is the total time of each patch. The times have to be above 0 and to rise.
- When the strip changes, areas keep their tone numbers. A strip that's too short for a tone in use is refused.
- Two areas can't share a name, even in different case. Names that differ only in the spaces inside them, or in an invisible character, count as different.
- An area is drawn once and varnished at most once. Lines drawn through the varnish later are another area.
- A darker area that gets the same time as a lighter one is named too, in different words.
- A new area has the lightest tone, and is open from the first dip that isn't done to the last. A new dip has the same areas open as the one before it.
- Moving an area's drawing past its varnishing, or the other way, pushes the other step along. A dip that's an area's only one can't be removed.
- `o` gives each tone in use one dip, and counts the done dips among them. A fixed or done dip that it keeps may not suit its tone, so an area can still miss its target, by no more than before, and is warned of as usual.
- After `o`, the rows and the cursor stay where they were, or the cursor goes to the last dip if there are too few. If `o` would change nothing but a fixed length, or nothing at all, it says that the plan is already in that order, and isn't a step of undo. It needs an area, and works only in the planner.
- When targets conflict, the areas involved that aren't overbitten share the miss as a ratio: targets of 1 and 4 minutes in one dip get about 2. A miss of more than a hundredfold isn't shared evenly.
- Whether an area is overbitten goes by the plan as it stands. So if an area with no proposed dip left is given one, its dips that went as proposed stop counting again.
- An overbitten area still shows its true target and time, and counts in the warnings.
- Where lengths are still free, overbitten areas get as little more as they can, and only then do later dips. If one of two overbitten areas has to get more, the upper row is spared. A dip of no time stays on the checklist for its drawing and varnishing, and says to keep the plate out of the bath.
- An area whose time is out by more than a quarter of its target, either way, gets a warning of its own, unless one about the order already names it. These follow the warnings about the order, in the order of the table's rows.
- The planner has three rows for warnings, and counts them all. The rest are named on the checklist page, which `c` opens.
- A screen that's too narrow for the table's times and one dip says so in place of the table. That takes about 40 columns.
- A checklist can be saved in spite of warnings, and then begins with them. It's written only by `s`, which replaces the old one. If the saved one no longer matches the plan, the screen says so, and so does a message at exit. The file is read again every second, in case something else has changed it. A save that fails may still have replaced it, so it then counts as out of date unless both versions match the plan.
- A checklist.txt that can't be read counts as out of date for as long as that lasts, and the plan opens and is saved as usual. If `s` can't write it, the screen says why.
- `s` is refused if symbolic links make checklist.txt and plan.json one file, even one that isn't there yet. A hard link is no obstacle, since a save leaves the other name as it was.
- A done dip of no time is done like any other: its areas can't be moved out of it, and its line on the checklist is ticked.
- A dip that's taken back is proposed, even if it was fixed before it was done. If it's done again, it's judged against the length shown then.
- `b` works in the planner, and not on the checklist page. The bath page lists the warnings after the steps, and counts them above the list.
- The bell rings once for each start of the timer, even if the program is opened again or a stop is undone. If zero passes while the program is closed or suspended, or the timer is stopped, it rings when the timer is next shown.
- Enter is refused if the clock makes the dip longer than a time can be. `f` and `u` still work.
- Undo reaches back to the start of this run. Starting and canceling the timer aren't steps of it, and a time that's typed while the timer runs counts as a stop. Undoing a stop in the planner opens the bath page, and undoing the only area on the bath page goes back to the planner.
- The plan is saved 200 ms after a change at the latest, at once when the timer starts or stops, before Ctrl-Z suspends the program, and at exit. A save that fails is tried again, even if the change is undone meanwhile. If it can't be saved at exit, it's printed, and the exit code is 1.
- If something else changes plan.json while the program is open, saving fails until that file is moved away. The program doesn't load the new file. A missing one is written again at the next change, or at exit.
- Every exit checks plan.json, even with no edit to save, and prints the plan if the file holds something else or can't be read. A file that holds the same plan isn't touched, however it's spaced. A new plate whose plan was never changed gets no plan.json, though its empty plan too is printed if another file has appeared there.
- Only one run at a time can open a folder.
