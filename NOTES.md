# Notes
README.md says what *done*, *overbitten* and the *usual order* mean.

## Rules that must always hold
1. An area's time is exactly the sum of the dips during which it lay open.
2. A proposed dip length is never negative.
3. When a darker area gets no more time than a lighter one, both are named. So is every area that misses its target by more than a quarter.
4. If I follow the checklist, each area is bitten for the time that the screen showed. That counts the ticked steps, which I've already done.
5. If some lengths that keep my fixed and done ones would give every area that isn't overbitten its target, the proposed ones do.
6. A length that I fixed myself is never changed for me, until that dip is done and takes its real time.
7. What's bitten stays bitten. A done dip keeps its length, and the areas that lay open in it, unless I correct its time, take it back or undo. No dip is done while an earlier one isn't.
8. A dip that takes exactly the length shown changes no other dip's length.
9. `o` never changes an area's name or tone, or the test strip, and never takes an area further from its target. One `u` brings back exactly the plan that I had before `o` changed it.
10. My plan isn't lost. It's saved as I work, and when I quit it's either in plan.json or printed. A plan.json that can't be read, or that something else has changed, is never overwritten, and saving the checklist never changes it.

## Other rules
**Planning**
- Times are whole seconds, up to 2^32 - 1. A bare number other than 0 is refused, since its unit would be a guess.
- A test strip is the total time of each patch, and the times have to be above 0 and to rise. When it changes, areas keep their tone numbers, so a strip that's too short for a tone in use is refused.
- Two areas can't share a name, even in different case. Names that differ only in the spaces inside them, or in an invisible character, count as different.
- An area is drawn once and varnished at most once, so lines drawn through the varnish later are another area. Moving its drawing past its varnishing, or the other way, pushes the other step along.
- A new area has the lightest tone, and is open from the first dip that isn't done to the last. A new dip has the same areas open as the one before it. The plan's only dip can't be removed, and nor can an area's.
- `o` needs an area. It counts the fixed and done dips among the one for each tone, though they may not suit their tones. The cursor stays where it was, or goes to the last dip if there are too few. If the order is already the usual one, `o` says so, whatever lengths are fixed.
- The keys that edit the plan, and `b`, do nothing on the checklist page.
- Undo reaches back to the start of this run. Starting and canceling the timer aren't steps of it, and a time that's typed while the timer runs counts as a stop. Undoing a stop in the planner opens the bath page, and undoing the only area on the bath page goes back to the planner.

**The proposal**
- When targets conflict, the areas involved that aren't overbitten share the miss as a ratio: targets of 1 and 4 minutes in one dip get about 2. A miss of more than a hundredfold isn't shared evenly.
- Whether an area is overbitten goes by the plan as it stands. So if an area with no proposed dip left is given one, its dips that went as proposed stop counting again. If one of two overbitten areas has to get more time, the upper row is spared.

**Warnings and the screen**
- A darker area with less time and one with the same time are named in different words. The warnings about large misses follow those, in the order of the table's rows, and leave out any area that's already named.
- The planner has three rows for warnings, and counts them all. The bath page lists them after the steps, and counts them above the list.
- A screen that's too narrow for the table's times and one dip says so in place of the table. That takes about 40 columns.

**At the bath**
- A dip of no time stays on the checklist for its drawing and varnishing, and says to keep the plate out of the bath.
- A dip that's taken back is proposed, even if it was fixed before it was done. If it's done again, it's judged against the length shown then.
- The bell rings once for each start of the timer, even if the program is opened again or a stop is undone. If zero passes while the timer is stopped, it rings when that stop is undone.
- Enter is refused if the clock makes the dip longer than a time can be.

**Files**
- The plan is saved 200 ms after a change at the latest, at once when the timer starts or stops, before Ctrl-Z suspends the program, and at exit. A save that fails is tried again, even if the change is undone meanwhile. If something else has changed plan.json, the program doesn't load it, and saving fails until it's moved away. A missing one is written again at the next change, or at exit.
- Every exit checks plan.json, even with no edit to save. A file that holds the same plan isn't touched, however it's spaced. If the plan has to be printed, the exit code is 1, unless a signal stopped the program. A new plate whose plan was never changed gets no plan.json, though its empty plan too is printed if another file has appeared there.
- A checklist can be saved in spite of warnings, and then begins with them. If `s` can't write it, the screen says why. It's refused if symbolic links make checklist.txt and plan.json one file, even one that isn't there yet.
- checklist.txt is read again every second, and counts as out of date for as long as it can't be read. A save that fails may still have replaced it, so it then counts as out of date unless both versions match the plan.
