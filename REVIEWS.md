# Reviews

## 2027-01-08, at 5831078
**No bug found.**

### What I tried
All of it was on the built program, on a real terminal.
- 1,500 random runs of up to 120 edits, with `o`, fixed and done dips and undo, against a model of the rules. Every saved plan matched.
- Those plans and 1,500 random ones, by following the saved checklist. The times, ticks and warnings were right. Where targets conflicted, a separate solver couldn't cut the worst miss by more than 7%.
- The timer behind a question, undone, quit, and reopened with its start in the future and a day ago.
- A plan.json that's cut short, empty, another program's, linked, replaced or removed. A renamed folder, a closed window and a second window.
- Wide, invisible and pasted names, the longest time, and screens down to 30 by 6.
- `o` and `u` on 1,000 areas, and on 200 areas in 50 dips, took under a second. Adding 200 dips and undoing them took 3 s in all.

### For the owner to decide
README.md or NOTES.md allows each of these, but they could hurt. The worst is first. Each starts from README.md's first plate, after `o`.
1. **A removed plan.json isn't written back on quitting.** Delete it while the plan is on the screen, and press `q`. Nothing is said, the exit code is 0, and the plate opens empty next time. Only another edit would have saved it. Should quitting save it too, given rule 7?
2. **`o` can spoil an area that was on target, by keeping a fixed or done dip.** This is the open question in NOTES.md. Should `o` free fixed lengths, or refuse here?
   - Fix dip 1 at 0:30 and dip 2 at 2:30, give Sea tone 4, and press `o`. Boat drops from 4:00 to 3:00, since the only proposed dip is gone. The screen says "Laid out 2 dips", and there's no warning, as the miss is exactly a quarter.
   - Finish dip 1 at 0:30, give Sky tone 3, and press `o`. Sea drops from 2:00 to 0:30. That has a warning.
   - Fix dip 1 at 5:00, and press `o`. It says "The plan is already in that order.", and every area still gets 5:00.
3. **Undo can erase a dip's real time, and there's no redo.** Time dip 1, press Enter, and then `u` twice. The first restarts the timer and the second cancels it, so a dip that was bitten shows as still to do. Should undoing a done dip ask first?
4. **Edits that can't be saved are lost if the window is closed.** Replace plan.json from outside, make an edit, and close the terminal. The screen did say that the plan wasn't saved, but the only copy is printed to the terminal that's gone. Should it go to a second file?
5. **A clock that's set back stops the countdown without a word.** With the timer's start in the future, the page shows "0:30 left", and Enter records 0 s. Should it say that the clock has moved?
6. **Two areas can look alike on the checklist.** `Big sky` is accepted with one space and again with two. So is `Sky` with a zero-width space after it, and a name that's only that character, whose step reads "Draw" and nothing more. Should these be refused?
