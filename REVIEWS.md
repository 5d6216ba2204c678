# Reviews

## 2027-01-08, at 5831078
**No bug found.**

### What I tried
All of it was on the built program, on a real terminal.
- 1,500 random runs of up to 120 edits, with `o`, fixed and done dips and undo, against a model of the rules. Every saved plan matched.
- Those plans and 1,500 random ones, by following the saved checklist. The times, ticks and warnings were right. Where targets conflicted, a separate solver couldn't cut the worst miss by more than 7%.
- The timer behind a question, undone, quit, and reopened with its start in the future and a day ago.
- A plan.json that's cut short, empty, another program's, linked, replaced or removed. A renamed folder, a closed window and a second window.
- Wide, invisible and pasted names, the longest time, and screens down to 30 by 6.
- `o` and `u` on 1,000 areas, and on 200 areas in 50 dips, took under a second. Adding 200 dips and undoing them took 3 s in all.

### For the owner to decide
README.md or NOTES.md allows each of these, but they could hurt. The worst is first. Each starts from README.md's first plate, after `o`.
1. **A removed plan.json isn't written back on quitting.** Delete it while the plan is on the screen, and press `q`. Nothing is said, the exit code is 0, and the plate opens empty next time. Only another edit would have saved it. Should quitting save it too, given rule 7?
2. **`o` can spoil an area that was on target, by keeping a fixed or done dip.** This is the open question in NOTES.md. Should `o` free fixed lengths, or refuse here?
   - Fix dip 1 at 0:30 and dip 2 at 2:30, give Sea tone 4, and press `o`. Boat drops from 4:00 to 3:00, since the only proposed dip is gone. The screen says "Laid out 2 dips", and there's no warning, as the miss is exactly a quarter.
   - Finish dip 1 at 0:30, give Sky tone 3, and press `o`. Sea drops from 2:00 to 0:30. That has a warning.
   - Fix dip 1 at 5:00, and press `o`. It says "The plan is already in that order.", and every area still gets 5:00.
3. **Undo can erase a dip's real time, and there's no redo.** Time dip 1, press Enter, and then `u` twice. The first restarts the timer and the second cancels it, so a dip that was bitten shows as still to do. Should undoing a done dip ask first?
4. **Edits that can't be saved are lost if the window is closed.** Replace plan.json from outside, make an edit, and close the terminal. The screen did say that the plan wasn't saved, but the only copy is printed to the terminal that's gone. Should it go to a second file?
5. **A clock that's set back stops the countdown without a word.** With the timer's start in the future, the page shows "0:30 left", and Enter records 0 s. Should it say that the clock has moved?
6. **Two areas can look alike on the checklist.** `Big sky` is accepted with one space and again with two. So is `Sky` with a zero-width space after it, and a name that's only that character, whose step reads "Draw" and nothing more. Should these be refused?

## 2027-01-08, at 5669a75
**One bug found.** It loses the plan, but needs a link that few users would make.

### The bug
**`s` destroys the plan if checklist.txt is a link to plan.json.**
- **Input:** Make README.md's first plate, and quit without pressing `s`. Run `ln -s plan.json harbor/checklist.txt`, and open the plate. It says that the checklist is out of date. Press `s`, and then `q`.
- **Right answer:** The plate still opens with its plan, by rule 7 in NOTES.md: "My plan isn't lost".
- **What it did:** It said "Saved checklist.txt in the plan's folder.", and exited with 0 and no warning. plan.json now holds the checklist, and no copy of the plan is left. The next run exits with 1 and "plan.json doesn't hold a valid plan".

### What I tried
All of it was on the built program, on a real terminal, in places that the review above left out.
- 2,400 random plans, followed to the end by marking each dip done in plan.json and reading the new checklist. Dips took their proposed time, or up to 2 s more or less. In the 800 that were built so that every target could be met, no area ended more than 5 s out. For the rest, see point 1 below.
- Those plans with their rows reversed. No area's time moved by more than 4 s.
- Folders with spaces, braces or invalid UTF-8 in their names, a linked folder, and one plate inside another. A plan.json with a hard link, private permissions, a byte-order mark, an unknown field, or a timer and no area. Piping the program into itself.
- Pasting a strip of several lines, pasting into the planner, and Alt and Ctrl keys. Names with combining accents, emoji and Persian.
- Ctrl-Z and then `bg`, `fg`, `kill` or a second run, and Ctrl-Z inside a question. Resizing while the timer runs, and screens from 0 by 0 to 500 by 200.
- Nine changes of tone on 1,000 conflicting areas in 500 dips took 2.4 s in all.

### For the owner to decide
README.md or NOTES.md allows each of these, but they could hurt. The worst is first. The strip is `30s 1m 2m 4m`, and points 2 to 4 start from README.md's first plate, after `o`.
1. **Doing a dip exactly as proposed can spoil the rest of the plan.** Where areas share a miss, the proposal itself takes some past their targets. Once that dip is done they count as overbitten, and are given up on. In 329 of 800 plans with random orders and tones, dipped exactly as the program said, some area ended more than 10 s from the time first shown. Should a dip that took its proposed time leave the later ones alone?
   - Sky has tone 1 and is open in dips 1 and 2, Sea has tone 2 and is open in dip 3, and Boat has tone 3 and is open in all three. The dips are 0:34, 0:00 and 1:09, with no warning. Finish dip 1 at `34s`, and dip 2 becomes 0:26. Sky goes from 0:34 to 1:00, the same as Sea, and the warning comes only now that the plate is bitten.
   - Add Sky with tone 1 and Boat with tone 4, and press `n`. The dips are 1:24 and 0:00. Finish dip 1 at `1:24`, and dip 2 becomes 2:36, so Sky gets 4:00.
2. **A replaced plan.json goes unnoticed until the next edit.** Copy another plate's plan.json over it while the plan is on the screen, and press `q`. Nothing is said, the exit code is 0, and the plan that was on the screen is gone. This is like point 1 of the review above, but README.md warns only of a removed file. Should quitting print the plan, as it does after an edit?
3. **Pressing Space twice on a dip of no time starts the next dip's timer.** Press `n` on dip 1, finish dip 1 at `30s`, and press Space twice. Dip 3 is being timed while Sky is still to be varnished. `u` cancels it, but if she doesn't notice, the bell is early and the time recorded is too long. Should a quick second Space be ignored?
4. **Notes that are added to checklist.txt are lost by following the program's advice.** Save it, and add the line "Acid at 21 C". The next run ends with "checklist.txt doesn't match the plan. Run this again and press s.", and `s` drops the line without asking. Should it ask before replacing text that it didn't write?
