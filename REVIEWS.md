# Reviews

## 2027-01-09, of 456f3b7

Two bugs, both seen in the built page in Chromium. Columns count from 1 at the left, and rows from 1 at the ground.

### Bugs

**1. A thin strip gets no warning if it slants, or steps sideways.**

- **Input.** On a blank Small card, paint columns 5 to 27, rows 1 to 16, at depth 4, and cut out its rows 1 to 13. Then close a diagonal brace with Remove ink: columns 10 and 11 of row 1, 11 and 12 of row 2, and so on up to 22 and 23 of row 13.
- **Right answer.** The brace is marked amber, with a warning. It's cut free on both sides for all of its 39 mm of height, is 6 mm across, narrows to 3 mm at each step, and is all that joins the lintel to the floor. SPEC.md says that strips too thin to survive are flagged. README.md says that a strip "runs for as long as both of its sides are cut", and is too thin under 4 mm, or under 9 mm and more than 6 times as long. The page does flag the same 26 cells when they stand upright, in columns 15 and 16, which is the stronger shape.
- **What it did.** It said "Every column folds flat", marked nothing and offered the template. The same happens on Medium, where the upright one is flagged too.
- **Also on Large.** In the same opening, close column 16, rows 1 to 7, and column 17, rows 7 to 13. That post is 5 mm wide, but for one step, and 65 mm high, and it gets no warning. Column 16, rows 1 to 13, does.

**2. Just after a crash, a link is dropped without a word.** This one is minor, since no painting was lost in eight tries.

- **Input.** Press Clear, wait 7 seconds, paint three cells, and kill the browser 1 to 30 seconds later. Start it again on a link to another painting.
- **Right answer.** It asks "Open the shared painting?", as README.md says it does before replacing your own work.
- **What it did.** It showed the link's painting without asking, and about 0.1 seconds later swapped it for the three cells. There was no message, Undo was off, and the link had gone from the address bar.

### For the owner to decide

- **Should a narrow neck count as a thin strip?** On Small, paint columns 11 to 21, rows 1 to 8, at depth 4. Cut out columns 11 to 15 of row 1, and 17 to 21 of row 2. The wall then stands on 3 mm of paper, with no warning, since no stretch of it has a cut on both sides. With both openings in row 1, there's a warning.
- **Should a fitted card keep more floor in front of a low, deep wall?** Columns 11 to 21 of row 1, at depth 8, get a Small card of 51 by 27 mm. The floor in front of the wall is 3 mm deep, and the cuts at its ends stop 3 mm from the card's edge. There's no warning.
- **Should the size and the switch outlast a crash, as the painting does?** Choose Small and "Fit to building" just before painting the three cells in bug 2. They come back on a Large card of 185 by 125 mm, with the switch off.
- **Are 200 steps of Undo enough?** Open an example over your own painting, and make 200 strokes. Undo then stops short of your painting.
- **The three decisions in README.md behave as it says, and each can still cost someone.** A printout doesn't show a thin strip, Clear and then a reload loses the painting, and a link with a letter changed opens a different one.

### What else was tried, and was right

- 600 generated paintings, at each size and with the switch on and off, against a separately written model. It compared the listed size, overhangs, paper that isn't held, whether there's a template, each cut, fold and hole, the ink's places, the count of panels and the side view. All straight, solid paper that's too thin was marked, and fitting changed no warning or count. 52 downloads matched their printouts.
- The smallest, tallest and flattest fitted cards, the preview from shut to flat and from each side, the key under a narrow card, and a PDF printed in dark mode.
- Two tabs, a frozen tab, Back and Forward, a reload during the question, damaged links, full storage, a stroke that's canceled, shortcuts with the focus on the switch, the list of sizes or a menu, and windows from 320 to 1366 pixels wide.
- Paintings with ink or an opening in every cell, where a move of a stroke took 65 to 80 ms.
