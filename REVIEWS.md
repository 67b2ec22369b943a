# Reviews

The bugs below have been fixed, and the questions settled. README.md says what holds today.

## 2027-01-09, of 456f3b7

Two bugs, both seen in the built page in Chromium. Columns count from 1 at the left, and rows from 1 at the ground.

### Bugs

**1. A thin strip gets no warning if it slants, or steps sideways.**

- **Input.** On a blank Small card, paint columns 5 to 27, rows 1 to 16, at depth 4, and cut out its rows 1 to 13. Then close a diagonal brace with Remove ink: columns 10 and 11 of row 1, 11 and 12 of row 2, and so on up to 22 and 23 of row 13.
- **Right answer.** The brace is marked amber, with a warning. It's cut free on both sides for all of its 39 mm of height, is 6 mm across, narrows to 3 mm at each step, and is all that joins the lintel to the floor. SPEC.md says that strips too thin to survive are flagged. README.md says that a strip "runs for as long as both of its sides are cut", and is too thin under 4 mm, or under 9 mm and more than 6 times as long. The page does flag the same 26 cells when they stand upright, in columns 15 and 16, which is the stronger shape.
- **What it did.** It said "Every column folds flat", marked nothing and offered the template. The same happens on Medium, where the upright one is flagged too.
- **Also on Large.** In the same opening, close column 16, rows 1 to 7, and column 17, rows 7 to 13. That post is 5 mm wide, but for one step, and 65 mm high, and it gets no warning. Column 16, rows 1 to 13, does.

**2. Just after a crash, a link is dropped without a word.** This one is minor, since no painting was lost in eight tries.

- **Input.** Press Clear, wait 7 seconds, paint three cells, and kill the browser 1 to 30 seconds later. Start it again on a link to another painting.
- **Right answer.** It asks "Open the shared painting?", as README.md says it does before replacing your own work.
- **What it did.** It showed the link's painting without asking, and about 0.1 seconds later swapped it for the three cells. There was no message, Undo was off, and the link had gone from the address bar.

### For the owner to decide

- **Should a narrow neck count as a thin strip?** On Small, paint columns 11 to 21, rows 1 to 8, at depth 4. Cut out columns 11 to 15 of row 1, and 17 to 21 of row 2. The wall then stands on 3 mm of paper, with no warning, since no stretch of it has a cut on both sides. With both openings in row 1, there's a warning.
- **Should a fitted card keep more floor in front of a low, deep wall?** Columns 11 to 21 of row 1, at depth 8, get a Small card of 51 by 27 mm. The floor in front of the wall is 3 mm deep, and the cuts at its ends stop 3 mm from the card's edge. There's no warning.
- **Should the size and the switch outlast a crash, as the painting does?** Choose Small and "Fit to building" just before painting the three cells in bug 2. They come back on a Large card of 185 by 125 mm, with the switch off.
- **Are 200 steps of Undo enough?** Open an example over your own painting, and make 200 strokes. Undo then stops short of your painting.
- **The three decisions in README.md behave as it says, and each can still cost someone.** A printout doesn't show a thin strip, Clear and then a reload loses the painting, and a link with a letter changed opens a different one.

### What else was tried, and was right

- 600 generated paintings, at each size and with the switch on and off, against a separately written model. It compared the listed size, overhangs, paper that isn't held, whether there's a template, each cut, fold and hole, the ink's places, the count of panels and the side view. All straight, solid paper that's too thin was marked, and fitting changed no warning or count. 52 downloads matched their printouts.
- The smallest, tallest and flattest fitted cards, the preview from shut to flat and from each side, the key under a narrow card, and a PDF printed in dark mode.
- Two tabs, a frozen tab, Back and Forward, a reload during the question, damaged links, full storage, a stroke that's canceled, shortcuts with the focus on the switch, the list of sizes or a menu, and windows from 320 to 1366 pixels wide.
- Paintings with ink or an opening in every cell, where a move of a stroke took 65 to 80 ms.

## 2027-01-09, a second review, of 72f72cb

One minor bug, and no wrong template. The code hasn't changed since the review above, so its two bugs are still open. This one looked at the tools, the preview, and the browser's settings, in the built page in headless Chromium.

### Bug

**3. After a right click, the preview turns with the mouse, though no button is down.** Nothing is lost.

- **Input.** Right-click the preview, so that the context menu takes the button's release, and then move the mouse over it. A headless browser shows no menu, so the release was left out, as site/test/pointer.mjs does for the grid.
- **Right answer.** The card stays still. The preview says "Drag to look around". After the same events the grid stops painting, and the zoomed template doesn't move.
- **What it did.** A move of 200 pixels turned the card by 60 degrees. It went on following the mouse, even after a stroke on the grid, until the preview was clicked. The same happens if a left button's release is lost.

### For the owner to decide

- **Is a panel held if all its folds are on one line?** On a blank Large card, paint rows 1 to 3 at depth 6 in columns 10 to 15, and at depth 4 in columns 16 to 18. Paint rows 4 to 6 at depth 4 in columns 10 to 12, and at depth 2 in columns 13 to 18. Cut out the cells at depths 6 and 2. There's a template and no warning, as the rule for "held" says. But the lower ledge, 45 by 20 mm, has just one mountain and one valley, and the template has them on the same line. So it can rock like a seesaw, and opening the card doesn't level it.
- **Should a link in a new tab ask, while Undo is all that holds your painting?** Paint a house, and open Castle over it. The page says "Undo brings back what you had." Now open a link to another painting in a new tab. It opens without asking, Undo there goes back only to Castle, and Undo in the first tab is off. The house is gone for good. README.md says that Undo lasts until "another tab paints", but nobody painted.
- **Should a loose tab on a post end its warning?** On Large, paint columns 5 to 27, rows 1 to 16, at depth 4, and cut out rows 1 to 13, apart from column 16. That straight post, 5 by 65 mm, is flagged. Close column 17, row 7, and the warning goes, though that square is joined to nothing but the post. This follows README.md's rule, and is worth settling along with bug 1.
- **Should the grid fit a phone that's held sideways?** In a touch window of 844 by 340 pixels, the grid is 440 high and can fill the screen, with the palette and Undo out of sight. A swipe to scroll then paints a stroke. Only a margin of 21 pixels on each side scrolls.
- **Should the printout have a white ground of its own?** With a dark high-contrast theme (`--force-high-contrast --force-dark-mode`) and "Background graphics" on, the whole PDF page is black, and the cuts and the card's outline can't be seen. Chromium does that to a plain page too, so it isn't counted as a bug. With either setting off, the page is white.

### What else was tried, and was right

- About 7,900 random steps, against a separately written model of the painting and its history. They used each tool and paint, Mirror, the three mends, Clear, Undo and Redo, by mouse, touch, pen and keyboard, with Escape, Undo or a change of tool in mid-stroke.
- The preview of 30 generated paintings with openings, fitted and not, in 180 poses, against a separately written ray caster. The nearest paper was right at all 81,000 points, and the shadows at all 5,400 that were compared.
- Two links in a row, a link during an example's question or over Help, Help in mid-stroke, a second tab that only looks, a reload straight after a stroke, and a restart of the browser.
- Blocked storage, a page that's served without HTTPS, a least font size of 16 pixels, a screen at 125%, clicks near the edges of cells, Caps Lock, the number pad, digits typed with Shift, and Undo on a Russian keyboard.
