# Pop-Up Card Painter

This web page turns a painting of a building into a pop-up card. You paint the building's front on a grid, and choose how far each cell stands out from the back of the card. The page gives you the cuts and folds for a single sheet that stands up when it's opened and closes flat, with nothing to glue.

It's written in Stet, whose pages are experimental, and it has no server. It has been tried only in Chromium, and no card from it has been cut from real paper.

## Make a card

With Stet and Node 22.15 or later, run `stet run --watch` in this folder, and open http://127.0.0.1:8080.

This example makes a wall with a doorway. Columns count from 1 at the left, and rows from 1 at the ground. The side view names the column that's under the pointer.

1. Press **Clear**, the trash can, to get a blank grid.
2. Choose **Block** and depth **4**, and drag from column 11 of row 1 to column 21 of row 8.
3. Choose **Cut out**, the scissors, and drag from column 15 of row 1 to column 17 of row 4. The page says "Every column folds flat", and the preview shows your card.
4. Turn on **Fit to building**. The size now reads "Large, 85 × 60 mm shut".
5. Open the **Template** tab, which lists 6 cuts, 1 mountain fold, 5 valley folds and 4 panels.
6. Press **Print template**, and print at 100% on thin card. The outline measures 85 by 120 mm.
7. Cut the solid lines, score the dashed ones, and lift out the gray doorway. Fold the card as the Template tab says, and shut it slowly.

## How a card works

The half-open card has a **floor** and a **back**, which meet at the **spine**. Each cell of the painting is one **square** of paper, and its **depth** is how many squares it stands out from the back.

Each column of the sheet folds into a staircase, from the floor's front edge to the back's top edge. Its upright parts are **walls**, and its level parts above the floor are **ledges**. Neighboring squares that match stay joined as a **panel**, which is a flat piece between cuts and folds. A **strip** is paper that's cut free on both sides.

The **template** shows the cuts and folds on the flat sheet. A **mountain** fold points toward you and a **valley** points away, as seen from the printed side, which is the inside of the card.

## The rules

### Painting

- The grid has 31 columns and 17 rows. You paint depths from 1 to 8 with the brush, the block or the fill, and Help lists the keys.
- **Ink** adds windows and doors that are only printed. Cut out makes any cell an **opening**, even at depth 0. An opening keeps its depth, which can be repainted.
- Ink and an opening replace each other. Either one is removed by Remove ink, Erase, Clear, or being trimmed right back to the card.
- An opening's whole upright square is **waste**, but ledges and floor are never removed. Each edge between waste and paper is a cut, and never a fold. Openings that share an edge on the flat sheet are one hole, whatever their depths.
- The preview opens, shuts and turns the card. The side view unfolds one column and measures it against the sheet.
- On a phone that's held sideways, the grid shrinks until it fits on the screen with the palette, with room beside it to scroll.

### Overhangs, in red

A cell **overhangs** if it stands out past one below it, even if either is an opening. Its column would need extra paper, so there's no template, and the preview says that it's showing the card propped up. Three buttons mend that.

- "Prop them up" brings forward the cells under the overhangs.
- "Trim them back" pushes the overhangs back.
- "Cut under them" props them up, and makes an opening of each cell that it brought forward. It's offered just when the result would have a template. The other two can leave paper that isn't held.

### Paper that isn't held, in violet

Openings can leave a panel to flap, rock or fall out, and then there's no template.

- A panel is **held** if folds lead from it to the floor, each crossed toward the sheet's front edge, and also to the back, each crossed toward its top edge. Touching at a corner joins nothing.
- Apart from the floor and the back, it also needs folds on more than one line, or it would rock like a seesaw. Folds that lead through a seesaw still count for its neighbors.
- The page marks and counts the cells that aren't held once there are no overhangs. For a ledge it marks the cell right under it, even if that's an opening. The preview says when it shows such paper, even while there are overhangs.

### Thin strips, in amber

A strip is too thin if it's **under 4 mm wide, or under 9 mm and more than 6 times as long as it's wide.** Those are rules of thumb, and need a trial with real card. A thin strip is only a warning on the screen. It doesn't withhold the template, and the printout and the file don't show it.

- A **straight** strip runs along the sheet or across it, for as long as both of its sides are cuts or the edges of openings. A cut or an opening inside it ends it only by going right across.
- Any other shape is measured at its necks. A **neck** is the uncut paper between one row of the flat sheet's squares and the next, or one column and the next, from one cut to another. A **crooked** strip goes on for as long as each row's piece is held by nothing but one neck on each side, however it slants, steps or bulges. It's as wide as its widest neck, and as long as its count of rows.
- A single neck is enough if it's under 4 mm and ends at an opening. The square on each side of it is marked.
- A straight strip with thinner ones in it is counted by just those. A crooked one isn't counted again if it shares paper with another strip.
- Only paper is marked. The grid doesn't show ledges or floor, so if a strip has no other cell to mark, the openings that its ledge or floor meets are marked for it.
- A strip that's in or beside a column with an overhang isn't reported until that's mended.

Some weak paper is missed. One wide neck, a fork or a hole starts the count of rows again, so a tab that's two squares high can end a post's warning. Necks aren't measured on the slant, a strip isn't followed round a right angle, and nothing weighs what a neck has to carry. A neck between the ends of two lengthwise cuts is passed.

### The card's size

A square is 3 mm on a Small card, 4 on Medium and 5 on Large, and each size fits A4 and US Letter. The floor is as long as the back, and the full card hides any building when it's shut.

"Fit to building" starts off. It trims away blank paper, and has no effect on the building or its warnings. Everything that shows or measures the card follows it, even in mid-stroke or while there's no template, and the side view says when a column is off the card. Like the size, it's remembered, isn't in links, and isn't a step for Undo.

- A fitted card keeps three squares on each side of the cells that have a depth, ink or an opening. A blank card stays full size.
- Its back is the shortest that leaves three squares above those cells, is as tall as any cell's height and depth together, and leaves no thin straight strip of floor in front of a doorway. That last rule can give a low, deep building one or two squares more, depending on the size.
- It gets no more floor than that. A low wall may have just one square in front of it. The floor in front of doorways at different depths can be a thin crooked strip, and there's no warning of it.

### Printing

- The template can also be downloaded as an SVG file. Waste is gray, and is in the key whenever there is some.
- The key is never shrunk, so under a narrow card the printout and the file are as wide as the key.
- With a dark high-contrast theme, print without background graphics, or the page comes out black.

### Saving, links and Undo

- A browser keeps one painting, and saves it after each stroke. A crash may lose a recent choice of size, or of "Fit to building".
- Copy link puts the whole painting in an address. A link that's cut short is refused, but there's no checksum, so one with a letter changed may open a slightly different painting.
- An example or a link asks before it replaces your own work, even just after a crash. Clear doesn't ask. After any of them, Undo brings your painting back.
- Undo keeps 200 steps. Its history ends at a reload, or when another tab changes the painting in any way, even by opening a link.

## What is proved

These hold for every painting, and none relies on a check at run time. They're about the whole sheet unless they say "fitted".

- **Each column is unbroken and uses exactly the sheet's length,** counting its waste. No paper is used twice, or pokes out of the shut card.
- **Each square of paper is in just one panel,** and waste is in none. A panel is flat, is in one piece, and ends only at a cut, a fold or the sheet's edge.
- **There's a template just when nothing overhangs and all the paper is held.** Exactly the overhanging cells and the unheld paper are found, and once there are no overhangs, that paper has cells to mark. Finding the lines that a square is folded on is only tested.
- **The template makes the building that was painted.** Each cell stands at its own height and depth, and the waste is just the openings. Waste is cut free all round, and has no line through it. Paper is cut from paper just where the two stand apart, and has a valley or a mountain just where it turns that way.
- **Only the openings fall out.** On a template, uncut paper leads from every other square to the card's corner. That says nothing of how strong the paper is.
- **Each thin straight strip is found once,** and no other straight one is. Its warning is held back only by an overhang in or beside its columns. Once shown, it outlasts any mend that changes only the columns with overhangs.
- **On a template, each neck under 4 mm that ends at an opening has marked paper beside it.** Every warning of a thin strip, straight or crooked, is about paper and has cells to mark.
- **A painting without openings is refused only for an overhang.** It has no waste and no cut across the sheet, so its only strips are straight ones between two lengthwise cuts.
- **All three mends give columns that fold,** move no cell farther than they have to, and leave a painting that already folds as it is. They change ink and openings only as the rules above say. The check behind "Cut under them" passes just when the result has a template.
- **A fitted card has just the squares that the rules above give it.** Its template loses no cut, fold or waste, apart from the ends of the spine. Each column uses exactly the shorter length, none pokes out, and every panel is still held and attached. Cuts stay at least three squares from the sides and the top, and one from the front edge, where they leave no thin straight strip.
- **Working out the panels, the warnings, the template and the fitted size never panics.**
- **A painting's text reads back as the same painting,** and any other text is refused.
- **No example or link replaces your own painting unless you've agreed,** and the page waits for storage before it looks for yours.
- **Each kind of line has its own color and pattern** in the table that they're drawn from, and only a cut has no dashes.

## What is only tested

The proofs don't cover what's drawn, or that the page works from the right painting, size and setting of the switch.

- **Crooked strips.** Generated paths wander across a hole, to check that the thin ones are found and the sturdy ones aren't. Tests also check that their warnings wait for overhangs and outlast the three mends.
- **The SVG file.** Tests fold its own lines for generated paintings, fitted or not, and get the painting back with its ink. Others check its openings, scale, dashes and key.
- **The printout.** It's compared with the file. In Chromium, the Print button starts a print, each size makes one true-size page on A4 and on Letter, no style sheet changes the lines, and the download opens as a picture.
- **The rest of what's drawn.** Tests read back the marked cells, the counts, the sizes, the buttons that are withheld, the preview, the side view and the layout on a phone. They also follow the example above.
- **Two figures.** Tests check that fitting a card splits no panel, and that the amount of extra paper matches a column's outline. That amount is proved only to be zero just when the card folds.
- **The tools, the switch, Undo, storage, links and keys.** That includes telling your own work from a blank card or an example, and what the question says. Scripts kill Chromium to check that the painting comes back before a link asks about it, and check that a drag ends even if its release is lost.

Nothing checks the wording of the instructions, the message for a link that the browser won't copy, or what a real printer does.

## The code

    stet test       # add --scripts for the checks in site/test, which drive Chromium
    stet prove
    stet release    # writes the site to site/dist

| In site/src | What it has |
|-|-|
| card/ | The rules and their claims. Read column, staircase, sheet, template, panels, held, straight_strips, necks, thin_strips, plan and bounds, in that order. In the code, a "strip" by itself is also one column of the sheet. |
| card/promises.stet, card/fitted_promises.stet | The promises to a user that don't fit in one function's claims. |
| card/proofs/ | The steps toward those claims and promises. Each file names the module that it's part of. |
| editing/ | Strokes, the examples, and the text that's saved or shared. |
| pictures/ | Pure functions that work out the SVG paths, the printed key, the camera and the shadows. |
| studio.stet | The painting that's being worked on, with its history. |
| app.stet, views/ | The page, with a style sheet beside each view that needs one. |
| helpers.tests, svg_helpers.tests | What the tests share, for working the page and for reading SVG. |

It uses Stet's look, icons, tabs, menus, dialog, toasts, tooltips, shortcuts, undo, gestures and zoomable. It leaves out extra/panes, because the grid has a fixed shape and the two halves stack on a phone. The preview uses gestures and not zoomable, because a drag there turns the card.
