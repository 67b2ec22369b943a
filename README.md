# Pop-Up Card Painter

Paint the front of a building in depths, and get the cuts and folds for a single sheet that stands up when it's opened and closes flat.

1. **Paint.** Pick a depth from 1 to 8, and paint with the brush, the block or the fill. Ink adds windows and doors that are printed, and Cut out makes real ones. Help lists the keys.
2. **Mend.** Red cells overhang, and can be propped up, trimmed back or cut under with one button. Violet ones aren't held, and would flap, rock or fall out. Amber ones make a strip that's too thin.
3. **Look.** The preview opens, shuts and turns. The side view unfolds the column under the pointer and measures it against the sheet.
4. **Make it.** Print the template at 100%, or download it as an SVG. The gray parts are waste. Each of the three sizes fits A4 and US Letter, and "Fit to building" trims the card to what you've painted.

The painting is saved in the browser after each stroke, and Copy link puts all of it in an address. There's no server.

It's written in Stet, whose pages are experimental. It has been tried only in Chromium, and no card from it has been cut from real paper.

    stet run --watch    # serves it at http://127.0.0.1:8080, with Node 22.15 or later
    stet test           # add --scripts for the checks that drive Chromium themselves
    stet prove
    stet release        # writes the site to site/dist

## The owner's decisions

- **A thin strip stays a warning, shown on screen alone.** It doesn't withhold the template, and the printout and the file don't show it.
- **Clear doesn't ask,** since Undo is beside it.
- **Links get no checksum.** One that's cut short is refused, but one with a letter changed may open a slightly different painting.
- **A fitted card keeps its size,** even if that leaves one square of floor in front of a low wall.
- **A crash may lose a recent choice** of size, or of "Fit to building".
- **Undo keeps 200 steps.** It ends at a reload, or when another tab changes the painting in any way, even by opening a link.
- **With a dark high-contrast theme, print without background graphics,** or the page comes out black.

## Openings

- **Cut out makes any cell an opening,** even at depth 0. Its whole upright square is waste, and ledges and floor are never removed. It keeps its depth, which can be repainted and counts for overhangs.
- **Ink and an opening replace each other,** and whatever removes ink closes an opening: Remove ink, Erase, Clear, and being trimmed right back to the card.
- **Each edge between an opening and paper is a cut, and never a fold.** Openings that share an edge on the flat sheet are one hole, whatever their depths. The waste is gray, and is in the key whenever there is some.
- **A panel is held** if folds lead from it to the floor, each crossed toward the sheet's front edge, and also to the back, each crossed toward its top edge. Touching at a corner joins nothing. Apart from the floor and the back, it also needs folds on more than one line, or it would rock like a seesaw. Folds that lead through such a panel still count for its neighbors. Any other panel withholds the template. The page marks and counts its cells, once there are no overhangs. For a ledge that's the cell right under it, even if that's an opening.
- **The preview says when it shows paper that isn't held,** even while it's showing overhangs propped up.
- **An opening's edge counts as a cut for thin strips,** which can run across the sheet as well as along it. An opening or a cut inside a strip ends it only by going straight across all of it.
- **Only paper is marked amber.** The grid doesn't show ledges or floor, so if a strip has no other cell to mark, the openings that its ledge or floor meets are marked for it.
- **"Cut under them"** props up the overhangs, and makes an opening of each cell that it brought forward. It's offered just when the result would have a template.

## Thin paper

Paper is too thin if it's **under 4 mm wide, or under 9 mm and more than 6 times as long as it's wide.** Those figures are rules of thumb, and need a trial with real card.

- **A straight strip is paper that's cut free on both sides.** It runs for as long as both of its sides are cut, whatever slits it has, and ends where either side is joined to the paper beside it, or where it's cut right across. If it has thinner strips in it, the page counts just those.
- **Any other shape is measured at its necks.** A neck is the uncut paper between one row of the flat sheet's squares and the next, or one column and the next, from one cut to another. A crooked strip goes on for as long as each row's piece is held by nothing but one neck on each side, however it slants, steps or bulges. It's as wide as its widest neck, and as long as its count of rows. A single neck is enough if it's under 4 mm and ends at an opening.
- **A crooked strip is marked and counted like a straight one,** but isn't counted again if it shares paper with another. At a single neck, the square on each side is marked.
- **That misses some weak paper.** One wide neck, a fork or a hole starts the count of rows again, so a tab that's two squares high can end a post's warning. Necks aren't measured on the slant, a strip isn't followed round a right angle, and nothing weighs what a neck has to carry. A neck between the ends of two lengthwise cuts is passed, so a painting without openings has only straight strips.
- **A strip that's in or beside a column with an overhang** isn't reported until that's mended.

## Fit to building

- **The switch starts off.** Like the size, it's remembered, isn't in links, and isn't a step for Undo.
- **With it on, the card loses the blank paper that it doesn't need.** A cell is painted if it has a depth, ink or an opening. The card keeps three squares on each side of the painted cells, and at least three above them. The floor is as long as the back, and a blank card stays full size.
- **The back is no taller than it has to be,** but two older rules can make it taller than those three squares. The shut card still hides the building, so it's as tall as any cell's height and depth together. And the floor between the card's front edge and a doorway is never left as a thin strip, so a low, deep building may get one or two squares more, depending on the size.
- **Nothing else changes:** not the painting, the squares' size, the building's cuts and folds, or the warnings.
- **Everything that shows or measures the card follows it,** even in mid-stroke or while there's no template. The side view says when a column is off the card.
- **The key is never shrunk.** Under a narrow card, the printout and the file are as wide as the key.

## The rules that it keeps

These are **proved** for every painting, in site/src/card unless another place is named.

- **Each column uses exactly the sheet's length, counting its waste, and no paper is used twice.** A column's staircase is one unbroken strip from the card's front edge to its top edge, and each of its squares comes from a different place on the flat sheet. None of it pokes out of the shut card.
- **Matching neighbors are joined into panels.** Each square of paper is in just one panel, and waste is in none. A panel is flat, is in one piece, and ends only at a cut, a fold or the sheet's edge.
- **On a card that's offered, only the openings fall out, and every panel is held.** Uncut paper leads from each square that isn't waste to the corner of the card. That's about the cuts and folds, and not about how strong the paper is.
- **There's a template just when every column folds flat and all the paper is held.** A column folds when no cell stands out past one below it. Every overhanging cell is found, and no other, and the same goes for paper that isn't held. Once there are no overhangs, that paper always has cells to mark. The code and the claim share their check of which lines a square is folded on, so that's only tested, against the template's own folds.
- **The template makes the building that was painted.** Each cell stands at its own height and depth, and the waste is just the openings' upright squares. Waste is cut from paper on every side, and has no line through it. Paper is cut from paper just where the two stand in different places, and there's a valley or a mountain just where paper turns that way.
- **Straight strips that are too thin are flagged.** Each is found once, and no other straight one is. Every warning, straight or crooked, is about paper, and has cells to mark.
- **On a card that's offered, every neck under 4 mm that ends at an opening has marked paper beside it,** whatever shape it's in. Finding longer crooked strips, and flagging no sturdy ones, are only tested.
- **A straight strip's warning is held back only while there's an overhang in or beside its columns.** One that's already shown is still there after any mend that changes only the columns with overhangs. For crooked strips that's only tested, with the three mends.
- **A painting without openings is refused only for an overhang.** Its template has no waste and no cut across the sheet, so its only strips are those between two lengthwise cuts.
- **All three mends give columns that fold,** and move no cell farther than they have to. They keep all the ink and openings, except on a cell that's trimmed right back to the card, or one that "Cut under them" brings forward and opens. They leave a painting that already folds as it is. The check that decides whether to offer "Cut under them" passes just when the result has a template. The other two can leave paper that isn't held.
- **A fitted card has the number of squares that "Fit to building" describes above,** and no shorter one would keep those rules.
- **On a fitted card that's offered, no cut, fold or waste is lost,** apart from the ends of the spine. Each column uses exactly the shorter length, none of it pokes out of the shut card, and every panel is still held and attached. The other rules here are proved of the whole sheet, before it's trimmed. That trimming splits no panel is only tested.
- **A fitted card's cuts stay at least three squares from the sides and the top, and one from the front edge.** The floor in front of a doorway is never a thin strip.
- **Working out the panels, the warnings, the template and the fitted size never panics.**
- **A painting's text reads back as the same painting,** and any text that isn't some painting's is refused (editing/code.stet).
- **No example or link replaces your own painting unless you've agreed** (app.stet). The page waits for storage before it looks for yours. That a crashed browser has put your painting back by then is only tested, as are telling it from a blank card or an example, and what the question says.

The proofs cover what's worked out from a painting. They don't cover what's drawn from that, or that the page works from the right painting, size and setting of the switch. So these are only **tested**.

- **The SVG file.** For generated paintings, tests fold the file's own lines and get the painting back, with each cell's ink on its own square. With openings, they check that the file differs just at their edges, and that only they come away. A fitted file is folded too, and compared with the whole sheet's. Others check its scale, its dashes and its key. All that's proved of the lines is that their table gives each kind its own color and pattern, and that only a cut has no dashes.
- **The printout.** It's compared with the file, and measured at each size. site/test/print.mjs checks in Chromium that the Print button starts a print, that each size makes one true-size page of PDF on A4 and on Letter whatever is on the screen, as do two fitted cards, that no style sheet changes the lines' colors or dashes, and that the download opens as a picture.
- **The rest of what's drawn:** which cells are marked for a warning, the buttons that are withheld, the counts, the sizes in millimeters, the preview with its holes and shadows, the side view, and the layout on a phone. site/src/openings.tests has the owner's cases for openings, and site/src/fitting.tests has those for fitting, apart from the side view's, which are beside it. site/test/seams.mjs checks on Chromium's pixels that a flat roof shows no seams.
- **Crooked strips.** Generated paths wander across a hole, on both sides of each figure, and site/src/weak_paper.tests has the owner's cases.
- **The figure for extra paper,** which is compared with measuring the outline. It's only proved to be zero just when the card folds.
- **The tools, the switch, undo, storage, the address bar and the keys.** site/test/crash.mjs kills Chromium a few seconds after a stroke, and checks that the painting comes back, and crash_link.mjs checks that a link then still asks. pointer.mjs and turning.mjs check that a drag on the grid, the preview or the template ends even if its release never reaches the page.

None of these rules relies on a check at run time. Nothing checks the wording of the instructions, the message for a link that the browser won't copy, or what a real printer does.

## What the brief left open

- **A card with overhangs is previewed with them propped up,** and says so, since the one that was painted can't be made.
- **The grid is 31 by 17,** and the full card is long enough to hide any building on it when it's shut.
- **Mountains and valleys are as seen from the printed side,** which is the inside of the card.
- **On a phone that's held sideways,** the grid shrinks until it fits on the screen with the palette, and there's room beside it to scroll.
- **A browser keeps one painting.** An example or a link asks before it replaces your own work, even just after a crash. After either, or Clear, Undo brings it back.

## The code

| In site/src | |
|-|-|
| card/ | The rules and their claims. Read column, staircase, sheet, template, held, thin_strips, necks, plan, bounds and fitted, in that order. Most lemmas are in card/proofs/. |
| editing/ | Strokes, the examples, and the text that's saved or shared. |
| pictures/ | Pure functions that work out the SVG paths, the camera and the shadows. |
| studio.stet | The painting that's being worked on, with its history. |
| views/ | The page, with a style sheet beside each view that needs one. |

It uses Stet's look, icons, tabs, menus, dialog, toasts, tooltips, shortcuts, undo, gestures and zoomable. It leaves out extra/panes, because the grid has a fixed shape and the two halves stack on a phone. The preview uses gestures and not zoomable, because a drag there turns the card.
