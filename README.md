# Pop-Up Card Painter

Paint the front of a building in depths, and get the cuts and folds for a single sheet that stands up when it's opened and closes flat.

1. **Paint.** Pick a depth from 1 to 8, and paint with the brush, the block or the fill. Ink adds windows and doors, which are printed and not cut. Help lists the keys.
2. **Mend.** Red cells overhang, and can be propped up or trimmed back with one button. Amber ones make a strip that's too thin.
3. **Look.** The preview opens, shuts and turns. The side view unfolds the column under the pointer and measures it against the sheet.
4. **Make it.** Print the template at 100%, or download it as an SVG. Each of the three sizes fits A4 and US Letter.

The painting is saved in the browser after each stroke, and Copy link puts all of it in an address. There's no server.

It's written in Stet, whose pages are experimental. It has been tried only in Chromium, and no card from it has been cut from real paper.

    stet run --watch    # serves it at http://127.0.0.1:8080, with Node 22.15 or later
    stet test           # add --scripts for the checks that drive Chromium themselves
    stet prove
    stet release        # writes the site to site/dist

## Questions for the owner

- **Should a thin strip withhold the template?** Today it's only a warning, and the printout and the file don't show it. The figures for "too thin" need a trial with real card.
- **Should Clear ask first?** Today it erases at one click, and the painting is gone for good once the tab is closed. It could ask, or the browser could keep more than one painting.
- **Should a link have a checksum?** Today a link that's cut short is refused, but one with a letter changed opens a slightly different painting. Links that are already out couldn't be checked.

## The rules that it keeps

These are **proved** for every painting, in site/src/card unless another place is named.

- **Each column uses exactly the sheet's length, and no paper is used twice.** A column's staircase is one unbroken strip from the card's front edge to its top edge, and each of its squares comes from a different place on the flat sheet. None of it pokes out of the shut card.
- **Matching neighbors are joined into panels.** Each square is in just one panel. A panel is flat, is in one piece, and ends only at a cut, a fold or the sheet's edge.
- **Every panel stays attached.** Uncut paper leads from every square to the corner of the card. That's about the cuts, and not about how strong the paper is.
- **There's a template just when every column folds flat,** which is when no cell stands out past one below it. Otherwise the list of offending cells has all of those, and no others.
- **The template makes the building that was painted.** Each cell stands at its own height and depth. Neighboring squares are cut apart just where they stand in different places, and there's a valley or a mountain just where a strip turns that way.
- **Each strip that's too thin is listed once, and no other is,** by the figures below. The only ones held back are in or beside a column with an overhang. So on a card that's offered, every stretch of too-thin paper with a cut along each side is in a listed strip. A strip that's listed is still listed after any mend that leaves the other columns alone, and it always has cells to mark. That those are the right cells, and the count that the page gives, are only tested.
- **Both ways of mending give a card that folds,** and move no cell farther than they have to. They keep all the ink, except on a cell that's trimmed right back to the card, and they leave a painting that already folds as it is.
- **Working out the panels, the warnings and the template never panics.**
- **A painting's text reads back as the same painting,** and any text that isn't some painting's is refused (editing/code.stet).
- **No example or link replaces your own painting unless you've agreed** (app.stet). Telling your own painting from a blank card or an example, and what the question says, are only tested.

The proofs stop at these values. They don't say what's drawn from them, or that the page passes in the right painting and size. So these are only **tested**.

- **The SVG file.** For generated paintings, tests fold the file's own lines and get the painting back, with each cell's ink on its own square. Others check its scale, its dashes and its key. All that's proved of the lines is that their table gives each kind its own color and pattern, and that only a cut's is "none".
- **The printout.** It's compared with the file, and measured at each size. site/test/print.mjs checks in Chromium that the Print button starts a print, that each size makes one true-size page of PDF on A4 and on Letter whatever is on the screen, that no style sheet changes the lines' colors or dashes, and that the download opens as a picture.
- **The rest of what's drawn:** the marks on the grid, the buttons that are withheld, the preview and the side view.
- **The figure for extra paper,** which is compared with measuring the outline. It's only proved to be zero just when the card folds.
- **The tools, undo, storage, the address bar and the keys.** site/test/crash.mjs kills Chromium a few seconds after a stroke, and checks that the painting comes back. site/test/pointer.mjs checks that a stroke ends even if its release never reaches the page.

None of these rules relies on a check at run time. Nothing checks the wording of the instructions, the message for a link that the browser won't copy, or what a real printer does.

## What the brief left open

- **A thin strip is a warning, and doesn't withhold the template,** since the card still folds. A strip is paper that's cut free on both sides. It's too thin if it's under 4 mm wide, or under 9 mm and more than 6 times as long as it's wide. Those figures are rules of thumb. A strip runs for as long as both of its sides are cut, whatever slits it has, and ends where either side is joined to the paper beside it. If it has thinner strips in it, the page counts just those. One that's in or beside a column with an overhang isn't reported until that's mended.
- **A card with overhangs is previewed with them propped up,** and says so, since the one that was painted can't be made.
- **The grid is 31 by 17,** and the card is long enough to hide any building on it when it's shut.
- **Mountains and valleys are as seen from the printed side,** which is the inside of the card.
- **A browser keeps one painting.** An example or a link asks before it replaces your own work, and Clear doesn't ask. After any of them, Undo brings it back until the page is reloaded or another tab paints.

## The code

| In site/src | |
|-|-|
| card/ | The rules and their claims. Read column, staircase, sheet, template and plan, in that order. The panels' lemmas are in card/proofs/. |
| editing/ | Strokes, the examples, and the text that's saved or shared. |
| pictures/ | Pure functions that work out the SVG paths, the camera and the shadows. |
| studio.stet | The painting that's being worked on, with its history. |
| views/ | The page, with a style sheet beside each view that needs one. |

It uses Stet's look, icons, tabs, menus, dialog, toasts, tooltips, shortcuts, undo, gestures and zoomable. It leaves out extra/panes, because the grid has a fixed shape and the two halves stack on a phone. The preview uses gestures and not zoomable, because a drag there turns the card.
