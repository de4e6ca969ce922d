# What the Ice Lets Go

A game for the browser. Fifteen ancient belongings are melting out of a snow patch, and you have
one warm week, in fourteen shifts, to get them into the museum.

Select a find, on the slope or in the list, and **Shade**, **Dig**, **Photograph** or **Lift** it.
Photographs and lifts use up your few hours. The three blankets and two diggers move for free, and
can be dragged anywhere. As you drag one, the streams and flags show what the shift will do, so you
can see a pedestal turn the water onto something else before you let it happen. The week ends with a
museum case of what you saved, and of what you proved belonged together.

"How to play" has the scoring, the keys and a choice of 9,999 patches. The week and your best scores
are kept in the browser.

    stet run --watch    # serves the page, and needs Node 22.15 or later
    stet test           # the page tests need Chromium
    stet prove

It's written in Stet, whose pages are experimental. It has only been tried in Chromium.

## The rules, and what's proved

These are proved for every patch and every sequence of moves.

- **An object can be lifted only when all of it is free of ice.** Nothing is saved in any other way,
  and a free object that's still on the slope can always be lifted while you have an hour left.
- **Only exposed parts decay.** A part that's still under ice after a move is exactly as it was.
- **Finds are grouped only if they were photographed in their original places.** A photograph records
  where the object lay at that moment, and its original place never changes. A group has two or more
  saved objects, all with one owner.
- **Each object ends up buried, saved or lost, exactly once.** None is added or dropped, a fate never
  changes, and all have one when the week ends. Each is then in just one of those three lists.
- **Covered ice survives,** and melting never adds ice.
- **Water leaves a square for the lowest of the three below it,** to within 2 cm, which is how a
  pedestal diverts it.

The proofs don't rule out a panic, and they say nothing about what's drawn.

These are only tested: how fast ice melts and exposed parts decay, that all the meltwater reaches the
river, when a stream moves a find, which fate a find that's left behind gets, the layout of a patch,
the score, that the case shows each saved object once, saving and Undo, and the page's controls, words
and figures. Tests read only a few pixels of the canvas, and the rest was checked by eye.

## Where the brief was silent

- A find may be lifted without a photograph, which saves an hour and gives up its group. The page
  asks first, if a photograph could still be taken.
- A find can be photographed once any part of it shows. That still counts if it's washed downhill
  later, and then saved.
- Within a shift the ice melts first, so a part can come out, decay and be washed along in one shift.
- When the week ends, what the ice still holds is buried, and what lies loose is lost.

## Saved weeks

A saved week is a patch's number and its moves, which are replayed at each visit. So a change to the
layout, the weather, the catalog or the rules would change weeks that players have already saved.
rules/journal.tests fails when that happens. It has fingerprints of all 9,999 layouts and of every
shift of a hundred weeks, and it replays a save from the first version.

A save doesn't say which rules it was played under, since there has only been one set. If you mean to
change them, first give `Journal` a version, and either keep the old rules for old saves or tell the
player that their week has to start again. Only then record new fingerprints.

## The code

Everything is in site/src.

- rules/ has the rules and their claims, with no vars or views. Start at season.stet.
- scene/ draws the canvas, and views/ has the markup around it.
- game.stet keeps the moves and works the week out from them. hand.stet has the piece that's being
  moved, and commands.stet joins the buttons and keys to both.

The page uses Stet's look, icons, dialog, toasts and shortcuts. It leaves out these parts:

- extra/undo, since Undo only has to drop the last saved move.
- extra/zoomable, since the whole slope fits the screen, and a drag there moves the kit.
- extra/data_table, since the finds are a short list of buttons, with no columns to sort.
- widgets/tooltips, since a refused button explains itself in a toast, which also works by touch.
