# What the Ice Lets Go

This is a game for the browser. Fifteen ancient belongings are melting out of a snow patch, and you have
one warm week to get them into the museum. You shade some and dig out others, before the sun and the
meltwater ruin them. The game ends with a museum case of what you saved, and of what you proved belonged
together. You can also go on an expedition of three short summers, where what you keep frozen waits for
your return.

## Start it

You need Stet, and Node 22.15 or later. Run this, and open http://127.0.0.1:8080.

    stet run --watch

## Play a first rescue

A first visit opens on Monday morning on patch 11, with find 1, the left sandal, selected. One end of it
is still frozen in.

1. Press **Dig** (or the key D). Ingrid goes to the sandal.
2. Press **Photograph** (P). That takes one of this morning's three hours.
3. Press **End the shift** (E). The ice melts, and the page says "The left sandal came free."
4. Press **Lift** (L). The notebook reads "Saved, photographed in place."
5. End the other thirteen shifts. The case is "A drawer in the storeroom", with 49 points and
   "1 saved · 13 lost · 1 buried".

To do better, select other finds, on the slope or in the list, and **Shade** those that have to wait. You
can drag the three blankets and two diggers anywhere. As you do, the streams and flags show what the
shift will do, so you can see the water turn onto something else before you let it happen. "How to play"
has the scoring, the keys, and a choice of 9,999 patches and both kinds of game.

## The rules

A rule that's marked *(proved)* holds for every patch and every sequence of moves, in both kinds of game.
The mark covers the whole of its bullet. The other rules are only tested.

The slope is a grid of squares. A find lies across a few of them, with one *part* in each. It's *in sight*
once a part is out, or shows as a dark shape under 16 cm of ice or less. The *kit* is the blankets and
diggers, and each *piece* of it takes up a *plot* of two squares by two. A square's *flow* is the water
that crosses it in a shift.

### Shifts and hours

- A week has fourteen shifts, and each has a few hours of its own.
- A close photograph or a lift takes one hour, a wide shot takes two, and moving the kit takes none. A
  move that's refused changes nothing. *(proved)*
- Nothing melts, decays or washes until the shift is ended. Then the ice melts first, and the other rules
  go by the ice that's left. So a find can come out, decay, wash away and be lost in one shift. *(proved)*
- Undo drops just the last move, and never the end of a shift or a winter. *(proved)*
- Undo isn't a move itself. It replays the game without the last one, so it can take back a photograph or
  a lift within its shift, and the find still ends the game with one fate.

### Ice, water and decay

- Covered ice survives, as a pedestal, and no move adds ice. In a shift, other ice loses a centimeter for
  each degree, what each digger on it takes, and up to 5 cm more as its flow grows. *(proved)*
- Water leaves a square for the lowest of the three below it, to within 2 cm, which is how a pedestal
  diverts it. A square's flow is its own meltwater and rain, and all that drains into it. All of it
  reaches the river. *(proved)*
- A loose find goes up to three rows with the strongest stream that crosses it, for as long as that's
  strong enough for its material. Nothing else moves one. *(proved)*
- Neither a pedestal nor another find stops a washed find. So one end can ride up onto a pedestal, and two
  finds can share a square.
- Only exposed parts decay, and a part that's under ice is in perfect condition. What an exposed one loses
  is set by its material, the light and its square's flow. A blanket keeps off the light, but not the
  water. No part's condition ever rises. *(proved)*

### Photographs

- A find can be photographed once, while some of it shows and it's still on the slope in its original
  place. If you have an hour left, a close photograph of such a find is never refused. The photograph
  still counts if the find is washed downhill later. *(proved)*
- A **Wide shot** photographs every find that a close photograph could, and no other, so it leaves out one
  that has washed out of place. Each picture counts as a close one does. It's refused only if too few
  hours are left, or if there are fewer than two such finds. *(proved)*
- A wide shot (W) needs no find selected, and a message lists its finds, lowest first. It's one move, so
  one Undo takes back all of it. When it would be refused, its button looks unready, and gives the first
  of those two reasons. W does nothing in winter or at the case.

### Lifting, and each object's fate

- An object can be lifted only when all of it is free of ice, and nothing is saved in any other way. A
  free object that's still on the slope can always be lifted while you have an hour left. What has come
  free stays free. *(proved)*
- Lifting a find without a photograph saves an hour, and gives up its group. The page asks first, if a
  photograph could still be taken.
- Each object ends up buried, saved or lost, exactly once. A patch starts with one of each of the fifteen.
  None is added or dropped, no move changes a fate, and all have one when the game ends. *(proved)*
- An object is buried only when the game ends, and only if the ice still holds some of it. *(proved)*
- An object is lost only if a part has decayed to 0%, if a stream takes it off the last row, or if it lies
  loose in a storm, which always takes it. It can't be lost until some of it has come out of the ice.
  *(proved)*
- A storm ends a week, and each Wednesday afternoon and late summer of an expedition, but no other shift.
  *(proved)*
- The flags and the advice warn of a storm.

### The museum and the score

- Finds are grouped only if they were photographed in their original places. An owner who has two or more
  such finds saved has exactly one group, with all of those in it and nothing else. Other owners have
  none. *(proved)*
- The museum lists each object once: in its group, or as saved alone, lost or buried. *(proved)*
- Only what's saved scores. A find earns its worst part's share of its worth, rounded up. A group of two
  earns one bonus, and a group of three earns three. *(proved)*
- Each patch has a best week and a best expedition. Recording a score never lowers a patch's best, or
  touches a best of the other kind of game. *(proved)*
- Only a finished game sets a best score, and a new game or another tab keeps them all.
- "Try this patch again" and "Go to a new patch" keep the kind of game, and each case also offers the
  other kind on its patch. There's one game at a time, so "How to play" asks before it gives one up.

### Expeditions

An expedition is three summers on one patch, with the week's layout and rules, apart from these.

- A summer has six shifts, from Monday morning to Wednesday afternoon. Mornings have 2 hours and
  afternoons 1. Bright, gray and wet summers follow in that order, going round, and the first is bright,
  gray or wet as the patch's number divided by 3 leaves 0, 1 or 2.
- *Late summer* is a seventh shift in the first two summers. It has no hours. The diggers go to camp as it
  begins and can't be placed, while the blankets stay out and can still be moved. *(proved)*
- Late summer has sun at 22°.
- Winter follows late summer, and no find and no ice changes until the next Monday morning. All the kit
  is in camp, and the only move is "Return next summer", which is never refused. *(proved)*
- The winter page names no find that has never shown a part, and names each proved group's finds by rising
  number. Its picture marks each find that was in sight with its number alone. It has "How to play" too,
  so an expedition can be given up in winter.
- A saved find is marked with the summer that it was lifted in. *(proved)*
- The case comes after the third Wednesday afternoon. Each exhibit gives its summer, and a group may span
  summers. A buried find "stays in the ice", where a week's "waits for another summer".

### Shade and Dig

They send a piece from camp, or else the first that isn't busy. You can still move a busy one by hand.

- A blanket is *on* a find if it covers any part of it. A digger has to be on a frozen part that no
  blanket covers.
- A piece *guards* a find in sight if, with that piece alone sent to camp, the coming shift would end
  worse for that find. Lost, in a storm or otherwise, is worse than washed downhill, which is worse than
  staying put. Decay counts only if the find would rot away. If the piece is on no find, it reads "guards
  find 1", with the lowest number that it guards.
- A piece is busy just when it's on a find in sight or guards one, however it got there. Shade and Dig
  never take a busy piece. *(proved)*
- Shade chooses among the plots that cover the most of the find's unshaded exposed parts, or of its
  unshaded frozen parts if it has none of those. It prefers one that stops no digging on a frozen part of
  another find in sight, then one over fewer of this find's unshaded frozen parts, and then the first in
  reading order. If they all stop some, the blanket still goes, and a message gives the lowest number
  whose digging it stops. Stopping the digging on the shaded find itself gets no message.
- When Shade sends a blanket before an expedition's storm, it keeps the find from being lost, if any plot
  over the find's unshaded parts would. *(proved)*
- It chooses among those plots by the same preferences. It takes no notice of the storm that ends a week.
- The first morning's advice leaves out Dig if a stream would then take the find.

### Moving the kit

- A piece goes where it's sent, except in winter or if it's a digger in late summer. *(proved)*
- Putting a piece down, in any way, does just what the page was showing, and is one move at most. Ending
  the shift puts a held piece down too, so the shift does what the flags said.
- A drag on the slope that goes off the picture shows the piece "in camp", and the shift without it.
  Letting go then sends it there. That goes for a piece that's already in hand too.
- A drag from a piece's button works by mouse or finger, wherever the piece is, and doesn't scroll the
  page. Off the picture it shows the piece where it was, and letting go there changes nothing. A press on
  a button that moves 16 pixels or less is a click.
- A piece that's picked up by a click or a key follows the pointer, and off the picture it's shown where
  it was.

### Flags

- Each find in sight is given one flag, inside the picture and clear of every other flag. Any point of a
  flag stands for that flag's find. *(proved)*
- A flag stands just above and to the left of its find's first part. It moves to a clear place nearby if
  it would overlap another flag or leave the picture, or if two finds start in one square.
- A flag that has moved is tied by a string to a dot on its find, on a part that has its square to itself
  if there is one. A flag that would hide that dot moves too.
- A click or tap on a flag's number or warning selects its find, whatever lies under it. A drag that
  starts there still moves a piece under it, and a click with a piece in hand puts the piece down.

### Keys, phones and tabs

- A key that's held down acts once, apart from N and the arrows.
- On a phone, Shade, Dig, Photograph and Lift come above the find's picture, and toasts come at the top.
  Wide shot is in the bar at the bottom, beside Undo. At 390 by 800 all five are in view with the whole
  slope, under up to five lines of news and advice. An expedition's news scrolls if it needs more, and all
  that one of its storms took shares a sentence.
- Tabs share one game. A tab that has missed another's moves catches up when you next act, says so, and
  drops that action.
- A question closes unanswered when another tab changes the game. A tab that hasn't heard of the change
  drops the answer, as it does any action. "How to play" stays open until a new game has really begun.

### Saved games

- The browser keeps your best scores and your game. A saved game is a patch's number, the kind of game and
  its moves, which are replayed at each visit.
- A save's moves go through the same rules, even if someone has edited them. *(proved)*
- If a save can't be read, a new week starts on patch 11, and the page says so under the slope until it
  next saves. The old text is then kept in the browser as "journal.unread". The page says "game" if it
  can't tell which kind was saved.
- Each of a damaged save's two lists of best scores is kept if the text is whole JSON and that list is
  sound: pairs of whole numbers, with no patch twice. If the text is cut short, or a list is missing or
  has even one bad entry, all of that list is lost, and the page says which.

## Limits

- Stet's pages are experimental, and this one has only been tried in Chromium.
- The slope needs a reload after the browser resets its graphics. The game is kept.
- A find that's out of sight has no flag, and no piece counts as guarding it. So late summer can take one
  that you never saw.
- Outside an expedition's storms, Shade can endanger the find that it shades, with only its flag and the
  list to warn of it.
- A missing or misspelt name in a save, such as "movez" for "moves", doesn't by itself make the save
  unreadable. If the rest is sound, that part is lost with no message.
- Two tabs that save within a few milliseconds can lose one's change.

## What is proved, and what is only tested

The proofs cover the marked rules, which say how a move changes the ice and the finds, what the museum
makes of them, which pieces are busy and where the flags may stand. They stop at these places.

- **The page is only tested.** No proof says what's drawn or written, which move a button or a drag makes,
  or what reaches the browser's storage. That includes the warnings, the advice, the reason for a refusal,
  and that a click goes by the flags that were drawn. Tests read only a few pixels of the canvas, and the
  rest was checked by eye. The compiler does check that every question is asked through the one function
  that closes it when the game changes.
- **The figures come from the code's own tables,** so only tests would notice a wrong one. They are the
  weather, the order of the summers, each shift's hours, each find's material and worth, the diggers'
  depth, a stream's cut, the bonus, and the 2 cm and 5 cm above.
- **Some of what the proofs go by is only tested:** where a patch puts its ice and its finds, which finds
  are in sight, and which way water goes between squares that are within 2 cm.
- **The two proofs about Shade and Dig go by a forecast of the shift.** It's only tested that the shift
  then does what was forecast, and that they send a piece when one is spare.
- **It's only tested that a save is replayed in full,** and keeps its meaning.
- **The proofs don't rule out a panic.** That a patch has room for each find, and that a find has at least
  one part, are checked as it's laid out, and a test lays out all 9,999. That there's room for a flag is
  checked whenever one has to move.

## For programmers

    stet test     # the page tests need Chromium
    stet prove

Everything is in site/src, apart from proofs/found, where `stet prove` keeps its longer searches, and
saved/, where `stet accept` records the layout of a save.

- rules/ has the rules and their claims, with no vars or views. Start at `Season.play` in season.stet.
  outlook.stet forecasts a shift, dispatch.stet chooses for Shade and Dig, journal.stet is what's saved,
  and recovery.stet reads it back.
- rules/laws.stet and rules/proofs/ restate the rules for the claims. Keep those, and the tests' slow
  models, apart from the code, however alike they look.
- scene/ draws the canvas, and views/ has the markup around it. scene/layout.stet places the flags, for
  both drawing and clicking.
- game.stet keeps the moves and works the season out from them. hand.stet has the piece that's being
  moved, presses.stet follows the mouse and fingers, and commands.stet has the orders and their keys.
- Tests stand beside what they test. The page tests share the steps in playing.tests.

The page uses Stet's look, icons, dialog, toasts and shortcuts. It leaves out these parts:

- extra/undo, since Undo only has to drop the last saved move.
- extra/zoomable, since the whole slope fits the screen, and a drag there moves the kit.
- extra/gestures and extra/sortable, since a drag of the kit neither pans a picture nor reorders a list.
- extra/data_table, since the finds are a short list of buttons, with no columns to sort.
- widgets/tooltips, since a refused button explains itself in a toast, which also works by touch.

### Old saves

Since a save is replayed, a change to the layout, the weather, the catalog or the rules would change games
that players have already saved. rules/journal.tests watches for that. It has fingerprints of all 9,999
layouts, the catalog and every shift of a hundred weeks, a hundred expeditions and a hundred games with
wide shots, and it replays a save from the first version. It would miss a change that shows in none of them.

Saves need no rules version while each kind of game has one set of rules. If the rules ever change, old
saves must keep their meaning. So first give `Journal` a version, and keep the old rules and their
fingerprints for old saves. Shade and Dig are saved as the placing that they chose, so how they choose is
free to change. A wide shot is saved with no list of its finds, so choosing those is part of the rules.

A save that gives no kind is a week. One from before expeditions has no list of their scores to lose.

Take care with a rollback. A page from before expeditions can't play one, and drops their best scores when
it saves. A page from before the wide shot takes a game that has one for a damaged save, and keeps the
best scores.
