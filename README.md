# What the Ice Lets Go

A game for the browser. Fifteen ancient belongings are melting out of a snow patch, and you have
one warm week, in fourteen shifts, to get them into the museum. Or go on an expedition of three short
summers, where what you keep frozen waits for your return.

Select a find, on the slope or in the list, and **Shade**, **Dig**, **Photograph** or **Lift** it, or
step back and get several in one **Wide shot**. Photographs and lifts use up your few hours. The three
blankets and two diggers move for free, and can be dragged anywhere, from their buttons or from where
they lie. As you drag one, the streams and flags show what the shift will do, so you can see a pedestal
turn the water onto something else before you let it happen. The game ends with a museum case of what
you saved, and of what you proved belonged together.

"How to play" has the scoring, the keys, and a choice of 9,999 patches and both kinds of game. The game
and your best scores are kept in the browser.

    stet run --watch    # serves the page, and needs Node 22.15 or later
    stet test           # the page tests need Chromium
    stet prove

It's written in Stet, whose pages are experimental. It has only been tried in Chromium.

## Limits

- A save with a misspelt name inside it, such as "movez" for "moves", can lose that part with no message.
- The slope needs a reload after the browser resets its graphics. The game is kept.
- Outside an expedition's storms, Shade can endanger the find that it shades, with only its flag and the
  list to warn of it.

## The rules, and what's proved

These are proved for every patch and every sequence of moves, in a week and in an expedition.

The slope is a grid of squares. A find lies across a few of them, with one *part* in each. The *kit* is
the blankets and diggers, and each *piece* of it takes up a *plot* of two squares by two. A square's
*flow* is the water that crosses it in a shift.

Within a shift the ice melts first, and these rules go by the ice that's left. So a find that starts a
shift wholly under ice can come out, decay and be lost by the end of it.

- **An object can be lifted only when all of it is free of ice.** Nothing is saved in any other way,
  and a free object that's still on the slope can always be lifted while you have an hour left. What
  has come free stays free.
- **A find can be photographed once,** while some of it shows and it's still on the slope in its
  original place. That goes for a wide shot too. If you have an hour left, a close photograph of such a
  find is never refused.
- **A wide shot takes exactly 2 hours, or else it's refused and changes nothing.** It photographs every
  find that a close photograph could, and no other. It's refused only if there are fewer than 2 hours
  left, or fewer than two such finds.
- **A close photograph or a lift takes one hour, and moving the kit takes none.** A piece goes where
  it's sent, except in winter or if it's a digger in late summer. A move that's refused changes nothing,
  and nothing melts, decays or washes until the shift is ended.
- **Only exposed parts decay.** A part that's under ice is in perfect condition. What an exposed one
  loses is set by its material, the light and its square's flow. A blanket keeps off the light, but not
  the water. No part's condition ever rises.
- **Each object ends up buried, saved or lost, exactly once.** A patch starts with one of each of the
  fifteen. None is added or dropped, no move changes a fate, and all have one when the game ends.
  - It's buried only when the game ends, and only if the ice still holds some of it.
  - It's lost only if a part has decayed to 0%, if a stream takes it off the last row, or if it lies
    loose in a storm, which always takes it. It can't be lost until some of it has come out of the ice.
  - A storm ends a week, and each Wednesday afternoon and late summer of an expedition, but no other
    shift.
- **Late summer has no hours and no diggers.** They go to camp as it begins, and the blankets stay out.
- **Between late summer's end and the next Monday morning, no find and no ice changes.** All the kit is in
  camp, and the only move is to return, which is never refused.
- **A saved find is marked with the summer that it was lifted in.**
- **Finds are grouped only if they were photographed in their original places.** An owner who has two
  or more such finds saved has exactly one group, with all of those in it and nothing else. Other
  owners have none. The museum lists each object once: in its group, or as saved alone, lost or buried.
- **Covered ice survives,** and no move adds ice. In a shift, other ice loses a centimeter for each
  degree, what each digger on it takes, and up to 5 cm more as its flow grows.
- **Water leaves a square for the lowest of the three below it,** to within 2 cm, which is how a
  pedestal diverts it. A square's flow is its own meltwater and rain, and all that drains into it. All
  of it reaches the river.
- **That same flow moves the finds.** A loose one goes up to three rows with the strongest stream that
  crosses it, for as long as that's strong enough for its material. Nothing else moves one.
- **Shade and Dig never take a piece that's on a find in sight, or that guards one** from being lost or
  washed downhill. No other piece counts as busy (see "Shade and Dig").
- **When Shade sends a blanket before an expedition's storm, it keeps the find from being lost,** if any
  plot over the find's unshaded parts would.
- **Only what's saved scores.** A find earns its worst part's share of its worth, rounded up. A group
  of two earns one bonus, and a group of three earns three.
- **Undo drops just the last move, and never the end of a shift or a winter.**
- **Recording a score never lowers a patch's best,** or touches a best of the other kind of game.
- **A save's moves go through the same rules,** even if someone has edited them.
- **Each find in sight is given one flag, inside the picture and clear of every other flag.** Any point
  of a flag stands for that flag's find. That there's room for a flag is checked whenever one has to move.

### Where the proofs stop

- **The page.** They say nothing about what's drawn or written on it, which move a button makes, or what
  reaches the browser's storage. So the museum's lists and the flags' places are proved, and showing
  them is only tested. So is that a click goes by the flags that were drawn.
- **Finds that are out of sight.** A find is *in sight* once a part is out, or shows as a dark shape under
  16 cm of ice or less. Which finds those are is only tested. The others have no flag and no piece counts
  as guarding them, so late summer can take one that you never saw.
- **Forecasts.** The two rules on Shade and Dig go by a forecast of the shift. That the shift then does
  what was forecast is only tested.
- **The figures.** The weather, the order of the summers, each shift's hours, each find's material and
  worth, the diggers' depth, a stream's cut, the bonus and the 2 cm and 5 cm above come from the code's
  own tables. Only tests would notice a wrong one.
- **Undo.** It isn't a move. It replays the game without its last move, so it can take back a photograph
  or a lift within the same shift.
- **Crashes.** They don't rule out a panic. That a patch has room for each find, and that a find has at
  least one part, are checked as it's laid out. A test lays out all 9,999.

These are only tested too:

- Where a patch puts its ice and its finds, and which way water goes between squares that are within 2 cm.
- That Shade and Dig send a piece when one is spare, which piece and plot they choose apart from the rules
  above, and whose digging a blanket stops.
- The warnings, the advice, the reason that's given for a refusal, what the wide shot's message and the
  winter page name, and the layout on a phone.
- A flag's size and words, and that its place or its string shows whose it is.
- Dragging, and that putting a piece down does what the page was showing.
- That a question closes when another tab changes the game. The compiler checks that every question is
  asked through the one function that does this.
- That only a finished game sets a best score, and that a new game, another tab or a damaged save keeps
  the best scores.
- That a saved game is replayed in full and keeps its meaning, and that expeditions and the wide shot
  haven't changed the games that don't use them.

Tests read only a few pixels of the canvas, and the rest was checked by eye.

## Expeditions

An expedition is three summers on one patch, with the week's layout and rules, apart from these.

- **A summer** has six shifts, from Monday morning to Wednesday afternoon. Mornings have 2 hours and
  afternoons 1. Bright, gray and wet summers follow in that order, going round, and the first is bright,
  gray or wet as the patch's number divided by 3 leaves 0, 1 or 2.
- **Late summer** is a seventh shift in the first two summers, with sun at 22° and no hours. The diggers
  go to camp as it begins, and can't be placed. The blankets stay out, and can still be moved.
- **A storm** ends each Wednesday afternoon and each late summer, and whatever then lies loose is lost.
  The flags and the advice warn of it, and it counts for guarding.
- **Winter** follows late summer. The finds and the ice stay as they are, and all the kit goes to camp.
  The winter page names no find that has never shown a part, and names each proved group's finds by
  rising number. The only move is "Return next summer", which can't be undone.
- **The case** comes after the third Wednesday afternoon, and only then is anything buried. A buried
  find "stays in the ice", where a week's "waits for another summer". Each exhibit says which summer it
  was lifted in, and a group may span summers. Each patch has a best expedition, apart from its best
  week, and only a finished expedition sets it.
- **There's one game at a time,** so "How to play" asks before it gives one up. "Try this patch again" and
  "Go to a new patch" keep the kind of game, and each case also offers the other kind on its patch.

## The wide shot

**Wide shot**, or the key W, needs no find selected and takes 2 hours, in a week or an expedition.

- It photographs every find on the slope that has a part out of the ice and no photograph yet. Each
  picture counts as a close one does, and a message lists the finds, lowest first.
- **It leaves out a find that has washed out of place,** which doesn't count toward the two below either.
  The ticket that asked for it says "anywhere on the slope", but a find can only be photographed in its
  original place, and that rule comes first. Otherwise a washed find could join a group.
- It's refused with fewer than 2 hours left, or else if it would photograph fewer than two finds. The
  button then looks unready, and gives the first of those reasons. W does nothing in winter or at the case.
- It's one move, so one Undo takes back all of it.

## Shade and Dig

They send a piece from camp, or else the first that isn't busy. A piece is busy, however it got there,
if it's on a find in sight or guards one. You can still move it by hand.

- A blanket is *on* a find if it covers any part of it. A digger has to be on a frozen part that no
  blanket covers.
- A piece *guards* a find in sight if, with that piece alone sent to camp, the coming shift would end
  worse for that find. Lost is worse than washed downhill, which is worse than staying put. Decay counts
  only if the find would rot away. If the piece is on no find, it reads "guards find 1", with the lowest
  number that it guards.
- Shade chooses among the plots that cover the most of the find's unshaded exposed parts, or of its
  unshaded frozen parts if it has none of those. It prefers one that stops no digging on a frozen part
  of another find in sight, then one over fewer of this find's unshaded frozen parts, and then the first
  in reading order. If they all stop some, the blanket still goes, and a message gives the lowest number
  whose digging it stops. Stopping the digging on the shaded find itself gets no message.
- In an expedition's storms, if some plots over any of the find's unshaded parts would keep it from being
  lost, Shade chooses only among those, by the same preferences. It doesn't in a week's last shift.

## Flags

- A click or tap on a flag's number or warning selects that flag's find, whatever lies under it. A drag
  that starts there still moves a piece under it, and a click with a piece in hand puts the piece down.
- Each find in sight has a flag, just above and to the left of its first part. It moves to a clear place
  nearby if it would overlap another flag or leave the picture, or if two finds start in one square.
- A flag that has moved is tied by a string to a dot on its find, on a part that has its square to itself
  if there is one. A flag that would hide that dot moves too.

## Moving the kit

Putting a piece down, in any way, does just what the page was showing, and is one move at most.

- **A drag on the slope** that goes off the picture shows the piece "in camp", and the shift without it.
  Letting go, or ending the shift, then sends it there. That goes for a piece that's already in hand too.
- **A drag from a piece's button** works by mouse or finger, wherever the piece is, and doesn't scroll the
  page. Off the picture it shows the piece where it was, and letting go there changes nothing. A press
  that moves 16 pixels or less is a click.
- **A piece that's picked up** by a click or a key follows the pointer, and off the picture it's shown
  where it was.

## Where the brief was silent

- A find may be lifted without a photograph, which saves an hour and gives up its group. The page
  asks first, if a photograph could still be taken.
- A find can be photographed once any part of it shows. That still counts if it's washed downhill
  later, and then saved.
- Within a shift the ice melts first, so a part can come out, decay and be washed along in one shift.
- Neither a pedestal nor another find stops a washed find. It follows the stream under its wettest part,
  so its other end can ride up onto a pedestal, and two finds can share a square.
- Undo may take back a lift within its shift. The find still ends the game with one fate.
- When the week ends, what the ice still holds is buried, and what lies loose is lost.
- Ending a shift puts a held piece down where it's shown, so the shift does what the flags said.
- A key that's held down acts once, apart from N and the arrows.
- The first morning's advice leaves out Dig if a stream would then take the find.
- On a phone, Shade, Dig, Photograph and Lift come above the find's picture, and toasts come at the top.
  Wide shot is in the bar at the bottom, beside Undo. At 390 by 800 all five are in view with the whole
  slope, under up to five lines of news and advice. An expedition's news scrolls if it needs more, and
  all that one of its storms took shares a sentence.
- The winter picture marks each find that was in sight with its number alone. "How to play" is on that
  page too, so an expedition can be given up in winter.
- Tabs share one game. A tab that has missed another's moves catches up when you next act, says so, and
  drops that action. Two tabs that save within a few milliseconds can still lose one's change.
- A question closes unanswered when another tab changes the game. A tab that hasn't heard of the change
  drops the answer, as it does any action. "How to play" stays open until a new game has really begun.

## Saved games

A saved game is a patch's number, the kind of game and its moves, which are replayed at each visit. A
save that gives no kind is a week. So a change to the layout, the weather, the catalog or the rules
would change games that players have already saved. rules/journal.tests watches for that. It has
fingerprints of all 9,999 layouts, the catalog and every shift of a hundred weeks, a hundred
expeditions and a hundred games with wide shots, and it replays a save from the first version. It would
miss a change to the rules that shows in none of those games.

Saves need no rules version while each kind of game has one set of rules. If the rules ever change, old
saves must keep their meaning. So first give `Journal` a version, and keep the old rules and their
fingerprints for old saves. Shade and Dig are saved as the placing that they chose, so how they choose
is free to change. A wide shot is saved with no list of its finds, so choosing those is part of the rules.

If a save can't be read, a new week starts on patch 11, and the page says so under the slope until
it next saves. The old text is then kept in the browser as "journal.unread". Weeks and expeditions
each have a list of best scores, which is kept if the text is whole JSON and that list is sound: pairs of
whole numbers, with no patch twice. If the text is cut short, or a list is missing or has even one bad
entry, all of that list is lost, and the page says which. But a missing or misspelt part doesn't by itself
make a save unreadable, so if the rest is sound, there's no message (see "Limits"). A save from before
expeditions had no list for them to lose. The page says "game" if it can't tell which kind was saved.

A version of the page from before expeditions can't play one, and drops their best scores when it saves.
One from before the wide shot takes a game that has one for a damaged save, and keeps the best scores.

## The code

Everything is in site/src, apart from proofs/found, where `stet prove` keeps its longer searches.

- rules/ has the rules and their claims, with no vars or views. Start at `Season.play` in season.stet. A
  `Season` is a whole game of either kind, though most of the code calls one `week`, and schedule.stet
  has its shifts. laws.stet restates the rules for its claims. Keep that apart from the code, however
  alike they look.
- scene/ draws the canvas, and views/ has the markup around it. scene/layout.stet places the flags, for
  both drawing and clicking.
- game.stet keeps the moves and works the season out from them. hand.stet has the piece that's being
  moved, and commands.stet joins the buttons and keys to both.

The page uses Stet's look, icons, dialog, toasts and shortcuts. It leaves out these parts:

- extra/undo, since Undo only has to drop the last saved move.
- extra/zoomable, since the whole slope fits the screen, and a drag there moves the kit.
- extra/gestures and extra/sortable, since a drag of the kit neither pans a picture nor reorders a list.
- extra/data_table, since the finds are a short list of buttons, with no columns to sort.
- widgets/tooltips, since a refused button explains itself in a toast, which also works by touch.
