# Reviews

## 2027-01-08, of 2a90b88

I found three small bugs, all in the page, and none in the rules, the wide shot or the scoring.

### What I tried

All of this was on the built page in Chromium, apart from the searches, which ran on the rules alone.

- Eight whole games of random keys and clicks, with 52 wide shots. Hours, camera marks, Undo, reloads
  and best scores were right, and each find in sight was lost just when the page said it would be.
- 1,500 random games on the rules, with no panic. Sixty of them, opened in the page, had the same score,
  captions that added up to it, and fifteen objects in the case.
- An idle week and an idle expedition on all 9,999 patches, looking for unflagged losses and long news.
- Two tabs with a question open, a full storage, a dozen damaged saves, two older builds, odd patch
  numbers, held keys, a double click on "Return next summer" at nine sizes, and drags by mouse and finger.

I didn't try another browser, or two tabs that save within a few milliseconds.

### Bugs, worst first

**1. "Give up this week?" can throw away another tab's expedition.**

- Input: open two tabs on a week with two shifts ended. In the first, open "How to play", press "Start a
  new week", and leave its question open. In the second, start an expedition, take a wide shot and end
  the shift. Go back to the first, and press "Give it up".
- Right answer: the expedition stays, until the player agrees to give *it* up. README.md says that "How
  to play" asks before it gives a game up, and that a tab that has missed another's moves drops its
  action. Lift's question does close when another tab moves.
- What it did: the question stayed open, and still said "Give up this week?". The expedition was replaced
  by a new week, with no message and no way back.

**2. A save whose list of best scores is missing loses them without a word.**

- Input: the browser's "journal" has one letter wrong, as in
  `{"patch":11,"kind":"week","moves":[],"best_scorez":[[11,900]],"best_expeditions":[]}`. Open the page,
  and end the week.
- Right answer: a message that the best week scores are lost. README.md says that if "a list is missing
  or has even one bad entry, all of that list is lost, and the page says which".
- What it did: it gave no message, and the case said "Your best here: 0". With `"movez"` in place of
  `"moves"`, an expedition likewise went back to its first morning with no message.

**3. A blanket or a digger can't be dragged out of camp.**

- Input: on a first visit, drag Blanket A or Tomas from its button onto the middle of the slope.
- Right answer: the piece goes there. README.md says that all five "can be dragged anywhere", and every
  game starts with them in camp. The expeditions ticket counts "dragging Tomas onto the slope" as a way
  to place him.
- What it did: nothing. The piece stayed in camp, with no preview and no message, and on a phone the page
  scrolled. It works to click the button and then the slope, but "How to play" doesn't say so.

### For the owner to decide

1. **Should late summer take a find that was never in sight?** On patch 148, end six shifts of an
   expedition. The flags show two finds that will be lost. End the shift, and three are: "The darned
   mitten rotted away." It never had a flag, a row in the list or a dark shape. That happens in 57 of
   the 9,999 idle expeditions, and in no idle week. A storm can do it too: on patch 1326, end three
   shifts, Dig find 2 and end four more, and the ladle goes unflagged. The rules allow both, but
   README.md says that the flags warn of a storm, and the player had no way to know.
2. **Should a wide shot mark a find that has washed out of place?** On patch 11, end eight shifts of a
   week and press W. The ladle, find 10, is showing and is left out. The ticket says "anywhere on the
   slope". Leaving it out is deliberate, and keeps SPEC.md's rule on groups.
3. **Should a week's long news scroll on a phone, as an expedition's does?** At 390 by 800 on patch 1097,
   end eight shifts. Seven lines of news and advice push Shade, Dig, Photograph and Lift half behind the
   bottom bar. README.md promises them only up to five lines, but the ticket gives no such limit.
4. **Is it all right that an older page replaces a newer game?** The build from before the wide shot
   calls a game that has one unreadable, and its next move saves a new week over it. The build from
   before expeditions also drops their best scores, while it says "Your best scores are kept." Both
   leave the old text in "journal.unread", which no button brings back. This matters for a rollback.
5. **Is it all right that one lost character costs every best score?** A save that lacks only its last
   `}` loses both lists, though they're whole. The page says so, as README.md does.

## 2027-01-08, a second review, of 7e4e32c

I found three more small bugs, all in the picture of the slope. None loses a save or miscounts a score.
The code hasn't changed since the review above, so its bugs still stand.

### What I tried

The first three ran on the code alone, and I repeated what they found on the built page in Chromium. The
rest were on that page.

- 3,000 games of random Shade and Dig. All 20,822 blankets went to the plot that a separate model of
  README.md's rules chose, with the right message. "Is busy" and "will be dug out" were always true.
- The first morning's "press Dig to free the rest of it", which came true on all 9,536 patches that say it.
- A click on every flag, and flags that cover each other, in an idle week on all 9,999 patches.
- Enter held on a button, keys behind a dialog or with the focus lost, Caps Lock, Ctrl and Alt, two
  fingers, turning a phone with a piece in hand, and fourteen window sizes. At ten of those I checked that
  a double click can't answer "Lift it anyway" or "Give it up".
- Storage that the browser blocks, Back after another tab has moved, a save of 20,000 moves, three games
  with no reload, and a reset of the browser's graphics.

I didn't try another browser, a real phone or a screen reader.

### Bugs, worst first

**1. A click on a find's numbered flag can select another find.**

- Input: on patch 11, end six shifts of a week. Click or tap the middle of the "6" on the slope, and press
  Photograph.
- Right answer: find 6, the sled crossbar, is selected and photographed. README.md says to select a find
  "on the slope or in the list", and a click on most flags does select their own find.
- What it did: it selected find 11, the tow rope, and spent the hour on that. Undo gets the hour back, if
  the player notices before the shift ends. About one flag in ten does this, and 9,597 of the 9,999 idle
  weeks have one.

**2. A piece that's dragged off the picture is shown as staying, and then goes to camp.**

- Input: on patch 11, end seven shifts of a week, and Shade find 2, the red mitten. Drag the blanket up
  past the top of the picture, read the flags, and let go.
- Right answer: the mitten reads "Will rot away" before you let go. README.md says that as you drag, "the
  streams and flags show what the shift will do", and the page says so too during this very drag.
- What it did: once the pointer left the picture, the blanket was drawn back on the mitten, and read "on
  find 2". The mitten went from "Will rot away" to "Will lose 2%", so it looked as if letting go would
  cancel the drag. It sent the blanket to camp, with no message. Only then did the warning come back, and
  the shift rotted the mitten. "How to play" doesn't say that this is a way to camp.

**3. After the browser resets its graphics, the slope stays broken.**

- Input: open a new week at 1280 by 800, with the canvas drawn by the GPU, and restart Chromium's GPU
  process. I sent `Browser.crashGpuProcess` by the DevTools protocol. A player would meet this when a
  graphics driver restarts. The canvas gets "contextlost" and then "contextrestored".
- Right answer: the same picture comes back, since the browser has restored the canvas.
- What it did: the mountain, the ice, the river and the notebook's picture vanished. The rest was drawn
  too large, with the right and bottom cut off. Ending a shift brought back the ice but not the land, still
  too large, and a click on the mitten didn't select it. A reload mended it, with the game kept.

### For the owner to decide

1. **Should one flag hide another's "will be lost"?** On patch 405, end six shifts of a week. The knife has
   washed onto the left sandal, whose flag covers the knife's. The slope reads "6 −12% lost", with no 1,
   though it's find 1 that the shift sweeps away. The list is right, but on a phone it's off the screen.
   That happens in 150 of the 9,999 idle weeks. README.md does let two finds share a square.
2. **Should Shade lose the very find that it's asked to shade?** On patch 940, end one shift of a week, and
   press Dig and then Shade on find 1. The arrow goes from "Will lose 9%" to "Will be swept away", with no
   message, and the shift takes it. The flag does warn, and README.md only promises better in an
   expedition's storms. It's rare: 2 of the 20,822 blankets above.
