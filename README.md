# A Pen to Dance With

This is a web page for doodling to unwind. You draw across a launderette floor, and a second pen dances with yours. It reads the speed and curve of your last moment of drawing, and answers with one of eight figures. Your two trails, laced together by your joined hands, make a ribbon picture.

The page is made of HTML and SVG, and is written in Stet. Stet's pages are experimental, and this one has only been tried in Chromium.

## Make a first picture

You need Stet, and Node 22.15 or later. Run this in the project's folder:

    stet run --watch

1. Open http://127.0.0.1:8080. On a first visit, the pens are already dancing to show you how.
2. Press **My turn**.
3. Press on the open floor at the left, between the washers and the bench, and draw to the middle of the room. Your partner dances beside you.
4. Hold still there for four seconds, and then let go. Your partner twirls, which makes a flower.
5. Press **Save**. Your browser downloads the picture as ribbon.svg.

The picture is also kept on your device, and is there when you come back. It's sent nowhere.

From there, the **dance card** says how to lead each figure, and counts those in your picture. **Reflect** adds the mirror image of your newest line, for butterflies and hearts. **Arrange** lets you move the furniture, and **Mop** clears the floor. **Music** plays the beat, the inks recolor the whole picture, and **Show me** plays the opening dance again without touching your picture.

## What's proved, and what's only tested

The dance moves in *ticks*, 32 to a beat, on a floor that's measured in whole millimeters. These five rules are **proved** for every tick of a dance, hurried or not, in any room, wherever you lead.

1. **Your partner never goes beyond arm's length.** Every step that it takes ends within a meter of you, and your hands are joined exactly when you're that close.
2. **It never goes through the furniture** or off the floor, at any point along a step.
3. **It waits, with the hands released, if it can't follow.** It lets go exactly when no step of up to 420 mm would end in your reach and have clear floor in the whole rectangle between its ends. It then doesn't move until you're back in reach, and takes hold again as soon as you are.
4. **Each figure lasts a whole number of beats.** It starts on a beat, and ends exactly when its beats are up, even if your partner has let go. On a beat between figures, a couple with joined hands begin the figure that was chosen, if one was. They sway only in place of a twirl whose steps don't fit.
5. **A twirl starts only where there's room to finish it.** Each of its steps is planned over clear floor and in your reach, and stays clear as the twirl travels with you. It's broken only if you're out of reach of its next step, so if you stand still you get all of it.

These rules are about the two nibs, so a pen's body and the joined hands may pass over furniture. They don't cover the jump to [a new dance](#dancing).

It's also proved that arranging never alters a line, that a reflection has every step of its line, mirrored, and that packing a picture to keep it loses nothing. Every picture has to pass two checks as well: that no furniture is on your partner's trail, and that no piece is off the floor or overlaps another.

The rest is **only tested**. That includes those two checks themselves, which figure you get and its shape, that the pens follow your hand and find their way, what the page and the saved file show, Undo, and that your picture comes back. [The proofs and tests in full](#the-proofs-and-tests-in-full) says just where each proof stops.

## The rules in full

### Drawing

- You can draw with a mouse, a finger or a stylus. Or Tab to the floor, where the arrow keys lead, Space lowers and lifts your pen, and Shift makes the arrows faster.
- Every press is a line, and one that doesn't move leaves a dot. A line that's begun on furniture, or within 11 cm of it or of a wall, is inked from the nearest open floor.
- Space begins a line where your pen stands, or where the keys have led it if it still has a line to ink.
- A pointer only moves a line that it began. While the keys are drawing, a hover does nothing, and a press starts a new line. While a pointer is drawing, another's press is ignored, except that a stylus takes the lead from a finger, whose line ends as if it had been lifted.
- A finger that isn't drawing is ignored until it lifts. It never interrupts a stylus, even by tapping beside the floor, though the buttons still work.
- Pressing or releasing Command lets go of every arrow, and a mouse press with Ctrl held starts no line.
- Undo (Ctrl+Z or ⌘Z) takes back a line, a reflection, a mopping or a change of the room. Each is one step, in the order that you made them, and there are up to 200.

### Dancing

- Your pen may cross the furniture, and your trail and the laces may lie under it. But no picture ever has furniture on your partner's trail, which is the straight line from each of its steps to the next.
- If you leave your partner behind, it waits in a dotted circle. Draw back into the circle, or lift your pen, which then goes to fetch it.
- Holding still in the open leads a twirl, and where there's no room for one, the couple sway. A twirl never holds you back, so you can break it by moving off.
- A figure that's interrupted, by lifting the pen or by pulling away, still counts out its beats before another can start.
- To keep hold, your partner may squeeze into a gap that's no way through. It comes out the way that it went in, and your lifted pen goes over the furniture to lead it out.
- Your partner doesn't shave past a corner on a slant. So it can let go where only such a step would have kept hold, which was 13 of 535 releases in random doodles.
- In a *new dance*, both pens take a new place, hand in hand, and any figure is dropped. One begins when the opening dance starts or you draw during it. After Done, or anything else that gives you another room, one begins on the open floor nearest your pen. If the pens ever spent 240 ticks walking to a line, one would begin at its start. No generated room has needed that, and the longest walk took 86.

### Keeping up with your hand

- Every line is danced in full and in order, with a step for each sixtieth of a second that you drew, and no step is skipped or lengthened. So your trail is the same wherever the pens were and however busy the page is, and your partner reads your pace as you drew it.
- The dance has 60 ticks a second, and catches up by going faster, beat and all. Once the pens are behind your hand by over a beat, which is about half a second, they *hurry* at four times that speed, or faster if they must, until they've caught up. While your pen is down and behind your hand, as it is after walking to a touch, it *chases* at twice the speed that it would otherwise have. The music leaves out beats, so that it never plays them closer together than usual.
- Each stroke is fully inked within a second of its lift, in any room. If the page is busy, as it is when it opens or recolors a large picture, that second begins when it's free again. A lifted pen doesn't walk meanwhile.
- Save, Undo, Reflect, Mop, Arrange and Show me finish your lines first. A tab that's hidden inks its lifted lines at once, so that they're kept.
- The time that the tab is hidden is no part of a line. Nor is a spell of over a minute with no frame and no report of your hand, as when the device sleeps.

### Arranging the room

- **Arrange** ends the opening dance and takes the pens off the floor. Nothing is inked until **Done**, and arranging never alters a line.
- The island of washers, both benches, the basket and the plant are loose. Drag one across the floor, or to or from the storeroom. **Turn** and **Put away** act on the piece that you touched last. **Usual room** puts all five back, or is refused whole.
- Or Tab to a piece. Space or Enter picks it up and sets it down, each arrow press moves it 10 cm, R turns a bench about its center, and Delete or Backspace puts a piece away.
- A carried piece passes over anything, but stays wholly on the floor. It has a tick where it may stand, and stripes and a cross where it may not. The caption says why.
- Escape, Tab or an interrupted drag puts a carried piece back, and so does anything that changes the picture meanwhile. Setting a piece down where it was is no change.
- A bench comes out of the storeroom unturned. By keyboard, a piece comes out over its usual place.
- Mop leaves the furniture alone. Save draws it where it stands, and none that's put away.
- Show me ends arranging, and always plays in the usual room. Yours returns when you take the lead.

A change is refused, and changes nothing, not even Redo, if it would:

1. **leave a piece partly off the floor, or overlapping another.** Two pieces may stand edge to edge.
2. **cover any of your partner's trail.**
3. **shut off open floor,** which is floor that's 11 cm clear of the furniture and the walls. So a gap of 23 cm or more is a way through, and one of 22 cm or less isn't, with each piece's edges taken to the nearest centimeter. Between two corners, it's measured across or down the room, whichever is more. Putting a piece away is refused too, if the floor under it is shut in.

### Reflecting a line

- **Reflect** adds the newest line's mirror image on top: each point (x, y) of both trails and the laces becomes (9600 − x, y). It has the same colors and figures, though its lighter and darker faces may swap.
- The pens don't dance it, and the room and the inks stay as they are. From then on it's a line like any other.
- Reflect is disabled when there's no line, finished or begun, while you're arranging, and during the opening dance.

Nothing is added, and Redo is left alone, if:

1. **the picture already has a line with those two trails.** Trails are the same if they go through the same points in the same order, whatever their pauses, colors and figures. So a line that keeps both pens exactly on the middle of the floor is its own reflection.
2. **the reflection would put your partner's trail through furniture.** The room isn't the same on both sides. A reflection is never trimmed or bent to fit, and no piece is moved for it, so move the piece with Arrange and press Reflect again. The washers on the back wall can't be moved, and are wider than the dryers.

The caption says which, until you next draw, or change the picture's lines, room or inks.

### Keeping the picture

A *change* here is a change to the lines or the room: a finished line, a reflection, a move of the furniture, Undo, Redo or Mop.

- Each change and each choice of inks is kept within a second, unless a notice says what's in the way. No finished line is dropped, but one that's still being drawn may be lost, and the opening dance is never kept.
- The picture that comes back is exactly the one that you left, with its room, its inks and its counts. One that was kept before rooms could be arranged has the usual room. The opening dance plays by itself only if that picture has no lines and the usual room.
- After reopening, Undo takes back up to 200 kept lines, newest first. Redo starts empty, and an earlier mopping or change of the room can't be undone.
- Each tab shows its own picture. What's kept is the whole picture of the tab that made the last change, and opening or closing a tab changes nothing. Inks belong to their picture, so those chosen in a tab whose picture has been replaced are kept only with its next change.
- If you draw or arrange before the kept picture has opened, your lines go on top of its lines once it does. Its room wins, but waits for your pen to lift, since a line is finished in the room that it began in. Any piece on your partner's new trail is then put away, and so is another if that uncovers floor that's shut in. Undo and Redo likewise put away a piece that's on a line which they bring back from before the opening.
- The browser asks before you leave only while a line is being drawn, or the picture is neither kept nor saved. A difference in inks alone doesn't count, and a picture with no lines never makes it ask.

| A notice says that | When | Your next change |
|-|-|-|
| your picture isn't being kept, and suggests Save | The device refused to keep it. | It tries to keep it again. |
| the storage couldn't be read, and suggests Save | The storage couldn't be reached, so the page opened as on a first visit. | It tries the kept picture again, and writes nothing over it unless it opens. |
| the kept picture couldn't be read | The picture was damaged, so the page opened as on a first visit. | It tries the picture again, and replaces it if it's still damaged. A change from before this notice replaces nothing, and waits for the next to be kept. |
| a newer picture is kept, which reloading opens | Another tab has kept other lines or another room. You're told within a second of seeing this tab. | It replaces that picture. |
| the kept picture may be newer | The tab couldn't read what's kept to compare it. | It replaces that picture. |

A notice of trouble with storage comes first. The notice of a newer picture is shown under it if the other tab changed last, and otherwise gives way to it.

Half an hour of drawing is kept in 1 to 1.5 MB, and reopens in about a second.

## Known limits

- In high-contrast mode the four inks look alike, and nothing shows which is chosen. The Music button is also nearly invisible while it's on.
- R doesn't turn a bench on a Russian keyboard.
- Chromium can ignore a tap just after a fast finger stroke.
- Mop doesn't ask, and can't be undone after a reload.
- A press that comes before the page has started, while the window is still blank, begins no line.
- A browser that doesn't keep the moves that a busy page missed gives a straight cut in their place. Chromium keeps them only for a site on https or localhost.
- If the browser holds its reports of your hand back while the page is free, the line has a pause there, and then goes on in full.

## The proofs and tests in full

The five rules of the dance hold because the footwork only suggests steps. A small proved module checks each one, and searches for itself if none will do. These are proved too:

- **The pens' steps can't crash or hang,** for the first half a million years of a dance. Nor can adding a step to a ribbon, or making the SVG. Following the browser's reports of your hand, the loop that runs the ticks, working out the ways through a room, and putting a finished line in the picture, are only tested.
- **Your pen takes your hand's moves in order, and never two in one tick.** That the moves are the line that you drew, and that each one is inked, are only tested.
- **A ribbon's partner stays on the floor, and only moves with the hands joined,** even in a line that's reopened or reflected. A lace only joins hands that are in reach. A line that's being drawn has ink from its first tick.
- **Every picture has passed two checks:** no furniture is on the partner's trail, and no piece is off the floor or overlaps another. That holds whether it's arranged, reflected, undone, redone, reopened or saved. For a line that you've just drawn, the trail check is made as the page runs. The trail check is proved to miss no point of a step that it looks at, but not to look along every step, or to pass furniture that's clear of the trail.
- **Arranging never alters a line, and a refusal leaves the picture as it was.** If the pieces fit on the floor, a room is refused for covering the trail exactly when it fails the trail check.
- **A reflection has every step of the newest line, exactly mirrored,** with the same figures. Reflect never alters or removes a line or changes the room, and a refusal leaves the picture as it was. It's refused exactly when there's no line, a line is found with the same trails, or the reflection fails the trail check. Comparing trails, and that the laces and the SVG come out mirrored too, are only tested.
- **Packing a picture to keep it loses nothing.** Each line unpacks to the same ink and figures, the room to the same places, and an undamaged file to what was put in it. No proof covers what goes into the file, storing it, or accepting it when the page opens.
- **Reading the kept picture writes nothing,** whether to open it or to look at another tab's. When the page does write is only tested.

These are only tested:

| What | How |
|-|-|
| The partner finds its way round things without being stranded, and both pens get to the start of each line | Generated walks and lines, in rooms full of nooks and slits |
| A step that the partner finds for itself is the shortest | Against trying every point |
| A twirl's plan fits wherever there's 77 cm of room, and a dance begins hand in hand | A grid over the usual floor, and beginnings in generated rooms |
| Which figure a line gets, and its shape, even as a twirl travels | Examples, generated wiggles and loops, and the opening dance |
| The rules for keeping up with your hand | Generated lines, frames and tempos, a plain model, freezes of a real browser, and a circle on half an hour of drawing |
| A stylus takes the lead from a finger | Every order in which the two can land, move and lift |
| The two checks of a picture, and when floor is shut off | Examples, and generated steps and rooms against separate checks |
| The SVG, on the page and in Save, shows the steps that were danced or reflected, and keeps rules 1 to 3 | Generated doodles, read back by code that shares only the floor plan |
| Undo, Redo, Mop, Save, Show me, arranging, and when Reflect is refused | Examples, and generated sessions against plain models |
| The rules for keeping the picture, and its notices | Generated sessions in two tabs, a plain model, every way for the first three reads to fail, a full device, half an hour of drawing and earlier versions' files |
| A damaged file never gives a different picture | Generated cuts and changed bytes |
| The rest of the page, with its furniture and controls | Examples |

The views, the page's state and the music have indexes and sums that are checked at run time. The music's notes are tested, but how they sound isn't. Nobody has tried a real phone or stylus, or the rules for Command and Ctrl on a Mac.

## The code

    stet test           # needs Chromium too, and takes about ten minutes
    stet test --scripts # also runs test/, which needs Python 3
    stet prove
    stet release        # writes the site to site/dist

The code is all in site/src. Begin with duet.stet, which runs the dance, and with the table of states in ledger.stet, which says when a picture is written.

| Job | Files |
|-|-|
| The proved rules | geometry, room, partner, figures, dance, easel |
| Choosing steps | reading, choreography, footwork, wayfinding, vector |
| Leading | steering, hand, leader, showpiece |
| Running the dance, and catching up | duet, tempo |
| The picture and the music | ribbon, inks, poster, score, radio |
| The page's state | studio |
| Carrying the furniture | mover |
| Reflect, and why it added nothing | reflector |
| Keeping the picture | ledger, keeper, keepsake, locker, backdating |
| Views | app, stage, scenery, dancers, card, toolbar, inkwell, arranging, storeroom |

Each file's tests are beside it, and the keeper's are in four files. These are shared:

- helpers.tests has the steps and questions for a page, and lockers.tests has a fake device.
- rehearsal.tests drives the page's own loop without a page, and rooms.tests makes awkward rooms and random lines.
- pictures.tests reads a picture back and judges it. Like the plain models and the spec functions, it's kept apart from the code that it checks, even where it looks like a copy.
- golden/ has pictures that earlier versions kept.

The Python scripts in test/ and slow/ drive the built site in Chromium, in real time, for what a page test can't do. Run the slow one by hand, with `stet build && SITE=site/tmp/site slow/large_picture.py`.

Of Stet's own parts, the page uses the look, icons, tooltips, shortcuts and extra/undo. It has no dialog or toast, since mopping can be undone and the caption says what's happening. The notice about keeping is the look's alert, since it has to go when the trouble does, and the page can't take a toast back. The picture is one file, and not `storage.records`, so that two tabs can't mix their lines. The furniture isn't dragged by extra/sortable, which orders lists, or by extra/gestures, which pans and zooms a whole view. A refusal is in the caption and not a toast, since it follows on from what that said during the drag.
