# A Pen to Dance With

Doodle across a launderette floor, and a second pen dances with yours. It reads the speed and curve of your last moment of drawing, and answers with one of eight figures. Your two trails, laced together by your joined hands, make a ribbon picture.

It's a page of HTML and SVG, written in Stet. Stet's pages are experimental, and this one has only been tried in Chromium.

    stet run --watch    # serves it at http://127.0.0.1:8080
    stet test           # needs Node 22.15 or later, and Chromium
    stet test --scripts # also runs test/, which needs Python 3
    stet prove
    stet release        # writes the site to site/dist

## How to dance

- **Press and draw** with a mouse, a finger or a stylus. Or Tab to the floor, where the arrow keys lead, Space lowers and lifts your pen, and Shift hurries.
- **The dance card** says how to lead each figure, and counts those in your picture. Hold still in the open for a twirl, which makes a flower.
- **Your pen may cross the furniture, but your partner won't.** If you leave it behind, it waits in a dotted circle. Draw back into the circle, or lift your pen, which then goes to fetch it.
- **Arrange** lets you move the furniture, or put it away, to clear a ballroom or set a slalom.
- **Reflect** adds the mirror image of your newest line, for butterflies, hearts and pairs of flowers.
- **Your picture is kept on the device,** and is there when you come back. It's sent nowhere.
- **Save** downloads the picture as SVG. **Mop** clears the floor, and Undo (Ctrl+Z or ⌘Z) takes back a line, a mopping or a change of the room, up to 200 of them.
- **If you draw faster than the pens can dance,** they hurry through your lines in order. Save, Undo, Reflect, Mop, Arrange and Show me finish those lines first.
- **Show me** plays the opening dance again, without touching your picture. **Music** plays the beat, and the inks recolor the whole picture.

## The rules

The dance moves in ticks, 32 to a beat, on a floor that's measured in whole millimeters. A step is *allowed* if it's at most 420 mm long, ends within a meter of the leader, and has clear floor in the whole rectangle between its two ends.

These five rules are **proved** for every tick of a dance, hurried or not, in any room, wherever the leader goes. They're about the two nibs, so a pen's body and the joined hands may pass over furniture.

1. **The partner never goes beyond arm's length.** Every step that it takes ends within a meter of the leader. Their hands are joined exactly when they're that close.
2. **It never goes through the furniture** or off the floor, at any point along a step.
3. **It waits, with the hands released, if it can't follow.** It lets go exactly when there's no allowed step to any point at all. It then doesn't move until the leader is back in reach, and takes hold again as soon as they are.
4. **Each figure lasts a whole number of beats.** It starts on a beat, and ends exactly when its beats are up, even if the partner has let go. On a beat between figures, a couple with joined hands begin the figure that was chosen, if one was. They sway only when that's a twirl whose planned steps don't fit.
5. **A twirl starts only where there's room to finish it.** A step is planned for each of its ticks, over clear floor and in reach of the leader. Those steps stay clear, even as the twirl travels with the leader. It's broken only if the leader is out of reach of its next step, so one who stands still gets the whole twirl.

The rules hold because the footwork only suggests steps. A small proved module checks each one, and searches for itself if none will do.

They don't cover the jump to a new dance, when both pens take a new place and any figure is dropped. That happens when the opening dance starts or you draw during it, when you press Done or get another room, and if the pens ever fail to reach a line (see "Keeping up").

It's also proved that:

- **The pens' steps can't crash or hang,** for the first half a million years of a dance. Nor can adding a step to a ribbon, or making the SVG. Following the browser's reports of your hand, working out the ways through a room, and putting a finished line in the picture, are only tested.
- **Your pen takes your hand's moves in order, and never two in one tick.** That the moves are the line that you drew, and that each one is inked, are only tested.
- **A ribbon's partner stays on the floor, and only moves with the hands joined,** even in a line that's reopened or reflected. A lace only joins hands that are in reach. A line that's being drawn has ink from its first tick.
- **Every picture has passed two checks:** no furniture is on the partner's trail, and no piece is off the floor or overlaps another. That holds whether it's arranged, reflected, undone, redone, reopened or saved. For a line that you've just drawn, the trail check is made as the page runs, each time that one is added.
- **Arranging never alters a line, and a refusal leaves the picture as it was.** If the pieces fit on the floor, a room is refused for covering the trail exactly when it fails the trail check.
- **A reflection has every step of the newest line, exactly mirrored,** with the same figures. Reflect never alters or removes a line or changes the room, and a refusal leaves the picture as it was. It's refused exactly when there's no line, a line is found with the same trails, or the reflection fails the trail check. Comparing trails, and that the laces and the SVG come out mirrored too, are only tested.
- **Packing a picture to keep it loses nothing.** Each line unpacks to the same ink and figures, the room to the same places, and an undamaged file to what was put in it. That your picture comes back is only tested, since no proof covers what goes into the file, storing it, or accepting it when the page opens.
- **Reading the kept picture writes nothing,** whether to open it or to look at another tab's. When the page does write is only tested.

**The checks themselves are only tested.** The trail check is proved to miss no point of a step that it looks at. But it isn't proved to look along every step, or to pass furniture that's clear of the trail.

The proofs stop here, and these are **only tested**:

| What | How |
|-|-|
| The suggestions are good ones, so that the partner finds its way round things, and isn't led to where no step is allowed | Generated walks round the furniture |
| A step that the partner finds for itself is the shortest | Against trying every point |
| A twirl's plan fits wherever there's 77 cm of room, and a dance begins hand in hand | On a grid over the usual floor. The beginning is tried in generated rooms too |
| Your trail has a step for each sixtieth of a second of your line, wherever the pens were and however busy the page is, and your pen catches up | Generated lines and frames against a plain model, generated freezes of a real browser, and a circle on half an hour of drawing |
| A stylus takes the lead from a finger | Every order in which the two can land, move and lift, in Chromium. No real stylus has been tried |
| Which figure a line gets | Examples, and generated wiggles and loops |
| Each figure's shape, and that a twirl keeps its shape as it travels | Examples |
| Your pen gets to the start of each line, with its partner | Generated lines, in rooms full of nooks and slits |
| The checks find furniture on the trail, even between two steps, and pieces that overlap or are off the floor | Examples, and generated steps past corners against a separate check |
| A room is refused just when floor is shut off | Examples, and generated rooms against walking to every patch of floor |
| Arranging and reflecting go in order with Undo, Redo, Mop and reloading | Generated sessions against a plain model, and the ticket's cases by mouse, finger and keys |
| The SVG paths, on the page and in the saved file, show the steps that were danced and keep rules 1 to 3 | Generated doodles, read back by code that shares only the floor plan |
| A reflection's trails, laces and faces are mirrored on the page and in Save, and it's refused just when the rules below say | Generated lines in generated rooms, generated sessions against a plain model that reads the caption too, and the ticket's cases |
| Undo, Redo, Mop, Save and Show me | Generated sessions, drawn by keyboard, against a plain model, and against a second tab that waits for the pens |
| When the picture is kept, which tab's it is, and when the browser asks | Generated sessions in two tabs against a plain model, and examples with a full device, a failed read and half an hour of drawing |
| The page warns before it replaces a picture that it hasn't shown, and tries again one that didn't open | Generated sessions in two tabs with failing reads, and every way for the first three reads to fail |
| A damaged file never gives a different picture | Generated cuts and changed bytes |
| A hurry inks each stroke within a second, changes no step, and doesn't crowd the music's beats | Generated strokes and tempos, and thirty strokes on the page |
| The furniture is drawn where the rules have it, and the rest of the page, with its pointer and touch controls | Examples |

The views, the page's state and the music still have indexes and sums that are checked at run time. The music's notes are tested, but how they sound isn't. The rules for Command and Ctrl haven't been tried on a Mac.

## Arranging the room

- **Arrange** finishes your lines, ends the opening dance and takes the pens off the floor. Nothing is inked until **Done**.
- The island of washers, both benches, the basket and the plant are loose. Drag one across the floor, or to or from the storeroom. **Turn** and **Put away** act on the piece that you touched last. **Usual room** puts all five back, or is refused whole.
- Or Tab to a piece. Space picks it up and sets it down, each arrow press moves it 10 cm, R turns a bench about its center, and Delete puts a piece away.
- Escape, Tab or an interrupted drag puts a carried piece back, and so does anything that changes the picture meanwhile.
- A carried piece passes over anything, but stays wholly on the floor. It has a tick where it may stand, and stripes and a cross where it may not. The caption says why.
- A bench comes out of the storeroom unturned. By keyboard, a piece comes out over its usual place.

A change is refused, and changes nothing, not even Redo, if it would:

1. **leave a piece partly off the floor, or overlapping another.** Two pieces may stand edge to edge.
2. **cover any of your partner's trail,** which is the straight line from each of its steps to the next. Your own trail and the laces may lie under furniture.
3. **shut off open floor,** which is floor that's 11 cm clear of the furniture and the walls. So **a gap of 23 cm or more is a way through, and one of 22 cm or less isn't,** with each piece's edges taken to the nearest centimeter. Between two corners, it's measured across or down the room, whichever is more. Putting a piece away is refused too, if the floor under it is shut in.

With everything else:

- After Done, or an Undo or Redo that changes the room, a new dance begins, hand in hand, on the open floor nearest your pen.
- Each change of the room is one step for Undo and Redo, in order with lines and moppings. Setting a piece down where it was is no change. Mop leaves the furniture alone.
- Save draws the furniture where it stands, and none that's put away.
- Show me ends arranging, and always plays in the usual room. Yours returns when you take the lead.
- No picture ever has furniture on your partner's trail, and arranging never alters a line.

## Reflecting a line

- **Reflect** finishes your lines, and then adds the newest one's mirror image on top: each point (x, y) of both trails and the laces becomes (9600 − x, y). It has the same colors and figures, though its lighter and darker faces may swap.
- The pens don't dance it, and the room and the inks stay as they are. From then on it's a line like any other, and one step for Undo and Redo.
- It's disabled when there's no line, finished or begun, while you're arranging, and during the opening dance.

Nothing is added, Redo is left alone and the caption says why, if:

1. **the picture already has a line with those two trails.** Trails are the same if they go through the same points in the same order, whatever their pauses, colors and figures. So a line that keeps both pens exactly on the middle of the floor is its own reflection.
2. **the reflection would put your partner's trail through furniture.** The room isn't the same on both sides, and no picture ever has furniture on that trail. A reflection is never trimmed or bent to fit, and no piece is moved for it. Move the piece with Arrange, and press Reflect again. The washers on the back wall can't be moved, and are wider than the dryers. Your own trail and the laces may lie under furniture, as usual.

The caption goes back to normal when you next draw, or change the picture's lines, room or inks.

## Keeping the picture

- Each finished line, reflection, change of the room, Undo, Redo, Mop and choice of inks is kept within a second, unless a notice says what's in the way. A line that's still being drawn may be lost, and the opening dance is never kept.
- The picture that comes back is exactly the one that you left, with its room, its inks and its counts, and opening the page never harms it. One that was kept before rooms could be arranged has the usual room. The opening dance plays by itself only if that picture has no lines and the usual room.
- No finished line is dropped. One that's drawn while the kept picture is still opening goes on top of it.
- If you draw or arrange before the kept picture has opened, its room wins, except that any piece on your partner's new trail is put away. If that uncovers floor that's shut in, another piece is put away to open it. Undo and Redo likewise put away a piece that's on a line which they bring back from before the opening.
- A line is finished in the room that it began in, so a kept picture with another room waits for your pen to lift.
- After reopening, Undo takes back up to 200 kept lines, newest first. Redo starts empty, and an earlier mopping or change of the room can't be undone.
- Each tab shows its own picture. What's kept is the whole picture of the tab that changed its lines or its room last. Opening or closing a tab changes nothing.
- While what's kept is another tab's picture, with other lines or another room, a notice says so within a second of your seeing the tab. Drawing or arranging then replaces that picture, and reloading opens it. If the tab can't read what's kept to compare it, the notice says that it may be newer.
- A notice of trouble with storage comes first. The notice of a newer picture is shown under it if the other tab changed last, and otherwise gives way to it.
- Inks belong to their picture. So those chosen in a tab whose picture has been replaced are kept only when its lines or its room next change.
- A tab that's hidden inks its lifted lines at once, so that they're kept.
- If the device won't keep the picture, the page says so and suggests Save, and tries again at the next change.
- If what was kept can't be read, the page says so, and opens as on a first visit. Each change to the lines or the room tries it again, and once it opens, the new lines go on top.
- A picture that's still damaged is replaced by that change, but only if the notice had already said that it would be. So a line that you finished before then waits for your next change to be kept. If the storage itself couldn't be reached, nothing is written over it.
- The browser asks before you leave only while a line is being drawn, or the picture is neither kept nor saved. A difference in inks alone doesn't count, and a picture with no lines never makes it ask.

Half an hour of drawing is kept in 1 to 1.5 MB, and reopens in about a second.

## Keeping up

- The pens are behind once they trail your hand by over a beat, which is about half a second. The whole dance then runs four times as fast, beat and all, or faster if it must, until they've caught up.
- While your pen is down and trails your hand, as it does after walking to a touch, the dance runs twice as fast as it otherwise would. The rest of the time it has 60 ticks a second.
- Your trail has a step for each sixtieth of a second that you drew. So it's the same wherever the pens were, and your partner reads your pace as you drew it.
- Each stroke is fully inked within a second of its lift, in any room, or of when a busy page is free again. Every line is danced in full and in order, and no step is skipped or lengthened.
- If the pens ever spent 240 ticks walking to a line, a new dance would begin at its start. No generated room has needed that, and the longest walk took 86.
- The music leaves out beats in a hurry, so that it never plays them closer together than usual.

A line that's drawn while the page is busy, as it is when it opens or recolors a large picture, may be inked late. But it has the whole path that the browser reports, danced at the pace at which you drew it. These are the limits:

- A press that comes before the page has started, while the window is still blank, begins no line.
- A browser that doesn't keep the moves that a busy page missed gives a straight cut in their place. Chromium keeps them only for a site on https or localhost.
- If the browser holds reports back while the page is free, the line has a pause there, and then goes on in full.
- Space begins a line where your pen stands, or where the keys have led it if it still has a line to ink. A lifted pen doesn't walk while the page is busy.
- The time that the tab is hidden is no part of a line. Nor is a spell of over a minute with no frame and no report, as when the device sleeps.

## Other rules

- A twirl never holds the leader back, so one who moves off can break it.
- The joined hands may pass over furniture.
- To keep hold, the partner may squeeze into a gap that's no way through. It comes out the way that it went in, and your lifted pen goes over the furniture to lead it out.
- Pressing or releasing Command lets go of every arrow, and a mouse press with Ctrl held starts no line.
- A figure that's interrupted, by lifting the pen or by pulling away, still counts out its beats before another can start.
- Where there's no room to twirl, the couple sway.
- The partner doesn't shave past a corner on a slant. So it can let go where only such a step would have kept hold, which was 13 of 535 releases in random doodles.
- A pointer only moves a line that it began. So while the keys are drawing, a hover does nothing, and a press starts a new line.
- While one pointer is drawing, another's press is ignored, except that a stylus takes the lead from a finger. The finger's line ends as if it had been lifted.
- A finger that isn't drawing is ignored until it lifts. It never interrupts a stylus, even by tapping beside the floor, though the buttons still work.
- Every press is a line, and one that doesn't move leaves a dot.
- A line that's begun on furniture, or within 11 cm of it or of a wall, is inked from the nearest open floor.

## Known limits

- In high-contrast mode the four inks look alike, and nothing shows which is chosen. The Music button is also nearly invisible while it's on.
- R doesn't turn a bench on a Russian keyboard.
- Chromium can ignore a tap just after a fast finger stroke.
- Mop doesn't ask, and can't be undone after a reload.

## The code

It's all in site/src, with each file's tests beside it. pictures.tests reads a picture back and judges it, and rooms.tests makes awkward rooms and random lines. golden/ has a picture that an earlier version kept. The Python scripts in test/ and slow/ drive the built site in Chromium, in real time, for what a page test can't do.

| Job | Files |
|-|-|
| The proved rules | geometry, room, partner, figures, dance, easel |
| Choosing steps | reading, choreography, footwork, wayfinding, vector |
| Leading | steering, hand, leader, showpiece |
| The picture and the music | ribbon, inks, poster, score, radio |
| The page's state | studio |
| Carrying the furniture | mover |
| Reflect, and why it added nothing | reflector |
| Keeping the picture | keepsake, keeper, locker |
| Views | app, stage, scenery, dancers, card, toolbar, inkwell, arranging, storeroom |

Of Stet's own parts, it uses the look, icons, tooltips, shortcuts and extra/undo. It has no dialog or toast, since mopping can be undone and the caption says what's happening. The notice about keeping is the look's alert, since it has to go when the trouble does, and the page can't take a toast back. The picture is one file, and not `storage.records`, so that two tabs can't mix their lines. The furniture isn't dragged by extra/sortable, which orders lists, or by extra/gestures, which pans and zooms a whole view. A refusal is in the caption and not a toast, since it follows on from what that said during the drag.
