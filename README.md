# A Pen to Dance With

Doodle across a launderette floor, and a second pen dances with yours. It reads the speed and curve of your last moment of drawing, and answers with one of eight figures. Your two trails, laced together by your joined hands, make a ribbon picture.

It's a page of HTML and SVG, written in Stet. Stet's pages are experimental, and this one has only been tried in Chromium.

    stet run --watch    # serves it at http://127.0.0.1:8080
    stet test           # needs Node 22.15 or later, and Chromium
    stet prove
    stet release        # writes the site to site/dist

## How to dance

- **Press and draw** with a mouse, a finger or a stylus. Or Tab to the floor, where the arrow keys lead, Space lowers and lifts your pen, and Shift hurries.
- **The dance card** says how to lead each figure, and counts those in your picture. Hold still in the open for a twirl, which makes a flower.
- **Your pen may cross the furniture, but your partner won't.** If you leave it behind, it waits in a dotted circle. Draw back into the circle, or lift your pen, which then goes to fetch it.
- **Save** downloads the picture as SVG. The page keeps nothing after a reload. **Mop** clears the floor, and Undo (Ctrl+Z or ⌘Z) takes back a line or a mopping.
- **Show me** plays the opening dance again, without touching your picture. **Music** plays the beat, and the inks recolor the whole picture.

## The rules

The dance moves in ticks, 32 to a beat, on a floor that's measured in whole millimeters. These are **proved** for every tick that returns, wherever the leader goes.

1. **The partner never goes beyond arm's length.** Every step that it takes ends within a meter of the leader. Their hands are joined exactly when they're that close.
2. **It never goes through the furniture** or off the floor, at any point along a step.
3. **It waits, with the hands released, if it can't follow.** It only lets go if none of the steps suggested to it is allowed. It then doesn't move until the leader is back in reach.
4. **Each figure lasts a whole number of beats.** It starts on a beat, and ends exactly when its beats are up.
5. **A twirl starts only where there's room to finish it.** All its steps are planned first, over clear floor and in reach of the leader. The rest of the plan stays clear, even as the twirl travels with the leader, and only the leader pulling out of reach can break it.

Rules 1 to 3 and 5 hold because the footwork only suggests steps, and a small proved module checks each one before the partner takes it.

These are **only tested**:

- that the suggestions are good ones, so that the partner keeps up, finds its way round things, and does twirl in the open;
- which figure a line gets, and each figure's shape;
- the test of whether a point is in a piece of furniture, which the claims share with the code;
- all that the page draws and saves, and its controls.

The music's notes are tested, but how they sound isn't.

## Where the brief was silent

- A figure that's interrupted, by lifting the pen or by pulling away, still counts out its beats before another can start.
- Where there's no room to twirl, the couple sway.
- Joined hands may pass over furniture. It's the partner's nib that has to go round.
- Starting the opening dance, or pressing on the floor during it, begins a new dance with both pens in a new place.

## The code

It's all in site/src, with each file's tests beside it.

| Job | Files |
|-|-|
| The proved rules | geometry, room, partner, figures, dance |
| Choosing steps | reading, choreography, footwork, wayfinding, vector |
| Leading | leader, steering, showpiece |
| The picture and the music | ribbon, inks, poster, score, radio |
| The page's state | studio |
| Views | app, stage, scenery, dancers, card, toolbar, inkwell |

Of Stet's own parts, it uses the look, icons, tooltips, shortcuts and extra/undo. It has no dialog or toast, since mopping can be undone and the caption says what's happening.
