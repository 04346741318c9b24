# Reviews

## 2027-01-08, after Reflect (a1539d5)

**No bug found.** I tried the built page in Chromium, in real time:

- **About 3,000 random steps** by mouse, finger and keys, with buttons pressed in the middle of a line, arranging, and 150 reloads. A separate script found no step in Save that was too long, out of reach or through furniture. Each of 116 reflections was exact and altered nothing, each of 67 refusals said why, and every reload saved the same bytes.
- **Keeping:** two tabs, leaving and coming Back, killing the browser a second after a line, drawing and reflecting while the picture opens, storage that can't be reached, and a file that's cut short or missing.
- **Half an hour of drawing,** played faster, as 600 lines and as one. Reflect took at most 1.3 seconds, and reopening about 3 on a busy machine. Drawing ran at 58 frames a second among the 600, and 32 at the end of the one.
- Ctrl+Z with nothing focused, with Caps Lock and on a Russian keyboard, a line that leaves the floor, and twelve windows from 320 to 1366 pixels wide.

I didn't try a real phone, another browser, a screen reader or the sound.

### For the owner to decide

README.md allows each of these, but they could hurt a user. The worst is first.

1. **One dot in an old tab replaces a newer picture, without warning.** Draw a line in tab A. Open tab B, draw five more, and leave that page, which doesn't ask. Make a dot in A, and reload: there are two lines, and the five are no longer kept. Should A warn first, or take up the newer picture?
2. **A picture that fails to read once is written over, even if it's whole.** I kept three lines, closed the browser, and moved their file out of its profile. The page said that the picture couldn't be read. I put the file back, made a dot and reloaded, and only the dot was left. One changed bit likewise loses every line. The notice doesn't say that drawing will replace the picture. Should the old one be tried again, or set aside?
3. **In the usual room, Reflect often refuses the shapes that the ticket asks for.** It refused four of six half hearts drawn from the middle of the floor, and 28 of 40 loops, 1 to 2.2 m across, on the left half. The caption doesn't say which piece is in the way, or that Arrange can help. Sometimes it can't: with all five pieces put away, a four-second flower at (6200, 1650) is still refused, for the washers on the back wall. This bears on the question at the top of README.md.
4. **Mop and then a reload lose the picture for good.** Mop doesn't ask, it's between Reflect and Save, and after a reload it can't be undone.

### Also seen

- A tap within about half a second of a fast finger stroke was often ignored, whichever button it was on. A bare HTML page did the same, so it's Chromium's doing. It's worth trying the ticket's case 6 on a real phone.
- Holding still for twelve seconds drew six twirls over the same five petals. A comment in choreography.stet says that a second twirl fills the gaps in the first, but nothing promises that to a user.

## 2027-01-08, a second look (a8660b2)

**Two bugs found.** In both, the ink isn't the line that was drawn. I ran the released page in headless Chromium, with no GPU, and looked where the review above didn't.

### Bugs

1. **A line that's drawn while the page is busy with a large picture is partly or wholly lost, without warning.**
   - **Input:** Have half an hour of drawing kept, as 180 ten-second lines. (I made them on a faster clock. The rest is in real time.) Reload, and 0.4 seconds later draw a circle with the mouse in one second, 1.8 m across, about (4500, 3000).
   - **Right answer:** The circle, which is what's inked once the page has settled: 1.75 by 1.69 m. README.md says that every line is danced in full, and that one drawn while the picture opens goes on top of it. The browser handed the page all 60 of the pointer's positions each time, counting coalesced ones.
   - **What it did:** It inked a scrap of 0.39 by 0.78 m. Begun at 0.2 seconds, the circle was a nearly flat stroke, 1.58 by 0.11 m. At 0.6 and 0.9 seconds, a straight cut took the place of part of it.
   - **Other ways in:** Begin the circle 0.4 seconds after choosing inks, or after undoing a Mop, and about half of it is a straight cut. With an hour of drawing, it was **a single dot** five times of five after choosing inks, and twice of twice after Done. A GPU may shorten those pauses. With only ten minutes of drawing and the processor slowed four times, it lost half when begun 0.5 seconds after a reload.
2. **A line that begins far from the pens has steps skipped and lengthened, and can get the wrong figure.** This is much the milder. It's the usual case for a finger, which can't hover.
   - **Input:** With a finger, make a dot at (9000, 5000), and wait two seconds. Then draw evenly from (1500, 2300) to (3300, 2300) in two seconds.
   - **Right answer:** About 129 points, 15 mm apart, and an orbit, as when the dot is at (1500, 2300). README.md says that "no step is skipped or lengthened", and the dance card gives an orbit for drawing slowly.
   - **What it did:** It inked 105 to 107 points, with steps of about 30 mm at first. Six of twelve tries got a side step, which none of seven did from the near dot. Loops half a meter across, at three a second, came out 31 cm high, against 37 from the near dot.

### What else I tried, and found sound

- **An hour of drawing:** reopening, inks, Show me, Mop, dragging furniture, and thirty Undos, also with the processor slowed four times. Save gave the same bytes afterward, and its 17 MB file opened whole, in 14 seconds. Memory and storage grew in step with the picture.
- **Storage:** a quota that really ran out, the site's data cleared under an open page, and a private window.
- **The dance card's cues** for a twirl, an orbit, a side step, a mirror and a promenade, at 10 to 240 frames a second, and a trembling hand.
- **The music's signal:** it keeps the beat, doesn't crowd it in a hurry, doesn't clip, and stops when it's turned off.
- **Controls:** a stylus, two mouse buttons at once, buttons pressed while a finger is down, Ctrl+Z after six of the controls, dragging furniture in seven small windows, large text, reduced motion, and the controls' names for a screen reader.

I didn't try a real phone or stylus, another browser or a real screen reader, and I didn't listen to the music.

### For the owner to decide

The four questions above are still open. Nothing rules these out, and the worst is first.

1. **A hand that rests on the floor before the stylus lands takes the lead.** I held a touch at (5200, 5200), and drew a line by stylus. The touch began a twirl, and the stylus left no ink. Should a stylus win over a finger? Some tablets hide the palm from the page.
2. **In high-contrast mode (forced colors), the four inks look the same,** and nothing shows which is chosen.
3. **The R key doesn't turn a bench on a Russian keyboard,** though Ctrl+Z works on one.
