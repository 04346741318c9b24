# Reviews

## 2027-01-08, after Reflect (a1539d5)

**No bug found.** I tried the built page in Chromium, in real time:

- **About 3,000 random steps** by mouse, finger and keys, with buttons pressed in the middle of a line, arranging, and 150 reloads. A separate script found no step in Save that was too long, out of reach or through furniture. Each of 116 reflections was exact and altered nothing, each of 67 refusals said why, and every reload saved the same bytes.
- **Keeping:** two tabs, leaving and coming Back, killing the browser a second after a line, drawing and reflecting while the picture opens, storage that can't be reached, and a file that's cut short or missing.
- **Half an hour of drawing,** played faster, as 600 lines and as one. Reflect took at most 1.3 seconds, and reopening about 3 on a busy machine. Drawing ran at 58 frames a second among the 600, and 32 at the end of the one.
- Ctrl+Z with nothing focused, with Caps Lock and on a Russian keyboard, a line that leaves the floor, and twelve windows from 320 to 1366 pixels wide.

I didn't try a real phone, another browser, a screen reader or the sound.

### For the owner to decide

README.md allows each of these, but they could hurt a user. The worst is first.

1. **One dot in an old tab replaces a newer picture, without warning.** Draw a line in tab A. Open tab B, draw five more, and leave that page, which doesn't ask. Make a dot in A, and reload: there are two lines, and the five are no longer kept. Should A warn first, or take up the newer picture?
2. **A picture that fails to read once is written over, even if it's whole.** I kept three lines, closed the browser, and moved their file out of its profile. The page said that the picture couldn't be read. I put the file back, made a dot and reloaded, and only the dot was left. One changed bit likewise loses every line. The notice doesn't say that drawing will replace the picture. Should the old one be tried again, or set aside?
3. **In the usual room, Reflect often refuses the shapes that the ticket asks for.** It refused four of six half hearts drawn from the middle of the floor, and 28 of 40 loops, 1 to 2.2 m across, on the left half. The caption doesn't say which piece is in the way, or that Arrange can help. Sometimes it can't: with all five pieces put away, a four-second flower at (6200, 1650) is still refused, for the washers on the back wall. This bears on the question at the top of README.md.
4. **Mop and then a reload lose the picture for good.** Mop doesn't ask, it's between Reflect and Save, and after a reload it can't be undone.

### Also seen

- A tap within about half a second of a fast finger stroke was often ignored, whichever button it was on. A bare HTML page did the same, so it's Chromium's doing. It's worth trying the ticket's case 6 on a real phone.
- Holding still for twelve seconds drew six twirls over the same five petals. A comment in choreography.stet says that a second twirl fills the gaps in the first, but nothing promises that to a user.
