# Reviews

## 2027-01-09, of ad4346a (after Undo)

I played the built page in Chromium, with a simulated mouse, finger, stylus and keyboard. No real
touch screen was tried. The two bugs are both on a touch screen.

### Bugs, worst first

**1. On a phone, a tap that wobbles takes a shaving, for good.**

- **Input.** At 360 by 640, open 4 Alder Close. Add two upper shims, and plane top 1–7 and 2–6,
  latch side 4–15, 8–15 and 12–15, and bottom 1–4. Hang it, and felt the hinge side's spot 10, for
  100 in par. Take it to the bench, and tap the middle of the top edge, with the finger landing at
  pixel (219.7, 20.4) and lifting 6 pixels to the right. That's about a millimeter on a phone.
- **Right answer.** Nothing comes off. README.md says "A tap never takes a shaving", which the
  ticket for the stylus gave as a must. Chromium counts this gesture as a tap: it sends a `click`
  for it, up to at least 14 pixels, and the same gesture on "Add upper shim" adds a shim.
- **What it did.** It took a shaving. The page reads "Strokes 7, par 6", the door scores 98 when
  it's hung, and Undo can't take the stroke back. A stylus cuts at 6 pixels too.
- **Other windows.** On a new door, a wobble across the middle of a spot cut at 5 pixels in 320 by
  550, at 7 in 667 by 375, and at 10 in 390 by 844. In the frame at 360 by 640, two taps on a leak
  that each wobble 6 pixels lay no felt, and nothing says why. At 4 pixels they lay it.

**2. A finger's tap on Undo doesn't call off another finger's drag, and the stroke is then cut.**

- **Input.** At 360 by 640, on a new door at 4 Alder Close, add an upper shim and take the door to
  the bench. Drag a finger along the top, and keep it down. Tap Undo, which is lit, with a second
  finger. Then lift the first.
- **Right answer.** The door is back in its frame, with "Strokes 0, par 6", as in the ticket's case
  5. The ticket and README.md say that Undo calls off a drag that's under way, and the ticket says
  that the button works by finger. A phone has no Z or Escape, so that's the only way to use it there.
- **What it did.** The tap did nothing, and the blue line stayed. Lifting cut the stroke: "Strokes
  1, par 6", with Undo grayed out. The same tap does call off a drag by a mouse or a stylus.

### Gaps for the owner to decide

I saw each of these. Limits that the owner has already settled are left out.

- **Undo doesn't take back a stroke,** as the question in README.md says. So after a door's first
  stroke on the bench, Z during the next drag does nothing, and letting go cuts. A player who has
  learned to call off a drag by Z loses wood there.
- **A move just after a crash loses what the crash had taken.** I killed Chromium three seconds
  after three strokes. The reopened page showed "Strokes 0" for 56 ms, or 200 ms with the processor
  slowed six times, and then "Strokes 3". Pressing Z in that moment left it at 0, with the wood back
  and no notice. Few players would be that quick.
- **One move in a version from before par loses bests.** I opened the build of 74f069e on the same
  save, and added a shim. Back in today's, a call-out's best was gone, and 4 Alder Close had gone
  from three stars to two, with no notice.
- **One bad move in a save loses every best,** even if the bests themselves can be read. The page
  does say that the save couldn't be read. The bests aren't checked, so a save that's edited by hand
  can show "Best 999 in -4".

### Tried, with nothing found

- 3,000 random keys and reloads over 12 doors. Each of 435 Undos gave back the shims, felt, chalk,
  wood and score from before its move, and none passed a stroke or a chalking.
- Z with Caps Lock, Ctrl+Z on Russian and German layouts, and Z in a dialog that has lost the focus.
  What was undone stayed undone after a crash.
- A second tab, a frozen tab, going Back to a tab that had missed a stroke, and storage that's full
  or forbidden.
- A double click, a quick double tap or a held Enter on "Go" doesn't answer "Scrap this door?".
- 13 odd call-out numbers, and saves with moves that the rules refuse.
- 258 window sizes from 320 to 1920 wide, with the door hung, on the bench and signed off. Once the
  door had stopped sliding, the rim, Undo and the tools were in sight as README.md says.
- For the sound I read the code and ran test/sound.py, which passes. I didn't listen to it.

## 2027-01-09, of 95b96ce (a second look)

The code is as the review above found it, so its bugs and gaps still stand. I played the built page
in Chromium, and all touches were simulated. There's one new bug.

### Bug

**A drag that follows the chalk around corners shaves an edge that it never ran along, for good.**

- **Input.** On a new door at 4 Alder Close, add two upper shims, chalk it, and take it to the bench.
  The top, the latch side and the bottom have chalk lines, and the hinge side has none. Follow the
  lines in one drag: from the top left corner along the top, down the latch side, and back along the
  bottom to its left corner. Let go. With a mouse at 1280 by 800, that's through the pixels
  (575, 112), (830, 112), (830, 659) and (575, 659). With a finger at 360 by 640, it's (157, 20),
  (287, 20), (287, 299) and (157, 299).
- **Right answer.** Nothing comes off the hinge side. README.md says "A stroke cuts the spots that
  the finger passes", and the ticket for phones gave that as a must, with "and no others". The same
  drag, let go at the foot of the latch side, rightly takes nothing and says why.
- **What it did.** It took a shaving off all 15 spots of the hinge side, and none off the other three
  edges. The page reads "Strokes 1, par 6", and Undo is grayed out. The six strokes that should then
  score 91 score 70. The only warning is the blue line, which is gone from the latch side on, and
  comes back on the hinge side for the last spot and a half of the drag.
- **Other paths.** Begin at the top left corner, drag halfway along the top, pull down into the
  middle of the door to give up, and drift left to about a spot from the hinge side. That cuts hinge
  side 1–7. A drag from one top corner to the other, by way of the middle of the door, cuts the whole
  top.

### Gaps for the owner to decide

- **Pinching to zoom on the bench takes a shaving.** At 360 by 640, put two fingers on the latch
  side, at (287, 145) and (287, 175), and spread each by 40 pixels along it. Nothing zooms, and latch
  side 6–7 is cut. All 22 slanted pinches along that edge cut too, in that window and at 390 by 844.
  A test has the second finger ignored on purpose, but a pinch is how people look closer on a phone.
- **A hand that rests by the door cuts in place of the stylus.** At 1024 by 768, I held a touch just
  outside the latch side, and let it slide 32 pixels while a stylus ran along the top. Latch side 11
  was cut, and the top wasn't. A real tablet may filter out a palm first.
- **A stroke that doubles back cuts only from its start to its end.** Along the whole top and back to
  its fourth spot cuts 1–3, as the blue line shows. README.md says "the spots that it passes".
- **With forced colors, as in Windows' high contrast, the three meters can't be seen.** Their names
  show with no bars. README.md offers the meters as the way to play without sound. The quietness and
  "At your ear" still show.
- **What README.md promises in a small window needs the usual size of text.** With the browser's
  font at 20 pixels, at 360 by 640, "Add lower shim" runs 15 pixels past the right edge. At 24 the
  strokes and par are below the window too, and at 320 by 550 half of Undo is cut off.

### Tried, with nothing found

- A solver of my own, which tries every depth and every place for felt, gives the same par and hint
  in all five houses and all 9,999 call-outs.
- I played its answers in 31 jobs, by mouse or finger, in five sizes of window. Each made 100 in par
  for three stars. Before the felt, the score and the gap at all 44 spots matched my own sums.
- The level of the real sound, for all five bands, and for the first at five sample rates from 8,000
  to 192,000. It fell as the door was hung and felted, and rose with the ear at a leak. It came back
  after 60 quick presses of M, and after leaving the page and going Back. I didn't listen to it.
- A double tap on "Close" or "Keep working", and a tap outside a dialog, work nothing underneath.
  The tools' keys do nothing in a dialog, or with Ctrl, Alt or Cmd.
- Letting go of a drag over the panel, the card's buttons in the four smallest windows, reaching each
  of 300 call-outs by scrolling and by Tab, and a door with 20,000 moves.
