# Reviews

## 2027-01-09, of ad4346a (after Undo)

I played the built page in Chromium, with a simulated mouse, finger, stylus and keyboard. No real
touch screen was tried. The two bugs are both on a touch screen.

### Bugs, worst first

**1. On a phone, a tap that wobbles takes a shaving, for good.**

- **Input.** At 360 by 640, open 4 Alder Close. Add two upper shims, and plane top 1–7 and 2–6,
  latch side 4–15, 8–15 and 12–15, and bottom 1–4. Hang it, and felt the hinge side's spot 10, for
  100 in par. Take it to the bench, and tap the middle of the top edge, with the finger landing at
  pixel (219.7, 20.4) and lifting 6 pixels to the right. That's about a millimeter on a phone.
- **Right answer.** Nothing comes off. README.md says "A tap never takes a shaving", which the
  ticket for the stylus gave as a must. Chromium counts this gesture as a tap: it sends a `click`
  for it, up to at least 14 pixels, and the same gesture on "Add upper shim" adds a shim.
- **What it did.** It took a shaving. The page reads "Strokes 7, par 6", the door scores 98 when
  it's hung, and Undo can't take the stroke back. A stylus cuts at 6 pixels too.
- **Other windows.** On a new door, a wobble across the middle of a spot cut at 5 pixels in 320 by
  550, at 7 in 667 by 375, and at 10 in 390 by 844. In the frame at 360 by 640, two taps on a leak
  that each wobble 6 pixels lay no felt, and nothing says why. At 4 pixels they lay it.

**2. A finger's tap on Undo doesn't call off another finger's drag, and the stroke is then cut.**

- **Input.** At 360 by 640, on a new door at 4 Alder Close, add an upper shim and take the door to
  the bench. Drag a finger along the top, and keep it down. Tap Undo, which is lit, with a second
  finger. Then lift the first.
- **Right answer.** The door is back in its frame, with "Strokes 0, par 6", as in the ticket's case
  5. The ticket and README.md say that Undo calls off a drag that's under way, and the ticket says
  that the button works by finger. A phone has no Z or Escape, so that's the only way to use it there.
- **What it did.** The tap did nothing, and the blue line stayed. Lifting cut the stroke: "Strokes
  1, par 6", with Undo grayed out. The same tap does call off a drag by a mouse or a stylus.

### Gaps for the owner to decide

I saw each of these. Limits that the owner has already settled are left out.

- **Undo doesn't take back a stroke,** as the question in README.md says. So after a door's first
  stroke on the bench, Z during the next drag does nothing, and letting go cuts. A player who has
  learned to call off a drag by Z loses wood there.
- **A move just after a crash loses what the crash had taken.** I killed Chromium three seconds
  after three strokes. The reopened page showed "Strokes 0" for 56 ms, or 200 ms with the processor
  slowed six times, and then "Strokes 3". Pressing Z in that moment left it at 0, with the wood back
  and no notice. Few players would be that quick.
- **One move in a version from before par loses bests.** I opened the build of 74f069e on the same
  save, and added a shim. Back in today's, a call-out's best was gone, and 4 Alder Close had gone
  from three stars to two, with no notice.
- **One bad move in a save loses every best,** even if the bests themselves can be read. The page
  does say that the save couldn't be read. The bests aren't checked, so a save that's edited by hand
  can show "Best 999 in -4".

### Tried, with nothing found

- 3,000 random keys and reloads over 12 doors. Each of 435 Undos gave back the shims, felt, chalk,
  wood and score from before its move, and none passed a stroke or a chalking.
- Z with Caps Lock, Ctrl+Z on Russian and German layouts, and Z in a dialog that has lost the focus.
  What was undone stayed undone after a crash.
- A second tab, a frozen tab, going Back to a tab that had missed a stroke, and storage that's full
  or forbidden.
- A double click, a quick double tap or a held Enter on "Go" doesn't answer "Scrap this door?".
- 13 odd call-out numbers, and saves with moves that the rules refuse.
- 258 window sizes from 320 to 1920 wide, with the door hung, on the bench and signed off. Once the
  door had stopped sliding, the rim, Undo and the tools were in sight as README.md says.
- For the sound I read the code and ran test/sound.py, which passes. I didn't listen to it.
