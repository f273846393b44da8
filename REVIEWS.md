# Reviews

## 2027-01-09, at 5386c19

Three bugs, all in the layout on phones. None was found in the rules, the saves or the links.

All of this was tried on the built site in Chromium, apart from the long waits, which were a scratch
test. The phones were emulated, with a touch screen.

- Seven scenes played by keyboard, with storage working, full and blocked. A scene finished again at
  another size, with storage working and full. Two tabs finishing the same scene. Damaged saves.
- Links of six to ten scenes, bare and with five kinds of ending, and an old link. A link of nearly an
  hour opens in under a second, and winds to its end in about one.
- 106,000 frames of random play over all ten scenes, with the proved rules checked from the page's
  own drawing: never inside scenery, thorns only while misty, one prop and only while sharp, the
  shadow in line with the puppet, and no jumps but after a fall. All held.
- 600 waits of 43 seconds on the road home, idle or with keys held. The audience's share of each stays
  under twenty seconds, and ends in the same place.
- Keys after clicking the margin, the stage and a disabled button. A drag by finger. Windows from
  320 to 1,280 wide.

### Bugs

To get seven finished scenes, play them, or put the first seven lines of test/kept_size.txt in local
storage under `prince-and-lamp`, as `{"takes":[…]}`.

1. **On a small phone that's on its side, the performance can't be wound.**
   - Input: a touch screen of 640×360 or 667×375. Press "Watch your play", or open a link and press
     "Watch their play". Drag the time slider.
   - Right: it winds. The page has a layout for such phones, the ticket's case 6 has the audience
     winding, and the project's own test asks for a slider 80 px wide at 844×390.
   - Seen: the slider is 0 px wide at 640×360 and 9 px at 667×375, and a drag across it leaves the
     clock at 0:00. The clock is broken over three lines. At 844×340, which is a larger phone less
     its browser's bar, the slider is 14 px wide. Held upright, these phones are fine.
2. **On the same phones, "Take the road home" hides the prince from the audience.**
   - Input: seven finished scenes, a touch screen of 640×360, and "Watch your play".
   - Right: the performance can be seen. It's what the whole journey leads to.
   - Seen: the button lies on the cloth for the whole play, over 154 of its 408 px, at the end where
     he comes on. As he shrinks for the first door, only his head shows above it. It can't be
     dismissed. It covers his feet at 667×375 and 844×340 too, and clears them at 844×390.
3. **At 320 px wide, "Back to the title" is half off the screen.** This one is slight.
   - Input: seven finished scenes, a touch screen of 320×568, and "Perform again".
   - Right: every button is in the window, as it is at 344 px.
   - Seen: 24 of the button's 44 px are past the left edge, with most of its icon.

### For the owner to decide

- **Should the audience see his size snap after a scene is played again?** README.md allows it, but
  it's what the ticket set out to end, and one replay is enough. With test/kept_size.txt saved,
  finish scene 5 again at 159 high. Backstage, scene 6 opens at 159, but the audience sees him go off
  at 159 and come on at 390. The page gives no warning, and the old take of scene 5 is gone. Playing
  scene 6 again moves the snap to the next curtain, unless he ends it at just his old size. The old
  journey in test/ still snaps at all nine curtains.
- **Should a fall change his size?** He's put back at the size that he had on the last firm ground.
  In scene 1, walk over the moat at 330 high and shrink until he drops. He falls at under 172, and is
  back on the bank at 330. No hand did that either, and the audience sees it.
- **Should the hints allow for the size that he comes on at?** The ticket kept the words. Coming on in
  scene 4 at 362 high, he's told to "Cross as a giant", and a few steps later that he's too tall.
- **Should a cut link play without a word?** A link of ten scenes that's cut just before or after its
  seventh dot plays as a whole one of seven, and the friend can't tell.
