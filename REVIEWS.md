# Reviews

## 2027-01-09, at 5386c19

Three bugs, all in the layout on phones. None was found in the rules, the saves or the links.

All of this was tried on the built site in Chromium, apart from the long waits, which were a scratch
test. The phones were emulated, with a touch screen.

- Seven scenes played by keyboard, with storage working, full and blocked. A scene finished again at
  another size, with storage working and full. Two tabs finishing the same scene. Damaged saves.
- Links of six to ten scenes, bare and with five kinds of ending, and an old link. A link of nearly an
  hour opens in under a second, and winds to its end in about one.
- 106,000 frames of random play over all ten scenes, with the proved rules checked from the page's
  own drawing: never inside scenery, thorns only while misty, one prop and only while sharp, the
  shadow in line with the puppet, and no jumps but after a fall. All held.
- 600 waits of 43 seconds on the road home, idle or with keys held. The audience's share of each stays
  under twenty seconds, and ends in the same place.
- Keys after clicking the margin, the stage and a disabled button. A drag by finger. Windows from
  320 to 1,280 wide.

### Bugs

To get seven finished scenes, play them, or put the first seven lines of test/kept_size.txt in local
storage under `prince-and-lamp`, as `{"takes":[…]}`.

1. **On a small phone that's on its side, the performance can't be wound.**
   - Input: a touch screen of 640×360 or 667×375. Press "Watch your play", or open a link and press
     "Watch their play". Drag the time slider.
   - Right: it winds. The page has a layout for such phones, the ticket's case 6 has the audience
     winding, and the project's own test asks for a slider 80 px wide at 844×390.
   - Seen: the slider is 0 px wide at 640×360 and 9 px at 667×375, and a drag across it leaves the
     clock at 0:00. The clock is broken over three lines. At 844×340, which is a larger phone less
     its browser's bar, the slider is 14 px wide. Held upright, these phones are fine.
2. **On the same phones, "Take the road home" hides the prince from the audience.**
   - Input: seven finished scenes, a touch screen of 640×360, and "Watch your play".
   - Right: the performance can be seen. It's what the whole journey leads to.
   - Seen: the button lies on the cloth for the whole play, over 154 of its 408 px, at the end where
     he comes on. As he shrinks for the first door, only his head shows above it. It can't be
     dismissed. It covers his feet at 667×375 and 844×340 too, and clears them at 844×390.
3. **At 320 px wide, "Back to the title" is half off the screen.** This one is slight.
   - Input: seven finished scenes, a touch screen of 320×568, and "Perform again".
   - Right: every button is in the window, as it is at 344 px.
   - Seen: 24 of the button's 44 px are past the left edge, with most of its icon.

### For the owner to decide

- **Should the audience see his size snap after a scene is played again?** README.md allows it, but
  it's what the ticket set out to end, and one replay is enough. With test/kept_size.txt saved,
  finish scene 5 again at 159 high. Backstage, scene 6 opens at 159, but the audience sees him go off
  at 159 and come on at 390. The page gives no warning, and the old take of scene 5 is gone. Playing
  scene 6 again moves the snap to the next curtain, unless he ends it at just his old size. The old
  journey in test/ still snaps at all nine curtains.
- **Should a fall change his size?** He's put back at the size that he had on the last firm ground.
  In scene 1, walk over the moat at 330 high and shrink until he drops. He falls at under 172, and is
  back on the bank at 330. No hand did that either, and the audience sees it.
- **Should the hints allow for the size that he comes on at?** The ticket kept the words. Coming on in
  scene 4 at 362 high, he's told to "Cross as a giant", and a few steps later that he's too tall.
- **Should a cut link play without a word?** A link of ten scenes that's cut just before or after its
  seventh dot plays as a whole one of seven, and the friend can't tell.

## 2027-01-09, a second look, at 1d166c8

Four more bugs, all in how the page is shown or wound. None loses a save or breaks a rule of the play.
The code hasn't changed since the review above, so its bugs still stand.

This was tried on the built site in Chromium. The phones and the display settings were emulated.

- High contrast, reduced motion and large text. Every title card on eight upright screens, and the
  hints and remarks on ten screens.
- A ten-scene performance, frame by frame, for when each line is spoken and how long nothing moves.
- The time slider by mouse, finger and keys, playing and paused. "Watch again". Copying a link, with
  the clipboard allowed and refused. A link opened by someone who has a play of their own.
- Two fingers on the buttons, a canceled touch, two keys for one direction, and a key let go after the
  focus has moved. No key or button stuck.
- Starting again during an epilogue, choosing a scene as the curtain closes, and coming back by the
  browser's Back button after the save has changed. All were right.
- An hour of walking in one scene. Its last minute still took only 1.2 seconds of work.

### Bugs

To get ten finished scenes, put the lines of test/kept_size.txt in local storage, as above.

1. **With a dark high-contrast theme, the cloth is black and the shadow can hardly be seen.**
   - Input: `forced-colors: active` and a dark scheme, as Windows' dark contrast themes give. Chromium's
     developer tools can emulate both. Press "Begin", or watch a play.
   - Right: a dark shadow on a lit cloth. The whole game is in seeing its size and blur.
   - Seen: the cloth has no light, on either side. The prince, the ground and the towers are near-black
     on black, at a contrast of about 1.1 to 1, and fainter than the backdrop. As scene 1 opens he's all
     but invisible, and so is the moat. The text, the buttons and the painted puppet show well.
2. **On a tall phone that's upright, the scenes' titles run off the screen.**
   - Input: a touch screen of 390×844 or 412×915. Open any of scenes 1 to 9, or watch a play.
   - Right: the title card can be read. On such a phone, the header doesn't show the title.
   - Seen: up to a third of each title is past the edge. Backstage, scene 4's reads "The Bell and th".
     The audience loses the other end, so a friend's first sight is "Little Door" against the left
     edge. Nearly a fifth of scene 4's is lost at 412×800 and 360×740. It's whole at 390×664 and on
     tablets.
3. **On a small phone that's on its side, the reason why the lift waits can't be read.**
   - Input: a touch screen of 640×360. In scene 10, carry the cat onto the lift, press "Show a hint",
     grow to full size, and ride up until the lift stops.
   - Right: "the page says why", as README.md has it.
   - Seen: "The lift is waiting, since his head has met the roof" is printed over the cloth. Its first
     line is pale orange on the lit cloth, and its second lies on the ground's lace. Little more than
     "toward the cloth." is legible. At 667×375 and 844×340, one line lies on the cloth. It's clear at
     844×390.
4. **While the performance plays, ← on the time slider can't wind it back.** This one is slight.
   - Input: "Watch your play". Click the slider at about 1:00, and hold ← for five seconds.
   - Right: the play goes back.
   - Seen: 150 repeats of the key took it forward, from 1:02 to 1:04. Each is worth a sixtieth of a
     second, so even when paused it takes 60 presses to go back one second. Page Down and Home work.

### For the owner to decide

- **Should the story be told after it has happened?** A line waits until the one before has been read,
  and he stands frozen at the exit meanwhile. In test/kept_size.txt, which is briskly played, scene 9's
  race is over before the audience is told that the gate stays up. Nothing then moves for 8.3 seconds,
  and scenes 1 and 5 end with 6.9 and 6.0. README.md says that they see "no more than half a second of
  a pause in which nothing moves", and doesn't mention this.
- **Should there be another way to get the link?** If the browser refuses the clipboard, the button
  says "Couldn’t copy", and the link is shown nowhere. The play then can't be sent.
- **Should a friend's link hide "Watch your play"?** Someone who came by a link, and has finished a play
  of their own, finds only "Watch their play" on the title screen for as long as the link is in the
  address bar. Their own is reached by "Perform again", and then the eye.
- **Should an upright phone show the portcullis in scene 9?** The hint says "Touch the bell, and watch
  the portcullis", but at 390×844 it's far out of view from the bell. Scene 10 shows its whole stage.

### The driver's hangs

The last reviewer's Chromium driver hung now and then, and so did this one. Here it wasn't the page.
`visit` in test/lib/chromium.mjs goes to about:blank and at once to the site, and sometimes the second
`Page.navigate` never answers. Those two steps hung 4 runs of 5, with phone emulation and without. With
a wait between them, or with no about:blank, 360 visits had no hang. The gate's scripts use `visit`, so
they could hang in the same way, though that wasn't seen.
