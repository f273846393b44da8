# The Prince and the Lamp

This is a game for a web browser. It's a shadow play in ten scenes, and you are the puppeteer. You
hold a lacy leather prince between a flame and a cloth, and only his shadow touches the scenery. Draw
him toward the lamp, and it grows larger, faster and softer: it strides over chasms, climbs ledges and
slips through thorns. Move him back, and it's small enough for doors and sharp enough to carry things.

At the journey's end you go round to the audience's side and watch the play that you just gave. You
can send it to a friend as a link.

## Run it, and play scene 1

You need Stet, and Node 22.15 or later. Stet's pages are experimental, and this one has been tried only
in Chromium. Run this in the project's top folder, and leave it running.

    stet run

1. Open http://127.0.0.1:8080 and press "Begin". The curtain lifts on "The Little Door".
2. Hold ↑ for two seconds. His shadow shrinks until it fits the tower's door.
3. Hold → for three seconds. He walks through the door, and stops short of the moat.
4. Hold ↓ for two seconds. His shadow grows until its stride is wider than the moat.
5. Hold → for two seconds. He crosses the moat, and the last gate stops him.
6. Hold ↑ for two seconds, to make him small again.
7. Hold → for three seconds. He walks off the cloth, and scene 2, "The Elephant’s Toll", opens.

| To | Press | Or |
|-|-|-|
| Walk | ← → or A D | Drag sideways on the stage |
| Draw him toward the lamp | ↓ or S | Drag toward the flame |
| Move him toward the cloth | ↑ or W | Drag away from it |
| Lift or put down | Space | Tap the stage to lift |

The buttons on the page do the same. These commands are for working on the game.

    stet run --watch       # serves it, and follows your edits
    stet prove             # proves the claims
    stet test --scripts    # runs the tests, and then the scripts in test/
    stet release           # writes the site to site/dist

## What is proved, and what is only tested

**The rules below that are marked "Proved" hold for any scenery and any movements.** They cover the
shadow's optics, where it has room, how he moves, what he carries, errands, moving scenery and the
recording of a scene. They're about boxes: the shadow counts as one that's half as wide as it's high,
and each piece of scenery has its own. The claims are in site/src/rules and site/src/reel.stet.

**The other rules are only tested.** That includes where a fall puts him back, that each scene can be
finished, and all that the page does: its controls, words, picture, saves and links, and that it never
crashes. The wider tests go this far.

- Each scene is finished by keyboard on the page, and by the rules from all 551 distances from the lamp.
- A search finishes each after six kinds of mishap at every second, and after random wandering from any
  size. On the road home a scripted player does that. That's some hundreds of positions and not all of
  them, and long waits are tried from about as many.
- Scene 9's race is run from the best start at each size, with every pull at every tick.
- Two written-down journeys are replayed. The older one's way out, and some 200 strayings from it, are
  compared tick for tick. A small change could still miss them.
- Chromium measures the drawings, and reads the cloth's pixels on both sides as each scene opens.
  High-contrast themes are also read on the title screen and at "The End". The tests list all that may be
  on the cloth, and on the audience's side.
- Layout is measured in all three rooms, with the page's longest words, on nine phones held both ways
  and in a few larger windows.

**Some things aren't checked.** No test reads the color of a carried prop, the lowered bridge or the
drum as a step. A piece that's coming or going is only measured once it has come to rest, which takes
up to 1.6 seconds. The tests check which notes are played, but nobody has listened to them. Phones and
themes are only emulated, and a real phone's fonts may be wider than the tests' are.

## The rules

The play runs in ticks, sixty to a second. In each tick the scenery moves first, and then he does. A
*cue* is what the puppeteer does in one tick, and a *take* is a scene's opening size and its cues. A
*pull* moves him toward the lamp or the cloth. Lengths are in units, and the cloth is 1,500 wide.

The owner has settled that each "Limit" stays as it is.

### The shadow

- **Proved:** Its size, position and blur are what similar triangles give from the puppet's place, to
  within one unit. Nearer the lamp, it's never smaller or sharper, and no slower but for that rounding.
- Its blur makes it sharp or misty, with a soft band between that has the powers of neither. The gauge
  shows which.
- **Proved:** It's never inside solid scenery, whether it grows, walks, rides or falls, or the scenery
  changes or moves.
- **Proved:** It's among thorns only while it's misty, and thorns never stop a misty shadow from walking.

A shape's color says what it is to him. Nothing is on the cloth but the prince and these.

| Color | What | To his shadow, it's |
|-|-|-|
| Black | Ground, towers, crags, the roof, the gate, the lowered bridge, the drum once it's a step, the beasts, the nurse, and all the pieces that move | Solid |
| Dark red | Thorns | Solid, unless he's misty |
| Brass | The bells and the great lamp | Only to be touched. He can walk through them, and grow there |
| Bright | Props | To be carried |
| Dyed | The backdrop, doorways, the raised bridge, the ferry's sail and the lift's cage | Only a picture |

### Moving him

These proved rules are about his own part of a tick, until a fall takes his feet below the cloth's hem.

- **Proved:** A pull changes his size whenever there's room and the arm can reach, unless it's resting
  to warn that a prop will slip. Nothing else changes his size.
- **Proved:** A walk takes him a pace that way whenever there's room, and without one he doesn't move
  sideways. This leaves out a tick in which he grows against a wall, and is eased away from it.
- **Proved:** He never jumps or flies. In a tick he takes his shadow at most 12 units sideways, 7 up and
  18 down. He rises only while walking, beside a ledge that's within a third of his height. Otherwise
  he sinks exactly when there's nothing under any part of his stride. That he does get up such a ledge
  is only tested.
- The keys move the puppet and not the shadow, which is why ↓ makes it grow. They slide him along the
  flame's ray, so that the shadow grows where it stands.
- Space presses a button that has been tabbed to. Moving him by key gives Space back to him, and Tab
  does nothing while he's being moved.

### Props and errands

- **Proved:** He carries a thing only while the shadow is sharp, and only one at a time.
- **Proved:** If he stays sharp, using his hand gets him a thing that's within 24 units of his box, or
  puts down what he has if there's none. If he doesn't use it, he keeps what he has, through a fall
  too, until it's handed over or a pull blurs him.
- **Proved:** A pull rests for half a second before it makes a prop slip, as a warning. This leaves out
  a tick in which he uses his hand.
- **Proved:** No prop vanishes or is doubled. Each is lying somewhere, in his hand or handed over.
- **Proved:** Nothing that he does moves a prop from where it lies, unless he uses his hand or finishes
  an errand.
- A dropped prop lands below him, or goes back where it began if that's over a chasm. He can always
  get it back.
- **Proved:** The next errand is done exactly when he touches its place with the thing that it needs,
  and is clear of any piece that it brings on. It takes nothing else from him. That pieces come and go
  with the right errands is only tested.

### Falls

- A fall puts him back on the last firm ground that he stood on. That's ground that is fixed, is clear
  of where any piece moves, and lies under his middle and 40 units out from each side of his box. So he
  can be put back astride a narrow chasm.
- **Limit:** A fall can change his size, since he's put back at the size that he had there.
- If he was blurred there and has lifted a thing since, he's put back where that thing lay, at the size
  at which he lifted it. If he has no room there, or a piece moves near it, a scene with moving pieces
  puts him on the firm ground at that size, if he fits.
- **Limit:** Failing those, a fall puts him back where he stood to lift the thing.
- If a piece takes the spot where he'd be put back, the place where he is at that moment replaces it.
- A fall may carry the key over the gorge, if the far bank was his last firm ground. The bell still has
  to be rung. In the same way, a fall may carry the mirror over the river once he has crossed it.

### Moving scenery

- **Proved:** It never changes his size or what he carries. Fixed pieces stay put, and so does he while
  one holds him up. In a scene with no moving pieces, this part of the tick changes nothing.
- **Proved:** A piece moves in steps of one unit, and no step pushes or crushes him. He goes along exactly
  when it alone holds him up and he has room to. Just the props on top of it go too. It waits exactly
  when the step would leave him without room, whether he stayed or rode, so a prop never makes it wait.
- A piece takes those steps smoothly, by the scene's own time, and the scenery moves him and the props in
  no other way. While a piece waits, the page says why.
- The puppet rides with his shadow, and he can still walk, pull and use his hand. A drag rides too, so a
  finger that's held still leaves him on his spot.
- If a wall or thorns stop a rider, the piece slides on beneath him. A prop rides through thorns.
- With a toe on fixed ground he isn't riding. The ferry leaves without him, and the lift waits.
- Unless it's held up, a round trip takes at most twelve seconds. The ferry's takes ten and the lift's
  nine, with two at each end.
- A bell holds its portcullis up for 3.1 seconds in scene 9 and 6 in scene 10, from when he last touches
  it. Only backstage shows the time left.

### The journey

The first seven scenes are the way out, on which he relights the sun. Three harder ones, the road home,
are then offered on the audience's side and on the title screen.

| Scene | What moves | What he has to do |
|-|-|-|
| 8. The Ferry | A ferry, which rests at each bank and passes under low thorns | Get a prop across |
| 9. The Portcullis | A portcullis, which a distant bell raises | Run large and shrink late |
| 10. Home | A lift under a roof, with a portcullis at its top whose bell is in the garden | Ride, race and bring a prop |

- Every scene has room for him at every size, and can be finished from each, and after stray moves,
  falls and dropped props. In case he's ever stuck, a button starts the scene again.
- No scene can be finished by walking right at the smallest, a middling or the largest size.
- No shadow that stays sharp wins scene 9's race. A giant who shrinks late wins it with over half a
  second to spare.
- Scene 10's hint has him leave the cat on the lift and run as a giant, but a well-timed run with her in
  his hand also wins.
- On the road home, each errand's hint is hidden until it's asked for. The marks that point at props
  always show.
- Scenes are saved in the browser one by one as they're finished, and any can be played again. Finishing
  one again replaces its old take without asking, and the later ones stay as they were played.
- A scene in progress isn't kept. Going to the title, choosing a scene, opening a link or reloading drops
  it without asking.
- A change to a scene, or to how he moves, can spoil saved takes and links. The journey then goes on
  from the first scene whose take no longer finishes it.

### His size between scenes

- Each scene after the first opens with the puppet as far from the lamp as he was when he last finished
  the scene before it. That holds however it's opened, and when the browser can't save.
- **Proved:** That size is worked out rightly from the take before, and nothing else comes along. He
  enters at the scene's own spot, facing right and empty-handed. Saving that take, and opening the
  page's scene at that size, are only tested.
- The audience, and a friend who has the link, see each scene from the size at which it was played. An
  older take that gives no size plays from the scene's *set size*, and backstage the next scene still
  opens at the size at which it ended.
- **Limit:** After a scene is finished again at another size, the audience sees his size snap at its
  curtain until the next scene is played again too, and the page gives no warning of that.
- **Limit:** The hints don't allow for the size that he comes on at.

### The performance

- Finishing scene 7 or scene 10 leads to the audience's side. The play has ten scenes if all ten are
  saved, and otherwise seven.
- The audience sees the cloth mirrored, and nothing from backstage, such as the hand, the rods or the
  lamp. package.stet keeps the puppeteer's views out of that room.
- **Proved:** A take plays back to the ending that the puppeteer reached, though long pauses and waits
  are cut. Recording changes nothing about how a scene plays. That the audience sees every move on the
  way, with each stumble and fall, is only tested.
- A pause in which nothing moves is cut to half a second. While scenery moves, a wait of up to eighteen
  seconds is kept whole, and a longer one loses whole round trips. He also stands for 1.6 seconds while
  a scene's title fades, so the audience sees at most twenty seconds of any wait. Holding a key that does
  nothing counts as waiting.
- **Limit:** The curtain waits until a scene's last line has been read, so after a briskly played scene
  the lines lag behind the action, and the audience can see him stand still for some eight seconds more.
- On the time slider, each press or repeat of ← or → winds the play five seconds, as far as its ends,
  and leaves it paused or running as it was.

### Links

- A link holds the whole performance, with at most an hour of movement. The button that copies it says
  so if there's more, and a link that's too long is refused in under 100 MB.
- One full stop at a link's end is ignored, since a sentence may end there. A link with anything else
  after its seventh scene is damaged, unless that's the whole road home.
- **Limit:** A link of ten scenes that's cut just before or after its seventh dot plays as a whole one of
  seven, and the friend isn't told.
- **Limit:** If the browser refuses the clipboard, there's no other way to get the link.
- **Limit:** While a friend's link is in the address bar, the title screen has no "Watch your play", and
  one's own is reached by "Perform again" and then the eye.

### The picture

The page draws everything where the rules put it, and at its size. The shadow is dark and crisp at its
smallest, and pale and soft at its largest, though it's drawn with less blur than the rules give it, so
that his lace shows. The drawings keep this closely to the boxes, before they're blurred or outlined.

| Drawing | How far it may stray |
|-|-|
| The prince, in any pose | Past his box by 7% of his height in front, 2% behind, 1% above and 5% below |
| A prop in his hand | Past his box by 28 units in front and 12 above |
| Any piece of scenery | Short of a side of its own box by 7 units |
| A solid piece | Into his box by 6 units, wherever the search can get him to |
| The tip of a thorn | Into his box by 13 units, unless he's misty |

Only his box has to stay out of solid scenery. So his hand, or a prop, can reach 28 units into a wall,
and he can walk through a beast for the second or so that it takes to leave.

### On any screen

- With a dark or a light high-contrast theme, the cloth is lit and all that's on it has its usual color.
  Buttons, the countdown and the words around the stage follow the theme, and all words stay readable.
- On a phone from 320×568 to 412×915, held either way, all words can be read, all controls can be used,
  and no button hides the play. The title screen's buttons may lie on its cloth, clear of the prince.
  Where the header has no room for a scene's title, only its card gives it.
- No button lies on the audience's cloth, and the time slider is at least 80 pixels wide. A phone that's
  on its side has the buttons beside the stage, with the slider and the clock below it.
- An upright phone shows the part of the stage that's around him, and each scene's number and title are
  centered in that part. In scene 10 it shows the whole stage, since the run is timed by the lift.
- **Limit:** On an upright phone, scene 9's portcullis can be out of view from its bell, though the hint
  says to watch it.
- **Limit:** In a nearly square window, such as 560×530, a long remark can touch the cloth.

## The code

| In site/src | |
|-|-|
| rules/ | The optics, the scenery and its tracks, movement, props and recording. Start at play.stet. footing.stet says where a fall puts him back, and promises.stet what each tick has to do |
| tale.stet, reel.stet, score.stet | The ten scenes, their playback and the music, as plain values |
| house.stet, journey.stet, show.stet, controls.stet, saved.stet | The page's state |
| foyer.stet, booth.stet, audience.stet | Its three rooms: the title screen, backstage and the audience's side |
| art/ | The cut-outs, as SVG paths |
| puppeteer, walkthrough, search, homing, tracing and rules/holding | The tests' helpers, each a .tests file that begins by saying what it's for |

A view's styles are beside it. site/style.css names the stage's measurements, and site/sideways.css lays
out a phone that's on its side.

The scripts in test/ run the built site in Chromium. screens.mjs checks the layout on touch screens, and
leaves the rest to site/src/layout.tests. colors_and_blur.mjs reads the cloth's usual pixels,
high_contrast.mjs reads them under a theme, and long_links.mjs measures memory. The older written-down
journey is in journey.txt and road_home.txt, and the newer is in kept_size.txt. Both have to go on
playing.

The page uses Stet's look, icons, tooltips and storage. It leaves widgets/shortcuts, which runs a command
for each press, since these keys are held.
