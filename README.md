# The Prince and the Lamp

A shadow play in ten scenes, and you are the puppeteer. You hold a lacy leather prince between a
flame and a cloth, and only his shadow touches the scenery. Draw him toward the lamp and it grows
larger, faster and softer: it strides over chasms, climbs ledges and slips through thorns. Move him
back and it's small enough for doors, and sharp enough to carry things.

When he has relit the sun, and again when he's home, you go round to the audience's side and watch
the play that you just gave, with the hand, the rods and the lamp hidden. You can send it to a
friend as a link. On its time slider, each press or repeat of ← or → winds it five seconds, and leaves
it paused or running as it was.

| To | Press | Or |
|-|-|-|
| Walk | ← → or A D | Drag sideways on the stage |
| Draw him toward the lamp | ↓ or S | Drag toward the flame |
| Move him toward the cloth | ↑ or W | Drag away from it |
| Lift or put down | Space | Tap the stage to lift |

The buttons on the page do the same. Finished scenes are saved in the browser, and any can be played
again. A shape's color says what it is to him.

| Color | What | To his shadow, it's |
|-|-|-|
| Black | Ground, towers, crags, the roof, the gate, the lowered bridge, the drum once it's a step, the beasts, the nurse, and all the pieces that move | Solid |
| Dark red | Thorns | Solid, unless he's misty |
| Brass | The bells and the great lamp | Only to be touched. He can walk through them, and grow there |
| Bright | Props | To be carried |
| Dyed | The backdrop, doorways, the raised bridge, the ferry's sail and the lift's cage | Only a picture |

    stet run --watch    # serves it at http://127.0.0.1:8080
    stet test --scripts
    stet prove
    stet release        # writes the site to site/dist

It's written in Stet, whose pages are experimental, and has been tried only in Chromium.

## His size between scenes

Each scene after the first opens with the puppet as far from the lamp as he was when he last finished
the scene before it, however it's opened. Only his size comes along: he enters at the scene's own
spot, facing right, with nothing in his hand. Every scene can be finished from every size.

The audience, and a friend who has the link, see each scene from the size at which it was played. So
they see him keep his size too, with two exceptions, where the only other way would be to throw a
finished scene away or to show a movement that nobody made.

- If a scene is finished again at another size, the later ones stay saved as they were played. His
  size then changes at that curtain, until the next scene is played again too.
- A scene that was saved or sent before he kept his size plays as it always did, from a set size.
  Backstage, the scene after it opens at the size at which it ended.

## The road home

After scene 7 the audience sees seven scenes. Three harder ones are then offered, there and on the
title screen, and are saved one by one. Once scene 10 is finished, the performance and its link have
all ten. A link with more than seven scenes, but not ten whole ones, is damaged.

| Scene | What moves | What he has to do |
|-|-|-|
| 8. The Ferry | A ferry, which rests at each bank and passes under low thorns | Get a prop across |
| 9. The Portcullis | A portcullis, which a distant bell raises for a few seconds | Run large and shrink late |
| 10. Home | A lift under a roof, and another portcullis | Ride, race and bring a prop |

- Moving pieces are black and solid, and move smoothly by the scene's own time. A round trip takes at
  most twelve seconds, unless it's held up.
- While only a moving piece holds him up, he rides with it, and so does the puppet. He can still walk,
  pull and use his hand, and riding never changes his size. If a wall stops him, or thorns do while he
  isn't misty, the piece slides on beneath him.
- A piece never pushes or crushes him. If it would enter his shadow, or lift him into something, it
  waits until he's clear, and the page says why.
- A prop rides on a piece, through thorns too. It never holds one up, and can always be got back.
- A fall puts him back on fixed ground, with what he carries.
- Touching a bell again restarts its time. Backstage shows the time left, and the audience's side
  doesn't.
- Each hint is hidden until it's asked for.
- The audience sees at most twenty seconds of any wait, and the cut changes nothing that follows.

## On any screen

- With a high-contrast theme, the cloth is lit and all that's on it has its usual color. Buttons, the
  countdown and the words around the stage follow the theme.
- No button lies on the audience's cloth. A phone that's on its side has them beside the stage, with the
  time slider and the clock below it. The slider is at least 80 pixels wide.
- An upright phone shows the part of the stage that's around him, and each scene's number and title are
  centered in that part.
- On a phone from 320×568 to 412×915, held either way, all words can be read, all controls can be used,
  and no button hides the play. The title screen's buttons may lie on its cloth, clear of the prince.
  Where the header has no room for a scene's title, only its card gives it.

## Its rules

### Proved

The play runs in ticks, sixty to a second. A *cue* is what the puppeteer does in one tick, and a
*take* is the record of a scene's cues. In each tick the scenery moves first, and then he does.

These rules hold for any scenery and any cues. They're about boxes: the shadow counts as one that's
half as wide as it's high, and each piece of scenery has its own. That the page draws what the rules
work out, and never crashes, is only tested. The claims are in site/src/rules and site/src/reel.stet.

- **The shadow follows from the puppet's place.** Its size, position and blur are what similar
  triangles give, to within one unit of a cloth that's 1,500 wide. Nearer the lamp, it's never
  smaller or sharper, and no slower but for that rounding. This blur decides whether he's sharp or
  misty. The page draws less of it, so that his lace shows.
- **It's never inside solid scenery,** whether it grows, walks, rides or falls, or the scenery
  changes or moves.
- **It's among thorns only while it's misty,** and thorns never stop a misty shadow from walking.
- **He carries a thing only while the shadow is sharp, and only one at a time.**
- **No prop vanishes or is doubled.** Each is lying somewhere, in his hand or handed over. That he
  can get back to one that he has dropped is only tested.
- **The next errand is done exactly when** he touches its place with the thing that it needs, and is
  clear of any piece that it brings on. It takes nothing else from him.
- **A take plays back to the ending that the puppeteer reached,** though long pauses and waits are
  cut. Recording changes nothing about how a scene plays. That the audience sees every move on the
  way is only tested.
- **He keeps his size from one scene to the next.** What's proved is that the size is worked out
  rightly from the take before, and that nothing else comes along: he's at the scene's own spot,
  facing right and empty-handed. Saving that take, and opening the page's scene at that size, are
  only tested.

When the scenery moves:

- **It never changes his size or what he carries.** Fixed pieces stay put, and so does he while one
  holds him up. In a scene with no moving pieces, this part of the tick changes nothing.
- **A piece carries him, and never pushes him.** It moves in steps of one unit. In each, he goes
  along exactly when it alone holds him up and he has room to. Just the props on top of it go too.
- **A piece waits exactly when** its step would leave him without room, whether he stayed or rode.
  So a prop never makes it wait.

Those last two are proved of a single step. That a piece takes its steps on time, and that the
scenery moves him and the props in no other way, are only tested.

When he moves:

- **His hand does what's asked.** If he stays sharp, using it gets him a thing that's within 24
  units of his box, or puts down what he has if there's none. If he doesn't use it, he keeps what he
  has, through a fall too, until it's handed over or a pull blurs him.
- **A pull rests for half a second before it makes a prop slip,** as a warning. This leaves out a
  tick in which he uses his hand.
- **A prop stays where it lies,** unless he uses his hand or finishes an errand.
- **A pull changes his size whenever there's room** and the arm can reach, apart from that rest.
  Nothing else changes his size.
- **A walk takes him a pace that way whenever there's room,** and without one he doesn't move
  sideways. This leaves out a tick in which he grows against a wall, and is eased away from it.
- **He never jumps or flies.** In a tick he takes his shadow at most 12 units sideways, 7 up and 18
  down. He rises only while walking, beside a ledge that's within a third of his height. Otherwise
  he sinks exactly when there's nothing under any part of his stride.

Those last three stop applying once a fall has taken his feet below the cloth's hem. He's then put
back on firm ground, usually at the size that he had there, so a fall can change his size. Where
he's put back, and at what size, are only tested.

### Only tested

- Keys, drags and buttons become the right cues, at the right speed, and the page says what has
  happened. Takes are saved, put in a link and shown to the audience. A link that's too long is
  refused in under 100 MB. Nothing panics.
- He keeps his size after the curtain, from the title screen, by a scene's number, on taking the road
  home and on starting again, and for the audience and a friend. That holds backstage when the browser
  can't save, too.
- He does get up a ledge that's within a third of his height. After a fall he's put back on the last
  firm ground, which is fixed and clear of where any piece moves. If he was blurred there and has
  lifted a thing since, it's where that thing lay, unless a piece moves near there. Then it's that
  ground, at the size at which he lifted it.
- The ferry and the lift keep their times, and never jerk. A bell holds its portcullis up for its
  time. The page says why a piece waits, and shows the time left backstage alone.
- No shadow that stays sharp wins scene 9's race. That's tried from the best start at each size, with
  every pull at every tick. A giant who shrinks late wins it with over half a second to spare.
- The audience sees at most eighteen seconds of a wait, from some hundreds of random positions.
- The first seven scenes play tick for tick as they did before any scenery moved, along one old
  journey and some 200 strayings from it.
- A dropped prop lands below him, or goes back where it began if that's over a chasm. Pieces come
  and go with the right errands.
- Every scene can be finished, by keyboard on the page itself, and none by walking right at the
  smallest, a middling or the largest size.
- Every scene has room for him at each of the puppet's 551 distances from the lamp, and can be
  finished from each. All of them are tried.
- A scene can still be finished after stray moves, falls and dropped props. A search finds the way,
  after six kinds of mishap at each second of each scene, and after random wandering, which may
  begin at any size. That's some hundreds of positions and not all of them, so there's still a button
  to start a scene again. On the road home a scripted player takes the search's place, after missed
  ferries and lost races too.
- The page draws the shadow, the puppet, the scenery and the props where the rules put them and at
  their sizes, as Chromium measures them. The shadow's blur and the gauge follow the rules too.
- Nothing is on the cloth but the prince and what the table of colors lists. The bells and the great
  lamp are drawn where they answer to his touch, and don't stop him.
- In Chromium's own pixels, on both sides of the cloth, each shape has the color in that table as its
  scene opens. The shadow is dark and crisp at its smallest, and pale and soft at its largest.
- A dark or a light high-contrast theme changes nothing on the cloth but its buttons and the countdown,
  and leaves all words readable. That's read from Chromium's pixels on the title screen, as each scene
  opens on both sides, and at "The End".
- The rules of layout under "On any screen" are measured in all three rooms, with the longest words that
  the page has, on nine phones held both ways and in a few larger windows.
- The arrow keys wind the performance, in any order with drags and pauses, and stop at its ends.
- The audience sees the cloth mirrored, and nothing from backstage. The tests list everything that
  may be on their side, and package.stet stops that screen from using the puppeteer's views.
- The drawings keep this closely to the boxes, before they're blurred or given an outline.

| Drawing | How far it may stray |
|-|-|
| The prince, in any pose | Past his box by 7% of his height in front, 2% behind, 1% above and 5% below |
| A prop in his hand | Past his box by 28 units in front and 12 above |
| Any piece of scenery | Short of a side of its own box by 7 units |
| A solid piece | Into his box by 6 units, wherever the search can get him to |
| The tip of a thorn | Into his box by 13 units, unless he's misty |

### Not checked

Colors are read only as each scene opens, so not those of a carried prop, the lowered bridge or the
drum as a step. A piece that's coming or going is only measured once it has come to rest, which
takes up to 1.6 seconds. The tests check which notes are played, but nobody has listened to them.
Phones and themes are only emulated, and a real phone's fonts may be wider than the tests' are.

## Limits

The owner has settled that these stay as they are.

- The curtain waits until a scene's last line has been read, so after a briskly played scene the lines
  lag behind the action, and the audience can see him stand still for some eight seconds more.
- After a scene is finished again at another size, the audience sees his size snap at its curtain,
  and the page gives no warning of that.
- A fall can change his size, since he's put back at the size that he had on firm ground.
- A fall can put him back where he stood to lift a thing.
- The hints don't allow for the size that he comes on at.
- A link of ten scenes that's cut just before or after its seventh dot plays as a whole one of seven,
  and the friend isn't told.
- If the browser refuses the clipboard, there's no other way to get the link.
- While a friend's link is in the address bar, the title screen has no "Watch your play", and one's own
  is reached by "Perform again" and then the eye.
- On an upright phone, scene 9's portcullis can be out of view from its bell, though the hint says to
  watch it.
- In a nearly square window, such as 560×530, a long remark can touch the cloth.

## Choices where the brief was silent

- Between sharp and misty there's a soft band, where he can neither carry nor pass thorns.
- The hand lowers him when there's nothing underfoot, so there's no jumping or flying.
- The keys move the puppet and not the shadow, so ↓, which is toward the lamp, makes it grow. They
  slide him along the flame's ray, so that the shadow grows where it stands.
- Space presses a button that has been tabbed to. Moving him by key gives Space back to him, and Tab
  does nothing while he's being moved.
- The bells and the great lamp aren't solid, since he has to reach into them.
- The audience sees every stumble and fall. A pause of the puppeteer's in which nothing moves is cut to
  half a second, though the curtain has a wait of its own, under "Limits". While scenery moves, a wait
  of up to eighteen seconds is kept whole, and a longer one loses whole round trips. Holding a key that
  does nothing counts as waiting.
- The ferry's round trip takes ten seconds and the lift's nine, with two at each end. The bells give
  3.1 seconds in scene 9 and 6 in scene 10, from when he last touches them.
- In scene 10 the bell is in the garden and its portcullis is at the top of the lift. The hint has him
  leave the cat on the lift and run as a giant, but a well-timed run with her in his hand also wins.
  A phone shows that whole stage, since the run is timed by the lift.
- With a toe on fixed ground he isn't riding. The ferry leaves without him, and the lift waits.
- A drag rides along with him, so a finger that's held still leaves him on his spot.
- On the road home each errand's hint is asked for separately. The marks that point at props stay.
- Finishing scene 7 always leads to the audience's side, where the play has ten scenes if all ten are
  saved.
- One full stop at the end of a link is ignored, since a sentence may end there. A link with anything
  else after its seventh scene has to have the whole road home.
- A link holds at most an hour of movement, and the button that copies it says so if there's more.
- A scene in progress isn't kept. Going to the title, choosing a scene, opening a link or reloading
  drops it, and finishing a scene again replaces its old take, both without asking.
- A fall may carry the key over the gorge, if the far bank was his last firm ground. The bell still
  has to be rung. In the same way, a fall may carry the mirror over the river once he has crossed it.
- It's enough that his box stays out of solid scenery. At full size his hand, or a prop, can reach 28
  units into a wall, and he can walk through a beast for the second or so that it takes to leave.
- A take is an opening size and a list of cues, so a change to a scene or to how he moves can spoil
  saved journeys and links. The journey then goes on from the first scene whose take no longer
  finishes it. The tests replay two written-down journeys, though a small change could miss them.

## The code

| In site/src | |
|-|-|
| rules/ | The optics, the scenery and its tracks, movement, props and recording. Start at play.stet. promises.stet says what each tick has to do |
| tale.stet, reel.stet, score.stet | The ten scenes, their playback and the music, as plain values |
| house.stet, journey.stet, show.stet, controls.stet, saved.stet | The page's state |
| foyer.stet, booth.stet, audience.stet | Its three screens |
| art/ | The cut-outs, as SVG paths |
| tracing.tests, rescue.tests, homing.tests | For the tests, a tracer of SVG outlines, a search for a way through a scene, and a player of the road home |

The scripts in test/ run the built site in Chromium. test/journey.txt is a journey as an earlier
version saved it, and test/road_home.txt has three more scenes. test/kept_size.txt is a whole journey
in which he keeps his size. All three have to go on playing.

It uses Stet's look, icons, tooltips and storage. It leaves widgets/shortcuts, which runs a command
for each press, since these keys are held.
