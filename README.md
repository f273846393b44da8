# The Prince and the Lamp

A shadow play in seven scenes, and you are the puppeteer. You hold a lacy leather prince between a
flame and a cloth, and only his shadow touches the scenery. Draw him toward the lamp and it grows
larger, faster and softer: it strides over chasms, climbs ledges and slips through thorns. Move him
back and it's small enough for doors, and sharp enough to carry things.

When he has relit the sun, you go round to the audience's side and watch the play that you just
gave, with the hand, the rods and the lamp hidden. You can send it to a friend as a link.

| To | Press | Or |
|-|-|-|
| Walk | ← → or A D | Drag sideways on the stage |
| Draw him toward the lamp | ↓ or S | Drag toward the flame |
| Move him toward the cloth | ↑ or W | Drag away from it |
| Lift or put down | Space | Tap the stage to lift |

The buttons on the page do the same. Finished scenes are saved in the browser, and any can be played
again. A shape's color says what it is to him.

| Color | What | To his shadow, it's |
|-|-|-|
| Black | Ground, towers, crags, the gate, the lowered bridge, the drum once it's a step, and the beasts | Solid |
| Dark red | Thorns | Solid, unless he's misty |
| Brass | The bell and the great lamp | Only to be touched. He can walk through them, and grow there |
| Bright | Props | To be carried |
| Dyed | The backdrop, doorways and the raised bridge | Only a picture |

    stet run --watch    # serves it at http://127.0.0.1:8080
    stet test
    stet prove
    stet release        # writes the site to site/dist

It's written in Stet, whose pages are experimental, and has been tried only in Chromium.

## Its rules

These are proved, for any scenery and any movements of the hand. The claims are in site/src/rules,
and cover calls that return. That the code never panics is only tested.

- **The shadow follows from the puppet's place.** Its size, position and blur are what similar
  triangles give, to within one unit of a cloth that's 1,500 wide. Nearer the lamp, it's never
  smaller or sharper, and no slower but for that rounding.
- **He does what the cue asks.** At each tick, a pull changes his size whenever there's room, unless
  it's resting to warn that a prop will slip, which lasts half a second at most. A walk takes him a
  pace that way whenever there's room. With no cue he neither changes size nor moves sideways. This
  stops applying once he has fallen below the hem. Turning keys and drags into cues is only tested.
- **He never jumps or flies.** Above the hem, a tick moves his shadow at most 12 units sideways, 7
  up and 18 down. He sinks exactly when there's nothing under any part of his stride, and rises
  only while walking, toward a ledge that's within a third of his height.
- **It's never inside solid scenery,** whether it grows, walks or falls, or the scenery changes.
  For this the shadow counts as a box, half as wide as it's high.
- **It's among thorns only while it's misty,** and thorns never stop a misty shadow from walking.
- **He carries a thing only while the shadow is sharp, and only one at a time.** No prop is ever
  lost or doubled. Above the hem, a sharp shadow that uses its hand gets a thing that's within 24
  units of its box, and puts down what it has if there's none. Otherwise he keeps what he has, until
  it's handed over or he blurs, and he's had the half second's warning by then. Where a dropped
  thing lands is only tested.
- **An errand is done exactly when** he touches its place with the thing that it needs, and is clear
  of any piece that it brings on. They're done in order, and take nothing else from him.
- **A scene's recorded cues play back to just where the puppeteer left it,** though long pauses are
  cut. Saving those cues, putting them in a link and showing them to the audience are only tested.

These are only tested.

- He does get up a ledge that's within a third of his height. After a fall he's put back on the last
  firm ground.
- The page shows the warning that a prop will slip. One that goes down a chasm is put back where it
  began.
- Every scene can be finished, by keyboard on the page itself, and none by walking right at the
  smallest, a middling or the largest size.
- A scene can still be finished after stray moves, falls and dropped props. A search finds the way,
  after six kinds of mishap at each second of each scene, and after random wandering.
- In every pose, he's drawn past his box by at most 7% of his height in front, 2% behind, 1% above
  and 5% below. A prop in his hand overhangs it by at most 28 units in front and 12 above.
- Each piece of scenery is drawn out to within 7 units of every side of its box, and wherever he can
  get to, it reaches at most 6 into his. A thorn's tip can reach 13, and the spreading top of a crag
  36, into a corner.
- Nothing is on the cloth but what the table of colors lists, and the prince. The bell and the
  great lamp are drawn where they answer to his touch, and never stop him.
- The page draws the shadow, the puppet, the scenery and the props where the rules put them and at
  their sizes, as Chromium measures them. The shadow's blur and the gauge follow the rules too.
- The audience sees the cloth mirrored, and nothing from backstage. The tests list everything that
  may be on their side, and package.stet stops that screen from using the puppeteer's views.

That search starts from some hundreds of positions and not from all, so there's still a button to
start a scene again. The tests check which notes are played, but nobody has listened to them.

## Choices where the brief was silent

- Between sharp and misty there's a soft band, where he can neither carry nor pass thorns.
- The hand lowers him when there's nothing underfoot, so there's no jumping or flying.
- The keys move the puppet and not the shadow, so ↓, which is toward the lamp, makes it grow. They
  slide him along the flame's ray, so that the shadow grows where it stands.
- The audience sees every stumble and fall, but no more than half a second of any pause.
- A link holds at most an hour of movement.
- A take is a list of cues, so a change to a scene or to how he moves can spoil saved journeys and
  links. The journey then goes on from the first scene whose take no longer finishes it.

## The code

| In site/src | |
|-|-|
| rules/ | The optics, the scenery, movement, props and recording. Start at play.stet |
| tale.stet, reel.stet, score.stet | The seven scenes, their playback and the music, as plain values |
| house.stet, journey.stet, show.stet, controls.stet, saved.stet | The page's state |
| foyer.stet, booth.stet, audience.stet | Its three screens |
| art/ | The cut-outs, as SVG paths |

It uses Stet's look, icons and storage. It leaves widgets/shortcuts, which runs a command for each
press, since these keys are held.
