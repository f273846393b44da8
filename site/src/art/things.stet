// The things that he can carry. Each stands on the origin, and is about 48 high.
import ../rules/geometry { Rect }
import ../rules/scene { Thing }
import ./lace { curve, dot, leaf, rosette }
import ./landscape
import ./masonry

const pomegranate =
  "M-5-36L-9-46L-2-42L0-48L3-42L9-46L5-36C26-32 26 0 0 0S-26-32-5-36Z" + rosette((0.0, -17.0), 12.0)

const key =
  "M-3 0V-26A13 13 0 1 1 3-26V-16H13V-11H8V-7H14V-1H3V0Z" + rosette((0.0, -38.5), 9.5, petals: 4)

const jar = "M-10 0C-30-18-22-34-8-38V-43L-13-49H13L8-43V-38C22-34 30-18 10 0Z"
  + curve((-14.0, -27.0), (0.0, -22.0), (14.0, -27.0)).dots(5, 2.0)
  + curve((-8.0, -19.0), (0.0, -17.0), (8.0, -19.0)).leaves(3, 13.0, 1.4, 1.75)

const sickle = "M-4 0V-20C16-20 20-36 10-44C2-50-12-48-22-40C-14-60 12-62 22-46C30-32 20-17 4-14V0Z"

const oil = "M-12 0C-22-14-14-26-4-30V-44L-7-52H7L4-44V-30Q10-28 13-22L24-38L28-36L17-12Q16-5 12 0Z"
  + rosette((0.0, -14.0), 10.0, petals: 5)

const glass = "M-5 0L-3-19A17 17 0 1 1 3-19L5 0Z"
  + dot((0.0, -35.5), 10.5)
  + leaf((-5.0, -31.0), -0.8, 14.0, plumpness: 0.12)

const cat = "M-16 0C-20-12-14-22-11-27C-18-31-18-38-17-41L-18-53L-10-46H-4L4-53L3-41C4-36 3-32 1-29"
  + "C10-24 14-14 13-6C20-8 14-22 20-29C24-33 28-28 25-25C21-20 29-2 12 0Z"
  + dot((-11.5, -38.0), 1.2)
  + dot((-2.5, -38.0), 1.2)
  + curve((-4.0, -20.0), (3.0, -18.0), (4.0, -10.0)).leaves(2, 9.0, 2.5, 2.7)

const star = landscape.star((0.0, -24.0), 27.0) + dot((0.0, -24.0), 5.0)
const drum = masonry.drum(Rect { left: -28, top: -42, right: 28, bottom: 0 })

pub view ThingShape(thing: Thing) {
  outline = match thing {
    :pomegranate => pomegranate
    :key => key
    :drum => drum
    :jar => jar
    :sickle => sickle
    :oil => oil
    :star => star
    :glass => glass
    :cat => cat
  }

  <path class="thing {thing.name}" d={outline}/>
}
