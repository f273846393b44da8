// What the puppeteer does in one tick, and what can come of it.
import ./geometry { Point }
import ./scene { Kind, Thing }

pub const ticks_a_second = 60

pub table Side | sign: Int {
  left         | -1
  right        | 1
}

pub type Pull = toward_lamp | toward_cloth

// `uses_hand` lifts what's in reach, or else puts down what he's carrying.
pub data Cue { walk: Side? = none, pull: Pull? = none, uses_hand: Bool = false }

pub type Event =
  | too_tall
  | too_short
  | barred
  | no_room_to_grow
  | caught_by_thorns
  | held_by_thorns
  | fell
  | lifted(Thing)
  | put_down(Thing)
  | swapped(from: Thing, to: Thing)
  | about_to_slip(Thing)
  | let_slip(Thing)
  | too_blurred_to_lift(Thing)
  | nothing_in_reach
  | not_wanted(Thing)
  | in_the_way
  | errand_done
  | rang
  | rode(Point)
  | holding_up(Kind)
  | too_tall_to_ride(Kind)
