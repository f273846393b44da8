// What the puppeteer does in one tick, and what can come of it.

pub const ticks_a_second = 60

pub table Side | sign: Int {
  left         | -1
  right        | 1
}

pub type Pull = toward_lamp | toward_cloth

pub data Cue { walk: Side? = none, pull: Pull? = none }

pub type Event = too_tall | too_short | no_room_to_grow | caught_by_thorns | held_by_thorns | fell
