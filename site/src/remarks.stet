// What the page says about the shadow, and about what has just happened to it.
import ./rules/cue { Event }
import ./rules/optics { Focus }
import ./tale { Chapter }

pub fn remark_on(event: Event, chapter: Chapter) -> Text? {
  match event {
    :too_tall => "He’s too tall to go under. Move him toward the cloth."
    :too_short => "He can’t climb that at this size."
    :barred => "The way is barred."
    :no_room_to_grow => "There’s no room for him to grow here."
    :caught_by_thorns => "The thorns catch him. Only a misty shadow slips through."
    :held_by_thorns => "He can’t sharpen until he’s clear of the thorns."
    :fell if chapter.is_homeward() => "There was nothing left to stand on. You fish him out."
    :fell => "His stride was too short. You fish him out."
    :swapped(from, to) => "One thing at a time: he leaves {from.label}, and takes {to.label}."
    :about_to_slip(thing) => "Any nearer the lamp, and he’ll drop {thing.label}."
    :let_slip(thing) => "He has grown too blurred to hold {thing.label}."
    :too_blurred_to_lift(thing) => "He’s too blurred to lift {thing.label}."
    :nothing_in_reach => "There’s nothing within his reach."
    :not_wanted(thing) => "This isn’t the time or place for {thing.label}."
    :in_the_way => "He’s standing just where it has to go. Walk him clear of it."
    :holding_up(:lift) => "The lift is waiting until he’s all the way on it, or clear of it."
    :holding_up(kind) => "The {kind.name} is waiting until he’s clear of it."
    :too_tall_to_ride(kind) =>
      "The {kind.name} is waiting, since his head has met the roof. Move him toward the cloth."
    :lifted(_) | :put_down(_) | :errand_done | :rang | :rode(_) => none
  }
}

pub table power_of(focus: Focus) -> Str {
  :sharp => "He can lift things."
  :soft  => "Too blurred to lift, too sharp for thorns."
  :misty => "He can slip through thorns."
}
