// Works out the cues that carry the puppet after a pointer.
import ./cue { Cue }
import ./optics { Place, cloth_depth, farthest, flame, nearest }
import ./play { hand_speed, next_depth }

// Where the puppet would be if he were dragged this far across the picture. Lower in the picture is
// nearer the lamp, since his shadow's feet stay at the same height.
pub fn dragged(place: Place, right: Int, down: Int) -> Place {
  rise = max(flame.y - place.shadow().feet.y, 100)
  depth = (place.depth - down * cloth_depth / rise).clamp(nearest, farthest)
  Place { ..place.at_depth(depth), across: place.across + right * cloth_depth }
}

// He stops once a step would overshoot, so he never trembles around the target.
pub fn cue_toward(place: Place, target: Place) -> Cue {
  gap = target.at_depth(place.depth).across - place.across
  var cue = Cue {}
  if gap.abs() >= hand_speed {
    cue.walk = if gap < 0 { :left } else { :right }
  }

  if target.depth <= next_depth(place.depth, :toward_lamp) < place.depth { cue.pull = :toward_lamp }
  if target.depth >= next_depth(place.depth, :toward_cloth) > place.depth {
    cue.pull = :toward_cloth
  }

  cue
}
