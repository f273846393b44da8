// How his limbs are moving. This changes only how he looks, and never where he can go.
import ./cue { Side }

// His legs take this many ticks to start or stop swinging, or to stretch out over a chasm.
pub const easing_ticks = 6
pub const ticks_a_stride = 36

pub data Gait { facing: Side = :right, beat: Int = 0, swing: Int = 0, stretch: Int = 0 }

pub fn Gait.advance(edit self, walk: Side?, is_moving: Bool, is_astride: Bool) {
  @facing = walk else @facing
  @swing = eased(@swing, is_moving)
  @stretch = eased(@stretch, is_astride)
  @beat = if @swing == 0 { 0 } else { (@beat + 1) % ticks_a_stride }
}

fn eased(amount: Int, is_rising: Bool) -> Int {
  if is_rising { min(amount + 1, easing_ticks) } else { max(amount - 1, 0) }
}
