// Where a moving piece is due to be, by its own clock. Whether it gets there is up to play.stet.
import ./geometry { Rect }

pub table Way | right: Int | down: Int {
  rightward   | 1          | 0
  upward      | 0          | -1
}

// A shuttle goes to and fro, and rests at each end. A bell sends its piece to the far end, until
// some time after he last touched it. These times are in ticks.
pub type Drive = shuttle(rest: Int, crossing: Int) | bell(zone: Rect, time: Int)

// A bell's piece moves this far in a tick.
const winch_speed = 6

// The piece begins at `home`, and goes as far as `length` from there. A shuttle's clock is how far
// it is through its round trip, and a bell's is the time that's left.
pub data Track { home: Rect, way: Way, length: Int, drive: Drive, clock: Int = 0 }

// All that the piece ever covers.
pub fn Track.span(self) -> Rect {
  end = @home.moved(@way.right * @length, @way.down * @length)
  Rect { ..@home, top: end.top, right: end.right }
}

pub fn Track.next_clock(self, body: Rect) -> Int {
  match @drive {
    :shuttle(rest, crossing) => (@clock + 1) % (2 * (rest + crossing))
    :bell(zone, time) => if zone.overlaps(body) { time } else { max(@clock - 1, 0) }
  }
}

// How far along its way a piece that's at `rect` should move, in the tick that ends at `clock`.
pub fn Track.distance_due(self, rect: Rect, clock: Int) -> Int {
  along = (rect.left - @home.left) * @way.right + (rect.top - @home.top) * @way.down
  match @drive {
    :shuttle(rest, crossing) => {
      leg = rest + crossing
      gone = eased(@length, max(clock % leg - rest, 0), crossing)
      (if clock < leg { gone } else { @length - gone }) - along
    }
    :bell(_, _) => if clock > 0 {
      min(@length - along, winch_speed)
    } else {
      -min(along, winch_speed)
    }
  }
}

// It starts and stops gently.
fn eased(length: Int, tick: Int, ticks: Int) -> Int {
  length * tick * tick * (3 * ticks - 2 * tick) / (ticks * ticks * ticks)
}

expect [0, 25, 50, 75, 100].map(tick => eased(320, tick, 100)) == [0, 50, 160, 270, 320]
