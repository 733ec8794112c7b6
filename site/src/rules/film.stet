// The tub at every tick of a walk, and of the tumble after it.
import ./contacts { Time }
import ./energy { Body, Tub, is_just_shoved }
import ./motion { tick_ms }
import ./setup { Setup }
import ./vector { Vector }

pub const longest_walk_ms = 60_000
pub const tumble_ms = 3000

// The longest walk and its tumble, with a frame for the start and one for the tick that ends it.
const most_frames = (longest_walk_ms + tumble_ms) / tick_ms + 2

pub type Film { pub readonly setup: Setup, pub readonly frames: List<Tub> }
  claim 0 < @frames.size <= most_frames
  claim every frame in @frames { frame.setup == @setup }
  claim is_just_shoved(@frames[0].body, @setup)

  // It never has more energy than it had a tick before, counting its height.
  claim every i in 1..@frames.size {
    @frames[i].body.surplus(@setup) <= @frames[i - 1].body.surplus(@setup)
  }

pub fn Film.new(start: Tub) -> Film {
  proved require is_just_shoved(start.body, start.setup)

  Film { setup: start.setup, frames: [start] }
}

pub fn Film.latest(self) -> read Tub { @frames[@frames.size - 1] }

pub fn Film.duration(self) -> Time {
  // Claims spell out a tick's 2 ms, so that a slip in `tick_ms` can't change them too.
  claim result == 2 * (@frames.size - 1)

  (@frames.size - 1) * tick_ms
}

// Adds a tick. If the tub can't pay for the move, it stops dead instead and this returns false.
pub fn Film.add(edit self, next: Body) -> Bool {
  proved require @frames.size < most_frames

  var tub = @latest()
  is_paid_for = tub.move_to(next)
  if not is_paid_for { _ = tub.move_to(Body { ..tub.body, velocity: Vector {} }) }
  @frames.push(tub)
  is_paid_for
}
