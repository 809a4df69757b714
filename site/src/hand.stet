// Nuwa's hand, and the rope that hangs from it. It follows the player, or else floats up to the sky
// and out of the way.
import ./flourish { Flourish }
import ./paper
import ./rope { Rope, ticks_a_second }
import ./vector { Vector, xy }

const resting_height = 100.0
const floating_speed = 300.0

// She stays where she was let go for this long, so that the next swing can begin there.
const lingering_ticks = 90

pub type Guide = nobody(ticks: Int) | player | herself(Flourish)

// `gap` is the part of the way to `target` that she still has to fly. She holds the rope steady for
// that part, so that calling her from far off spills nothing.
pub type Hand {
  pub readonly position: Vector,
  pub readonly rope: Rope,
  pub readonly guide: Guide = :nobody(0),
  // While she rests, the rope soaks up no mud. That lasts until she's next called.
  pub readonly is_resting: Bool = false,
  target: Vector,
  gap: Vector = Vector {},
}

pub fn Hand.new(x: F64) -> Hand {
  position = xy(x, resting_height)
  Hand { position, rope: Rope(position), target: position }
}

pub fn Hand.grab(edit self, point: Vector) {
  @guide = :player
  @is_resting = false
  @lead(point)
  @gap = @target - @position
}

pub fn Hand.lead(edit self, point: Vector) {
  if @guide != :player { return }
  @target = xy(point.x.clamp(0.0, F64(paper.width)), point.y.clamp(20.0, paper.river_top - 30.0))
}

pub fn Hand.perform(edit self, flourish: Flourish) {
  @grab(flourish.point())
  @guide = :herself(flourish)
}

pub fn Hand.release(edit self) { @guide = :nobody(0) }

pub fn Hand.stop(edit self) {
  self = Hand { position: @position, rope: Rope(@position), target: @position }
}

pub fn Hand.rest(edit self) { @is_resting = true }

// Moves her along the scroll without disturbing the rope.
pub fn Hand.carry(edit self, distance: F64) {
  offset = xy(distance, 0.0)
  @position += offset
  @target += offset
  @rope.carry(offset)
  if edit @guide is :herself(flourish) { flourish.middle += offset }
}

pub fn Hand.tick(edit self) {
  if edit @guide is :herself(flourish) {
    flourish.seconds += 1.0 / ticks_a_second
    @target = flourish.point()
    if flourish.is_over() { @release() }
  }

  if @guide is :nobody(ticks) {
    @guide = :nobody(min(ticks + 1, lingering_ticks))
    if ticks == lingering_ticks {
      @target += xy(0.0, (resting_height - @target.y) * 0.02)
        .limited_to(floating_speed / ticks_a_second)
    }
  }

  flown = @gap * 0.09
  @gap -= flown
  @rope.carry(flown)
  @position = (@position + flown).toward(@target - @gap, 0.2)
  @rope.swing(@position)
}
