import ./paper { Spot }
import ./scroll { Scroll, Throw }
import ./splash { Drop }

pub fn drop_at(x: Int, y: Int, mud: Int) -> Drop { Drop { spot: Spot { x, y }, mud } }

// Dips the rope's tip before each drop, throws it, and lets them all land.
pub fn spatter_with(edit scroll: Scroll, drops: [Drop]) {
  for drop in drops {
    scroll.dip(0)
    expect scroll.fling(0, Throw { from: drop.spot, drops: [drop] })
  }

  while not scroll.falling.is_empty() { _ = scroll.fall() }
}

// The scroll on which these drops have landed and stood up.
pub fn scroll_of(drops: [Drop]) -> Scroll {
  var scroll = Scroll()
  spatter_with(edit scroll, drops)
  scroll.stand_up()
  scroll
}
