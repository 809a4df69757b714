// Scrolls that the tests share. The page tests' steps are in playing.tests.
import json
import ./paper { Spot }
import ./scroll { Scroll, Throw }
import ./splash { Drop }
import ./world { World }

// "The two couples" are Feng An and Feng Bao, and Jiang Chun and Jiang Dan.
pub const couples: List<(Int, Int)> = [(300, 400), (350, 400), (900, 400), (950, 400)]

pub fn drop_at(x: Int, y: Int, mud: Int) -> Drop { Drop { spot: Spot { x, y }, mud } }

// Dips the rope's tip before each drop, throws it, and lets them all land.
pub fn spatter_with(edit scroll: Scroll, drops: [Drop]) {
  for drop in drops {
    scroll.dip(0)
    expect scroll.fling(0, Throw { from: drop.spot, drops: [drop] })
  }

  while not scroll.falling.is_empty() { _ = scroll.fall() }
}

// The scroll on which these drops have landed and stood up.
pub fn scroll_of(drops: [Drop]) -> Scroll {
  var scroll = Scroll()
  spatter_with(edit scroll, drops)
  scroll.stand_up()
  scroll
}

// The scroll on which a round drop of 100 grains has landed at each place, and stood up. Another
// 100 are left on the rope, so a test would see either a stray dip or a stray throw.
pub fn scroll_at(places: [(Int, Int)]) -> Scroll {
  scroll_of(places.map(((x, y)) => drop_at(x, y, 100)))
}

// The text that the page keeps in the browser.
pub fn save_of(scroll: Scroll) -> Text { json.encode(scroll.saved()) }

// Nuwa flicks her way along the scroll, again and again.
pub fn world_after(flicks: Int) -> World {
  var world = World(1)
  for flick in 0..flicks {
    world.show(world.shown.rolled_to(F64(flick % 5) * 850.0))
    world.flick()
    _ = world.advance(6.0)
  }

  world
}
