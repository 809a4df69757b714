import test_tabs { BrowserTab, wait }
import ./playing { color, open_hamlet }

with test_tabs

fn paint_at(tab: BrowserTab, x: F64, y: F64) -> Text {
  it = color(tab, "#life", x, y)
  if it.a == 0 { "none" } else { "#{it.r.hex(2)}{it.g.hex(2)}{it.b.hex(2)}" }
}

// Looks for a color along the lap or the hem of whoever is at a spot.
fn wears(tab: BrowserTab, x: F64, y: F64, dye: Str) -> Bool {
  [-4.0, -2.0, 0.0, 2.0, 4.0].any(dx => paint_at(tab, x + dx, y - 5.0) == dye)
}

test "a family wears its color, someone alone wears hemp, and a speck stays mud" {
  tab = open_hamlet()
  expect wears(tab, 308, 500, "#c4452f") and wears(tab, 370, 500, "#c4452f")
  expect wears(tab, 800, 600, "#b3a68f")
  expect paint_at(tab, 1100, 600) == "#5b3a1e" and paint_at(tab, 1100, 585) == "none"
}

test "a new scroll wipes away the people, their stains and their cottage" {
  tab = open_hamlet()
  expect color(tab, "#ground", 800, 600).b < 160 and color(tab, "#ground", 310, 424).b < 160
  tab.click("New scroll")
  tab.click("Wash it away")
  wait(300ms)
  expect color(tab, "#ground", 800, 600).b > 160 and color(tab, "#ground", 310, 424).b > 160
  expect paint_at(tab, 800, 595) == "none" and paint_at(tab, 1100, 600) == "none"
}

test "someone whose family is to their right holds their fan on that side" {
  tab = open_hamlet()
  expect paint_at(tab, 341, 450) != "none" and paint_at(tab, 275, 450) == "none"
}
