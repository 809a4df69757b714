import test_tabs { BrowserTab, css, wait }
import ./helpers { drop_at, save_of, spatter_with }
import ./playing {
  card, click_at, color, mud_shown, open_hamlet, open_page, point, tap_at, touch, wash_away,
}

with test_tabs

fn card_words(tab: BrowserTab) -> Text {
  tab.texts(css("aside h2, aside p, aside dt, aside dd")).join(" | ")
}

test "pointing at someone tells how their splash made them" {
  tab = open_hamlet()
  point(tab, 308, 475)
  expect card_words(tab)
    == "Feng An | One of 3 in the Feng family | 200 grains | A stout elder | "
      + "Stretched 1.8× | bowing | 1 stray speck | with a fan"
  expect tab.color_at(css("aside canvas"), 51, 81).r == 0x5b
  point(tab, 800, 585)
  expect card_words(tab)
    == "Dan | No family yet | 60 grains | A slender villager | "
      + "Round | sitting | 0 stray specks | empty-handed"
  point(tab, 600, 400)
  expect card_words(tab) == ""
}

test "a red thread runs to their relatives" {
  tab = open_hamlet()
  expect color(tab, "#life", 400, 507).a == 0
  point(tab, 370, 485)
  wait(200ms)
  thread = color(tab, "#life", 400, 507)
  expect thread.a > 0 and thread.r > 2 * thread.g
}

test "a tap keeps the card open, and doesn't call Nuwa down to the river" {
  tab = open_hamlet()
  touch(tab, 800, 585)
  wait(1s)
  tab.finger_up()
  expect tab.is_visible("Dan") and mud_shown(tab) == [184, 730, 914]
  tab.click("Close the card")
  expect card_words(tab) == ""
}

test "a drag that starts on someone still leads Nuwa" {
  tab = open_hamlet()
  point(tab, 800, 585)
  tab.pointer_down()
  point(tab, 800, 660)
  wait(1s)
  expect card_words(tab) == "" and mud_shown(tab)[0] == 2400
}

test "the card goes when its person is washed away" {
  tab = open_hamlet()
  click_at(tab, 800, 585)
  wash_away(tab)
  wait(200ms)
  expect card_words(tab) == ""
}

test "a child under a giant's arms can be pointed at or tapped, and so can the giant" {
  var scroll = helpers.scroll_of([drop_at(300, 400, 24)])
  spatter_with(edit scroll, [drop_at(271, 432, 200), drop_at(291, 432, 200)])
  scroll.stand_up()
  tab = open_page(saved: save_of(scroll))
  is_finger = each(false, true)
  for (x, y, name) in [(300.0, 388.0, "Feng An"), (281.0, 390.0, "Feng Bao")] {
    if is_finger { tap_at(tab, x, y) } else { point(tab, x, y) }
    expect card(tab) == [name]
  }
}
