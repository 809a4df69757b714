// Steps and questions that the page tests share. Positions are in the paper's units, from the left
// of the stage.
import test_tabs { BrowserTab, TestColor, css, open_blank_tab, wait }
import ./helpers { drop_at, save_of, scroll_of }
import ./vector { xy }
import ./world { World }

pub const stage: Text = css("#life")

const red = "#c4452f"
const blue = "#37729e"
const hemp = "#b3a68f"

// The width and the height of a phone's screen, in pixels.
pub const phone = (390, 800)

// Without a `touch_screen`, the window is 1280 by 800.
pub fn open_page(saved: Text? = none, touch_screen: (Int, Int)? = none) -> BrowserTab {
  tab = open_blank_tab()
  if saved is some(text) { tab.store(:local, "scroll", text) }
  if touch_screen is some((width, height)) {
    tab.add_touch_screen()
    tab.resize(width, height)
  }

  tab.set_frame_rate(10)
  tab.visit("/")
  wait(300ms)
  tab
}

pub fn open_with_people(places: [(Int, Int)], touch_screen: (Int, Int)? = none) -> BrowserTab {
  open_page(saved: save_of(helpers.scroll_at(places)), touch_screen: touch_screen)
}

pub fn open_couples(touch_screen: (Int, Int)? = none) -> BrowserTab {
  open_with_people(helpers.couples, touch_screen: touch_screen)
}

// Seven Fengs in a row with Hua beside them, after the eldest has been moved far down the scroll.
pub fn open_after_long_move() -> BrowserTab {
  var world = World(1)
  world.open(helpers.scroll_at(List.filled_by(8, i => (300 + 50 * i, 500))))
  world.move(0, xy(3000.0, 500.0))
  open_page(saved: save_of(world.scroll))
}

// A family of three, someone who's alone, a couple far down the scroll, and two specks. One speck
// lies above the first person, and the other is near nobody.
pub fn open_hamlet() -> BrowserTab {
  trio = [
    drop_at(300, 500, 100), drop_at(315, 500, 100), drop_at(370, 500, 120), drop_at(430, 500, 30),
  ]
  others = [drop_at(800, 600, 60), drop_at(4000, 500, 150), drop_at(4060, 500, 150)]
  specks = [drop_at(300, 475, 4), drop_at(1100, 600, 16)]
  open_page(saved: save_of(scroll_of(trio[..] + others + specks)))
}

// Three Jiangs, in blue, who live behind the Fengs' cottage. With a fourth Feng, that has a tree,
// whose blossom is in front of the Jiang at (540, 455).
pub fn open_lane(has_tree: Bool) -> BrowserTab {
  fourth = if has_tree { (600, 610) } else { (200, 610) }
  open_with_people([(600, 560), (650, 570), (550, 570), fourth, (660, 455), (540, 455), (600, 440)])
}

// Points all over someone of 100 grains who sits at a spot.
pub fn points_on(x: Int, y: Int) -> List<(Int, Int)> {
  List.filled_by(70, i => (x - 9 + 3 * (i % 7), y - 2 - 4 * (i / 7)))
}

pub fn scale_of(tab: BrowserTab) -> F64 { tab.bounding_box(stage).height / 800.0 }

pub fn color(tab: BrowserTab, canvas: Str, x: F64, y: F64) -> TestColor {
  tab.color_at(css(canvas), x * scale_of(tab), y * scale_of(tab))
}

pub fn point(tab: BrowserTab, x: F64, y: F64) {
  tab.point_at(stage, x * scale_of(tab), y * scale_of(tab))
}

pub fn click_at(tab: BrowserTab, x: F64, y: F64) {
  point(tab, x, y)
  tab.pointer_down()
  tab.pointer_up()
}

pub fn touch(tab: BrowserTab, x: F64, y: F64, finger: Int = 1) {
  tab.finger_down(stage, x * scale_of(tab), y * scale_of(tab), finger: finger)
}

pub fn slide(tab: BrowserTab, x: F64, y: F64, finger: Int = 1) {
  tab.finger_move(stage, x * scale_of(tab), y * scale_of(tab), finger: finger)
}

pub fn tap_at(tab: BrowserTab, x: F64, y: F64) {
  touch(tab, x, y)
  tab.finger_up()
}

// Someone of 100 grains who sits with their feet at `y` has their middle here. The steps below it
// take the spot where someone's feet are.
pub fn middle_above(y: F64) -> F64 { y - 18.0 }

pub fn point_at_person(tab: BrowserTab, x: F64, y: F64) { point(tab, x, middle_above(y)) }

pub fn click_person(tab: BrowserTab, x: F64, y: F64) { click_at(tab, x, middle_above(y)) }

pub fn tap_person(tab: BrowserTab, x: F64, y: F64) { tap_at(tab, x, middle_above(y)) }

pub fn pick_up(tab: BrowserTab, x: F64, y: F64) {
  click_person(tab, x, y)
  tab.click("Move")
}

pub fn begin_renaming(tab: BrowserTab, x: F64, y: F64) {
  click_person(tab, x, y)
  tab.click("Rename")
}

// Types in the open field, and presses Enter.
pub fn enter_name(tab: BrowserTab, name: Str) {
  tab.type("Given name", name)
  tab.press("enter")
}

// This leaves the pointer down.
pub fn dip(tab: BrowserTab) {
  point(tab, 700, 690)
  tab.pointer_down()
  wait(1s)
}

pub fn swing(tab: BrowserTab) {
  for x in [400.0, 1000.0, 400.0, 1000.0] {
    point(tab, x, 330)
    wait(300ms)
  }
}

pub fn make_people(tab: BrowserTab) {
  dip(tab)
  swing(tab)
  tab.pointer_up()
  wait(3s)
}

// Has Nuwa flick, and waits until her mud has stood up.
pub fn flick(tab: BrowserTab) {
  tab.press("f")
  wait(5s)
}

pub fn wash_away(tab: BrowserTab) {
  tab.click("New scroll")
  tab.click("Wash it away")
}

// The mud on the rope, on the page and dipped.
pub fn mud_shown(tab: BrowserTab) -> List<Int> {
  tab.texts(css("#mud b")).filter_map(text => text.replace(",", "").to_int())
}

pub fn census(tab: BrowserTab) -> Text { tab.texts(css("#census"))[0] }

pub fn people_shown(tab: BrowserTab) -> Int {
  census(tab).cut(' ').0.replace(",", "").to_int()
    else panic("the census should begin with a number")
}

// Counts the points along a level line where something that moves has been painted.
pub fn paint_along(tab: BrowserTab, y: F64) -> Int {
  pixels_down = y * scale_of(tab)
  List.filled_by(100, i => tab.color_at(stage, F64(i) * 12.0, pixels_down)).count(it => it.a == 255)
}

pub fn line(tab: BrowserTab) -> Text { tab.texts(css("#advice"))[0] }

pub fn card(tab: BrowserTab) -> List<Text> { tab.texts(css("aside h2")) }

// The name and the color of whoever stands at a spot.
pub fn met_at(tab: BrowserTab, x: F64, y: F64) -> Text {
  tab.press("escape")
  point_at_person(tab, x, y)
  wait(1s)
  name = card(tab).first() else return "nobody"
  lap = [-8.0, -4.0, 0.0, 4.0, 8.0].map(dx => {
    it = color(tab, "#life", x + dx, y - 5.0)
    "#{it.r.hex(2)}{it.g.hex(2)}{it.b.hex(2)}"
  })

  (_, dye) = [(red, "red"), (blue, "blue"), (hemp, "hemp")].first_where(it => lap.has(it.0))
    else ("", "another color")
  "{name} in {dye}"
}
