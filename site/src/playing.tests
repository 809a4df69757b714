// Steps and questions that the page tests share. Positions are in the paper's units, from the left
// of the stage.
import json
import test_tabs { BrowserTab, TestColor, css, open_blank_tab, role, wait }
import ./helpers { drop_at, save_of, scroll_of }
import ./scroll { Saved, Scroll }
import ./vector { xy }
import ./world { World }

pub const stage: Text = css("#life")

// The tests keep their own colors, apart from the page's.
pub const red = "#c4452f"
pub const blue = "#37729e"
pub const hemp = "#b3a68f"

// The width and the height of a phone's screen, in pixels.
pub const phone = (390, 800)

// Without a `touch_screen`, the window is 1280 by 800.
pub fn open_page(saved: Text? = none, touch_screen: (Int, Int)? = none) -> BrowserTab {
  tab = open_blank_tab()
  if saved is some(text) { tab.store(:local, "scroll", text) }
  if touch_screen is some((width, height)) {
    tab.add_touch_screen()
    tab.resize(width, height)
  }

  tab.set_frame_rate(10)
  tab.visit("/")
  wait(300ms)
  tab
}

pub fn open_with_people(places: [(Int, Int)], touch_screen: (Int, Int)? = none) -> BrowserTab {
  open_page(saved: save_of(helpers.scroll_at(places)), touch_screen: touch_screen)
}

pub fn open_couples(touch_screen: (Int, Int)? = none) -> BrowserTab {
  open_with_people(helpers.couples, touch_screen: touch_screen)
}

// Seven Fengs in a row with Hua beside them, after the eldest has been moved far down the scroll.
pub fn open_after_long_move() -> BrowserTab {
  var world = World(1)
  world.open(helpers.scroll_at(List.filled_by(8, i => (300 + 50 * i, 500))))
  world.move(0, xy(3000.0, 500.0))
  open_page(saved: save_of(world.scroll))
}

// A family of three, someone who's alone, a couple far down the scroll, and two specks. One speck
// lies above the first person, and the other is near nobody.
pub fn open_hamlet() -> BrowserTab {
  trio = [
    drop_at(300, 500, 100), drop_at(315, 500, 100), drop_at(370, 500, 120), drop_at(430, 500, 30),
  ]
  others = [drop_at(800, 600, 60), drop_at(4000, 500, 150), drop_at(4060, 500, 150)]
  specks = [drop_at(300, 475, 4), drop_at(1100, 600, 16)]
  open_page(saved: save_of(scroll_of(trio[..] + others + specks)))
}

// Three Jiangs, in blue, who live behind the Fengs' cottage. With a fourth Feng, that has a tree,
// whose blossom is in front of the Jiang at (540, 455).
pub fn open_lane(has_tree: Bool) -> BrowserTab {
  fourth = if has_tree { (600, 610) } else { (200, 610) }
  open_with_people([(600, 560), (650, 570), (550, 570), fourth, (660, 455), (540, 455), (600, 440)])
}

// Points all over someone of 100 grains who sits at a spot.
pub fn points_on(x: Int, y: Int) -> List<(Int, Int)> {
  List.filled_by(70, i => (x - 9 + 3 * (i % 7), y - 2 - 4 * (i / 7)))
}

pub fn scale_of(tab: BrowserTab) -> F64 { tab.bounding_box(stage).height / 800.0 }

pub fn color(tab: BrowserTab, canvas: Str, x: F64, y: F64) -> TestColor {
  tab.color_at(css(canvas), x * scale_of(tab), y * scale_of(tab))
}

pub fn point(tab: BrowserTab, x: F64, y: F64) {
  tab.point_at(stage, x * scale_of(tab), y * scale_of(tab))
}

pub fn click_at(tab: BrowserTab, x: F64, y: F64) {
  point(tab, x, y)
  tab.pointer_down()
  tab.pointer_up()
}

pub fn touch(tab: BrowserTab, x: F64, y: F64, finger: Int = 1) {
  tab.finger_down(stage, x * scale_of(tab), y * scale_of(tab), finger: finger)
}

pub fn slide(tab: BrowserTab, x: F64, y: F64, finger: Int = 1) {
  tab.finger_move(stage, x * scale_of(tab), y * scale_of(tab), finger: finger)
}

pub fn tap_at(tab: BrowserTab, x: F64, y: F64) {
  touch(tab, x, y)
  tab.finger_up()
}

// Someone of 100 grains who sits with their feet at `y` has their middle here. The steps below it
// take the spot where someone's feet are.
pub fn middle_above(y: F64) -> F64 { y - 18.0 }

pub fn point_at_person(tab: BrowserTab, x: F64, y: F64) { point(tab, x, middle_above(y)) }

pub fn click_person(tab: BrowserTab, x: F64, y: F64) { click_at(tab, x, middle_above(y)) }

pub fn tap_person(tab: BrowserTab, x: F64, y: F64) { tap_at(tab, x, middle_above(y)) }

pub fn pick_up(tab: BrowserTab, x: F64, y: F64) {
  click_person(tab, x, y)
  tab.click("Move")
}

pub fn begin_renaming(tab: BrowserTab, x: F64, y: F64) {
  click_person(tab, x, y)
  tab.click("Rename")
}

// Types in the open field, and presses Enter.
pub fn enter_name(tab: BrowserTab, name: Str) {
  tab.type("Given name", name)
  tab.press("enter")
}

// This leaves the pointer down.
pub fn dip(tab: BrowserTab) {
  point(tab, 700, 690)
  tab.pointer_down()
  wait(1s)
}

pub fn swing(tab: BrowserTab) {
  for x in [400.0, 1000.0, 400.0, 1000.0] {
    point(tab, x, 330)
    wait(300ms)
  }
}

pub fn make_people(tab: BrowserTab) {
  dip(tab)
  swing(tab)
  tab.pointer_up()
  wait(3s)
}

// Has Nuwa flick, and waits until her mud has stood up.
pub fn flick_and_wait(tab: BrowserTab) {
  tab.press("f")
  wait(5s)
}

pub fn wash_away(tab: BrowserTab) {
  tab.click("New scroll")
  tab.click("Wash it away")
}

// The mud on the rope, on the page and dipped.
pub fn mud_shown(tab: BrowserTab) -> List<Int> {
  tab.texts(css("#mud b")).filter_map(text => text.replace(",", "").to_int())
}

pub fn census(tab: BrowserTab) -> Text { tab.texts(css("#census"))[0] }

pub fn people_shown(tab: BrowserTab) -> Int {
  census(tab).cut(' ').0.replace(",", "").to_int()
    else panic("the census should begin with a number")
}

// Counts the points along a level line where something that moves has been painted.
pub fn paint_along(tab: BrowserTab, y: F64) -> Int {
  pixels_down = y * scale_of(tab)
  List.filled_by(100, i => tab.color_at(stage, F64(i) * 12.0, pixels_down)).count(it => it.a == 255)
}

pub fn line(tab: BrowserTab) -> Text { tab.texts(css("#advice"))[0] }

pub fn card(tab: BrowserTab) -> List<Text> { tab.texts(css("aside h2")) }

pub fn hex(it: TestColor) -> Text {
  if it.a == 0 { "none" } else { "#{it.r.hex(2)}{it.g.hex(2)}{it.b.hex(2)}" }
}

// The color at a point of the layer that has the people and the mud.
pub fn paint_at(tab: BrowserTab, x: F64, y: F64) -> Text { hex(color(tab, "#life", x, y)) }

// Looks for a color along someone's lap or hem, given the colors at offsets from their feet. A
// small figure has only a few pixels there that are clear of the inked folds.
pub fn is_on_lap(dye: Str, color_from_feet: fn(Int, Int) -> Text) -> Bool {
  [-8, -4, 0, 4, 8].any(dx => color_from_feet(dx, -5) == dye)
}

pub fn wears(tab: BrowserTab, x: F64, y: F64, dye: Str) -> Bool {
  is_on_lap(dye, (dx, dy) => paint_at(tab, x + F64(dx), y + F64(dy)))
}

// The name and the color of whoever stands at a spot.
pub fn met_at(tab: BrowserTab, x: F64, y: F64) -> Text {
  tab.press("escape")
  point_at_person(tab, x, y)
  wait(1s)
  name = card(tab).first() else return "nobody"
  worn = [(red, "red"), (blue, "blue"), (hemp, "hemp")].first_where(it => wears(tab, x, y, it.0))
  "{name} in {worn?.1 else "another color"}"
}

// Opens the list of families, and presses these rows. That unfolds a family, or picks a person.
pub fn press_in_list(tab: BrowserTab, rows: [Str]) {
  tab.click(css("#census"))
  for row in rows { tab.click(css("[role=treeitem]", showing: row)) }
}

// The rows of the list of families, with these unfolded.
pub fn rows_listed(tab: BrowserTab, families: [Str]) -> List<Text> {
  press_in_list(tab, families)
  rows = tab.texts(role(:treeitem))
  tab.click("Close")
  rows
}

// The names that the list gives a family's people, if each is a round drop of 100 grains.
pub fn names_listed(tab: BrowserTab, family: Str) -> List<Text> {
  rows_listed(tab, [family])
    .filter_map(row => row.strip_suffix(" A sturdy villager, sitting").map(name => Text(name)))
}

pub fn last_save(tab: BrowserTab) -> Saved {
  json.decode<Saved>(tab.stored(:local, "scroll") else panic("the scroll should have been saved"))
}

// Has another tab add a round drop of 100 grains to the saved scroll.
pub fn save_a_newcomer(tab: BrowserTab, x: Int, y: Int) {
  var later = Scroll.restore(last_save(tab)) else panic("the save should open")
  helpers.spatter_with(edit later, [drop_at(x, y, 100)])
  tab.store(:local, "scroll", save_of(later))
}
