import test_tabs { BrowserTab }
import ./helpers { drop_at, save_of, scroll_of }
import ./playing {
  blue, hemp, is_on_lap, open_after_long_move, open_hamlet, open_lane, open_page, points_on, red,
}
import ./png_reader { Picture }

with test_tabs

fn saved_picture(tab: BrowserTab) -> Picture {
  earlier = tab.downloads().size
  tab.click("Save picture")
  expect test_tabs.becomes_true(10s, () => tab.downloads().size == earlier + 1)
  Picture.read(tab.downloads()[earlier].body)
}

// Positions are in the paper's units, from the picture's left edge.
fn pixel(picture: Picture, x: Int, y: Int) -> Text { picture.color_at(x * 3 / 2, y * 3 / 2) }

fn is_pictured_in(picture: Picture, x: Int, y: Int, dye: Str) -> Bool {
  is_on_lap(dye, (dx, dy) => pixel(picture, x + dx, y + dy))
}

test "the saved picture spans everyone, and not just those in view" {
  tab = open_hamlet()
  tab.click("Save picture")
  expect test_tabs.becomes_true(10s, () => tab.downloads().size == 1)
  png = tab.downloads()[0]

  // They stand from 308 to 4060, with a margin of 220 on each side, at 1.5 pixels a unit.
  expect png.name == "nuwa-scroll.png" and png.body.be32(16) == 6288 and png.body.be32(20) == 1200
}

test "the saved picture has everyone in their colors, with their cottage and the loose mud" {
  set_time_limit(180s)
  (picture, left) = (saved_picture(open_hamlet()), 88)
  for x in [308, 370, 430] { expect is_pictured_in(picture, x - left, 500, red) }

  for x in [4000, 4060] { expect is_pictured_in(picture, x - left, 500, blue) }

  expect is_pictured_in(picture, 800 - left, 600, hemp)
    and not is_pictured_in(picture, 900 - left, 600, hemp)
  expect pixel(picture, 1100 - left, 600) == "#5b3a1e"

  // The cottage's thatch has less blue in it than the bare plain.
  expect pixel(picture, 310 - left, 424)[5..] < "a0" < pixel(picture, 610 - left, 424)[5..]
}

test "a picture of people who are all out of view has them in its middle" {
  set_time_limit(180s)
  couple = scroll_of([drop_at(3000, 350, 150), drop_at(3060, 390, 150)])
  picture = saved_picture(open_page(saved: save_of(couple)))
  expect picture.width == 2100
  expect is_pictured_in(picture, 670, 350, red) and is_pictured_in(picture, 730, 390, red)
}

test "in the saved picture, a tree covers someone behind it, and a cottage nobody in front" {
  set_time_limit(180s)
  robes = [false, true].map(has_tree => {
    picture = saved_picture(open_lane(has_tree))
    expect pixel(picture, 600, 523) == "#d2ab5c"
    points_on(540, 455).count(((x, y)) => pixel(picture, x, y) == blue)
  })

  expect robes[0] > 10 and robes[1] < robes[0] / 2
}

test "the saved picture has someone where they've been moved to" {
  set_time_limit(180s)
  (picture, left) = (saved_picture(open_after_long_move()), 130)
  expect picture.width == (3000 + 220 - left) * 3 / 2
  expect is_pictured_in(picture, 3000 - left, 500, hemp)
    and is_pictured_in(picture, 650 - left, 500, red)
  expect not [hemp, red].any(dye => is_pictured_in(picture, 300 - left, 500, dye))
}
