import json
import random
import test_tabs { BrowserTab, TestColor, css, wait }
import ./clan
import ./helpers { drop_at, save_of, scroll_of }
import ./playing {
  blue, card, color, hemp, hex, last_save, mud_shown, open_after_long_move, open_hamlet, open_lane,
  open_page, open_with_people, paint_at, people_shown, point, point_at_person, points_on, red,
  scale_of, stage, wash_away, wears,
}
import ./scroll { Saved, Scroll }
import ./splash { Splash }
import ./vector
import ./village { Village }
import ./world

with test_tabs

test "a family wears its color, someone alone wears hemp, and a speck stays mud" {
  tab = open_hamlet()
  expect wears(tab, 308, 500, red) and wears(tab, 370, 500, red)
  expect wears(tab, 800, 600, hemp)
  expect paint_at(tab, 1100, 600) == "#5b3a1e" and paint_at(tab, 1100, 585) == "none"
}

test "a tenth family wears the color that's farthest off, and not its neighbors'" {
  couples = List.filled_by(18, i => (300 + 400 * (i / 2), 400 + 50 * (i % 2)))
  tab = open_with_people(couples + [(300, 570), (300, 520)])
  expect wears(tab, 300, 450, red)
  expect wears(tab, 300, 520, "#7f913f") and wears(tab, 300, 570, "#7f913f")

  village = saved_village(tab)
  expect village.families.map(it => "{village.clan_of(it).surname()} {village.clan_of(it).dye()}")
    == [
      "Feng #c4452f", "Jiang #37729e", "Yao #dba336", "Ji #3f8f72", "Li #8c4f80",
      "Wang #dd7f3e", "Zhang #6fa9b0", "Liu #d98088", "Chen #7f913f", "Yang #7f913f",
    ]
}

fn saved_village(tab: BrowserTab) -> Village {
  var village = Village()
  village.catch_up(last_save(tab).people)
  village
}

// The page keeps a picture of each person, which has to be painted again when their color changes.
test "people who were alone change their clothes when a flick gives them a family" {
  set_time_limit(120s)
  loners = scroll_of(List.filled_by(10, i => drop_at(250 + 100 * i, 600, 150)))
  tab = open_page(saved: save_of(loners))
  expect wears(tab, 650, 600, hemp)
  tab.click("Flick for me")
  wait(9s)
  joiners = saved_village(tab).villagers[..10].filter(it => it.clan is not none)
  expect not joiners.is_empty()
  for it in joiners { expect wears(tab, it.feet().x, 600, clan.dye_of(it.clan)) }
}

test "a new scroll wipes away the people, their stains and their cottage" {
  tab = open_hamlet()
  expect color(tab, "#ground", 800, 600).b < 160 and color(tab, "#ground", 310, 424).b < 160
  wash_away(tab)
  wait(300ms)
  expect color(tab, "#ground", 800, 600).b > 160 and color(tab, "#ground", 310, 424).b > 160
  expect paint_at(tab, 800, 595) == "none" and paint_at(tab, 1100, 600) == "none"
}

test "someone whose family is to their right holds their fan on that side" {
  tab = open_hamlet()
  expect paint_at(tab, 341, 450) != "none" and paint_at(tab, 275, 450) == "none"
}

// The loose speck is at 1100, so it shows how far the scroll has rolled.
test "the wheel and two fingers roll the scroll, without spilling any mud" {
  tab = open_hamlet()
  scale = scale_of(tab)
  tab.scroll_by(stage, 0, 500.0 * scale)
  wait(300ms)
  expect paint_at(tab, 600, 600) == "#5b3a1e"

  for finger in [1, 2] {
    tab.finger_down(stage, 600, F64(finger) * 60.0, finger: finger)
  }

  for finger in [1, 2] {
    tab.finger_move(stage, 600.0 - 200.0 * scale, F64(finger) * 60.0, finger: finger)
  }

  wait(300ms)
  expect paint_at(tab, 400, 600) == "#5b3a1e" and mud_shown(tab) == [184, 730, 914]
}

test "the overview marks the couple down the scroll, and its slider rolls to them" {
  tab = open_hamlet()
  strip = tab.bounding_box(css("#overview"))
  mark = tab.color_at(css("#overview"), strip.width * 4000.0 / 4800.0, strip.height * 500.0 / 800.0)
  expect hex(mark) == blue
  tab.type("Roll the scroll", "100")
  wait(300ms)
  right_edge = tab.bounding_box(stage).width / scale_of(tab)
  expect wears(tab, right_edge - 800.0, 500, blue)
}

test "someone whose family is to their left holds their fan on that side" {
  drops = [
    drop_at(240, 500, 30), drop_at(300, 500, 100), drop_at(315, 500, 100), drop_at(300, 475, 4),
  ]
  tab = open_page(saved: save_of(scroll_of(drops)))
  expect paint_at(tab, 275, 450) != "none" and paint_at(tab, 341, 450) == "none"
}

// The rope hangs at 68% of the stage's width, and the breeze moves it a little to either side.
fn is_rope_muddy_at(tab: BrowserTab, y: F64) -> Bool {
  x = 0.68 * tab.bounding_box(stage).width / scale_of(tab)
  List.filled_by(13, i => x - 9.0 + 1.5 * F64(i)).any(it => paint_at(tab, it, y) == "#5b3a1e")
}

test "the rope is only painted muddy where it has mud" {
  tab = open_hamlet()
  expect is_rope_muddy_at(tab, 297) and not is_rope_muddy_at(tab, 240)
}

// The size of each canvas, and the ground's colors along a line through the mountains.
fn sample_of(tab: BrowserTab) -> (List<Text?>, List<TestColor>) {
  sizes =
    ["#ground", "#life"].flat_map(id => ["width", "height"].map(it => tab.attribute(css(id), it)))
  (sizes, List.filled_by(12, i => color(tab, "#ground", 40.0 + 30.0 * F64(i), 150)))
}

test "after any change to the window, the picture is the same as if the page had just opened" {
  set_time_limit(120s)
  tab = open_hamlet()
  tab.resize(each(1280, 700), each(800, 500), pixel_ratio: each(0.75, 3.0))
  wait(300ms)
  changed = sample_of(tab)
  tab.reload()
  wait(300ms)
  expect changed == sample_of(tab)
}

fn roll_by(tab: BrowserTab, distance: F64) {
  tab.scroll_by(stage, 0, distance * scale_of(tab))
  wait(100ms)
}

// Rolls on from `left` until just one end of a splash is in view, and then just the other.
fn colors_at_ends(tab: BrowserTab, canvas: Str, splash: Splash, left: F64) -> List<TestColor> {
  spots = splash.drops.filter(it => it.mud >= 20).map(it => it.spot).sorted_by(it => it.x)
  (first, last) = (spots[0], spots[spots.size - 1])
  expect last.x - first.x > 450
  right = tab.bounding_box(stage).width / scale_of(tab) - 10.0
  var rolled = left, colors = List<TestColor>()
  for (spot, x) in [(first, right), (last, 10.0)] {
    roll_by(tab, F64(spot.x) - x - rolled)
    rolled = F64(spot.x) - x
    colors.push(color(tab, canvas, x, F64(spot.y)))
  }

  colors
}

test "a long stain shows for as long as either end of it is in view" {
  scroll = scroll_of(List.filled_by(41, i => drop_at(1600 + 20 * i, 600, 200)))
  tab = open_page(saved: save_of(scroll))
  expect colors_at_ends(tab, "#ground", scroll.people[0].splash, 0.0).all(it => it.b < 160)
}

test "a long, wet splash shows for as long as either end of it is in view" {
  set_time_limit(300s)
  tab = open_page()
  roll_by(tab, 1500.0)

  // She trails the rope through the river as she swings, so it never runs dry.
  for swing in 0..160 {
    point(tab, if swing % 2 == 0 { 500.0 } else { 900.0 }, 686.0 - F64(swing % 3) * 60.0)
    if swing == 0 { tab.pointer_down() }
    wait(200ms)
  }

  tab.pointer_up()
  tab.hide()
  tab.show()
  wet = Scroll.restore(last_save(tab)) else panic("the save should open")
  puddle = wet.spatter.splashes.max_by(it => it.mud()) else panic("there should be mud")
  expect colors_at_ends(tab, "#life", puddle, 1500.0).map(it => it.r) == [0x5b, 0x5b]
  expect people_shown(tab) == 0
}

// How much shows of the robe of the Jiang who's behind the tree, and of the hat of the Feng who's
// in front of the cottage.
fn robe_and_hat(tab: BrowserTab) -> (Int, Int) {
  wait(200ms)
  (
    points_on(540, 455).count(((x, y)) => paint_at(tab, F64(x), F64(y)) == blue),
    [599.0, 600.0, 601.0].count(x => paint_at(tab, x, 523) == "#d2ab5c"),
  )
}

// Nobody fidgets in this one.
fn still_lane(has_tree: Bool) -> BrowserTab {
  tab = open_lane(has_tree)
  tab.set_reduced_motion(true)
  tab.resize(1280, 800, pixel_ratio: 2.0)
  tab.reload()
  tab
}

test "a tree covers someone who's behind it, except while their card shows" {
  set_time_limit(180s)
  (robe, hat) = robe_and_hat(still_lane(false))
  expect robe > 10 and hat > 0
  tab = still_lane(true)
  covered = robe_and_hat(tab)
  expect covered.0 < robe / 2 and covered.1 == hat
  point_at_person(tab, 540, 455)
  expect card(tab) == ["Jiang Fei"] and robe_and_hat(tab) == (robe, hat)
  point(tab, 900, 600)
  expect robe_and_hat(tab) == covered
}

// So many people that some have no room to step clear of the cottages.
fn open_throng(seed: Int) -> BrowserTab {
  var rng = random.new(seed)
  people = List.filled_by(400, _ => {
    helpers.scroll_at([(200 + rng.below(700), 300 + rng.below(380))]).people[0]
  })

  open_page(saved: json.encode(Saved { ..Scroll().saved(), people }))
}

test "in any throng, a cottage hides those behind it, and no home hides anyone in front" {
  set_time_limit(180s)
  tab = open_throng(each(0..4))
  village = saved_village(tab)
  var hidden = 0, seen = 0
  for villager in village.villagers {
    (spot, feet) = (villager.spot, villager.feet())
    dye = clan.dye_of(villager.clan)

    // A nearer person could hide their lap too, or be taken for them.
    others = village.villagers.filter(it => {
      it != villager and 0 <= it.spot.y - spot.y < 42 and (it.spot.x - spot.x).abs() < 28
    })

    // A cottage's foot is 24 below its middle.
    nearer = village.homes.map(it => it.spot).filter(it => it.y + 24 > spot.y)
    if nearer.first_where(it => (it.x - spot.x).abs() < 20 and it.y - spot.y < 24)
        is some(cottage) {
      if others.any(it => it.spot.y >= cottage.y + 24 and clan.dye_of(it.clan) == dye) { continue }
      expect not wears(tab, feet.x, feet.y, dye)
      hidden += 1
    } else if others.is_empty()
        and nearer.all(it => (it.x - spot.x).abs() > 110 or it.y - spot.y > 90) {
      expect wears(tab, feet.x, feet.y, dye)
      seen += 1
    }
  }

  expect hidden > 0 and seen > 0
}

test "loose mud and the red thread show over a cottage" {
  trio = [drop_at(600, 560, 100), drop_at(670, 530, 100), drop_at(670, 460, 100)]
  scroll = scroll_of(trio[..] + [drop_at(610, 430, 100), drop_at(580, 485, 16)])
  tab = open_page(saved: save_of(scroll))
  expect saved_village(tab).homes.map(it => (it.spot.x, it.spot.y)) == [(600, 500)]
  point_at_person(tab, 600, 560)
  wait(200ms)
  expect paint_at(tab, 580, 485) == "#5b3a1e"
  expect [604.0, 605.0, 606.0].map(x => color(tab, "#life", x, 490)).any(it => it.r > 2 * it.g)
}

test "someone who has been moved far from their splash shows where they stand, and their stain stays" {
  tab = open_after_long_move()
  expect paint_at(tab, 300, 495) == "none" and color(tab, "#ground", 300, 500).b < 160
  expect wears(tab, 650, 500, red)
  roll_by(tab, 2500.0)
  expect wears(tab, 500, 500, hemp) and color(tab, "#ground", 500, 500).b > 160
  point_at_person(tab, 500, 500)
  expect card(tab) == ["An"]
}

test "the ground takes a family's color where they stand, far from their splashes" {
  var moved = world.World(1)
  moved.open(helpers.scroll_at([(3000, 500), (3050, 500)]))
  for mover in 0..2 {
    moved.move(mover, vector.xy(500.0 + 50.0 * F64(mover), 500.0))
  }

  bare = color(open_page(), "#ground", 525, 500)
  tab = open_page(saved: save_of(moved.scroll))
  expect color(tab, "#ground", 525, 500).g < bare.g - 10
}
