import ./helpers { drop_at, scroll_of, spatter_with }
import ./vector
import ./world

fn sizes(scroll: Scroll) -> List<Int> { scroll.people.map(person => person.splash.mud()) }

test "a splash makes a person only if it's above the minimum" {
  scroll = scroll_of([drop_at(100, 300, 20), drop_at(300, 300, 21)])
  expect sizes(scroll) == [21]
  expect scroll.spatter.mud() == 20 and scroll.on_page() == 41
}

test "two large drops that touch make one person" {
  expect sizes(scroll_of([drop_at(100, 300, 100), drop_at(118, 300, 64)])) == [164]
  expect sizes(scroll_of([drop_at(100, 300, 100), drop_at(119, 300, 64)])) == [100, 64]
}

test "a speck from an earlier flick merges with new mud" {
  var scroll = scroll_of([drop_at(100, 300, 12)])
  spatter_with(edit scroll, [drop_at(104, 300, 12)])
  scroll.stand_up()
  scroll.stand_up()
  expect sizes(scroll) == [24]
}

test "a speck between two people goes to just one, and a far one to nobody" {
  scroll = scroll_of([
    drop_at(100, 300, 50), drop_at(150, 300, 50), drop_at(125, 300, 2), drop_at(187, 300, 3),
  ])
  expect scroll.people.map(person => person.specks.size) == [1, 0]
  expect scroll.spatter.mud() == 3
}

fn picks_up_speck_at(x: Int, y: Int) -> Bool {
  scroll = scroll_of([drop_at(300, 400, 50), drop_at(300, 410, 50), drop_at(x, y, 2)])
  scroll.people[0].specks == [Splash { drops: [drop_at(x, y, 2)] }]
}

// A speck is picked up within 36 units of any of the splash's drops, whichever way it lies.
test picks_up_speck_at {
  300, 364 => true
  300, 363 => false
  300, 446 => true
  300, 447 => false
  264, 400 => true
  263, 400 => false
  325, 435 => true
  326, 436 => false
}

test "nobody stands up while a drop is still falling" {
  var scroll = Scroll()
  spatter_with(edit scroll, [drop_at(100, 300, 50)])
  expect scroll.fling(0, Throw { from: Spot { x: 0, y: 0 }, drops: [drop_at(105, 300, 50)] })
  scroll.stand_up()
  expect scroll.people.is_empty()
  expect (scroll.on_rope(), scroll.on_page(), scroll.dipped) == (100, 100, 200)
}

test "throws land in turn, each after its flight and just where it was aimed" {
  var scroll = Scroll()
  scroll.dip(0)
  (first, second) = ([drop_at(100, 300, 50), drop_at(130, 340, 2)], [drop_at(700, 500, 30)])
  expect scroll.fling(0, Throw { from: Spot { x: 9, y: 9 }, drops: first })
  expect scroll.fling(0, Throw { from: Spot { x: 9, y: 9 }, drops: second })
  for _ in 1..30 { expect scroll.fall() == 0 }

  expect scroll.fall() == 52
  expect scroll.fall() == 30
  expect scroll.spatter.splashes.flat_map(splash => splash.drops) == first[..] + second
}

test "a dry knot throws nothing, and a full one soaks up no more" {
  var scroll = Scroll()
  scroll.dip(1)
  scroll.dip(1)
  expect not scroll.fling(0, Throw { from: Spot { x: 0, y: 0 }, drops: [drop_at(5, 5, 1)] })
  expect (scroll.on_rope(), scroll.on_page(), scroll.dipped) == (200, 0, 200)
}

test "a throw's mud comes off its own knot" {
  var scroll = Scroll()
  for knot in [2, 3, 4] { scroll.dip(knot) }

  expect scroll.fling(3, Throw { from: Spot { x: 0, y: 0 }, drops: [drop_at(5, 5, 70)] })
  expect scroll.loads == [0, 0, 200, 130, 200, 0, 0, 0, 0, 0, 0, 0]
}

test "the river runs out" {
  var scroll = scroll_of(List.filled_by(480, i => drop_at(i % 60 * 80, i / 60 * 80, 200)))
  scroll.dip(0)
  expect (scroll.on_rope(), scroll.dipped, scroll.people.size) == (0, 96_000, 480)
}

test "a saved scroll comes back as it was" {
  scroll = scroll_of([drop_at(100, 300, 50), drop_at(125, 300, 2), drop_at(400, 300, 3)])
  expect Scroll.restore(json.decode<Saved>(json.encode(scroll.saved()))) == scroll
}

test "mud that was saved in flight has landed when the scroll is opened" {
  var scroll = scroll_of([drop_at(100, 300, 12)])
  expect scroll.fling(0, Throw { from: Spot { x: 0, y: 0 }, drops: [drop_at(100, 304, 12)] })
  opened = Scroll.restore(scroll.saved()) else panic("the save should open")
  expect opened.spatter.splashes
    == [Splash { drops: [drop_at(100, 300, 12), drop_at(100, 304, 12)] }]
}

test "a saved scroll is refused if someone is too small, or it has more mud than the river" {
  tiny = Person { splash: Splash { drops: [drop_at(5, 5, 20)] }, specks: [] }
  expect Scroll.restore(Saved { ..Scroll().saved(), people: [tiny] }) is none
  expect Scroll.restore(Saved { ..Scroll().saved(), loose: List.filled(241, drop_at(5, 5, 400)) })
    is none
}

fn opens(drops: [Drop], specks: [List<Drop>]) -> Bool {
  person = Person { splash: Splash { drops }, specks: specks.map(it => Splash { drops: it }) }
  Scroll.restore(Saved { ..Scroll().saved(), people: [person] }) is not none
}

test "a saved person has to be one piece, in whatever order their drops are listed" {
  expect not opens([drop_at(100, 400, 15), drop_at(900, 400, 15)], [])
  pairs = [100, 108, 124, 132].map(y => drop_at(100, y, 16))
  expect not opens(pairs, [])
  expect opens(pairs[..] + [drop_at(100, 116, 16)], [])
}

test "a saved person's specks have to be small, whole, near them and touching nothing" {
  body = [drop_at(100, 400, 50)]
  expect opens(body, [[drop_at(100, 380, 20)], [drop_at(120, 400, 4), drop_at(124, 400, 4)]])
  expect not opens(body, [[drop_at(100, 380, 21)]])
  expect not opens(body, [[drop_at(120, 400, 4), drop_at(125, 400, 4)]])
  expect not opens(body, [[drop_at(100, 363, 4)]])
  expect not opens(body, [[drop_at(100, 391, 4)]])
  expect not opens(body, [[drop_at(120, 400, 4)], [drop_at(124, 400, 4)]])
}

test "a scroll on which nobody has been moved is saved and read as it was before there were moves" {
  text = `{"loads":[100,0,0,0,0,0,0,0,0,0,0,0],"people":[{"splash":{"drops":`
    + `[{"spot":{"x":300,"y":400},"mud":100}]},"specks":[]}],"loose":[]}`
  saved = helpers.scroll_at([(300, 400)]).saved()
  expect json.encode(saved) == text and read_save(text) == saved
}

test "a move that was saved before there were renamings is read, and saved just the same" {
  text = `{"loads":[100,0,0,0,0,0,0,0,0,0,0,0],"people":[`
    + `{"splash":{"drops":[{"spot":{"x":300,"y":400},"mud":100}]},"specks":[]},`
    + `{"splash":{"drops":[{"spot":{"x":900,"y":400},"mud":100}]},"specks":[]}],"loose":[],`
    + `"last_move":{"spots":[{"x":300,"y":400},{"x":350,"y":400}],"households":[0,0],`
    + `"given_names":["An","Bao"],"clans":[[0,{"number":0,"wears":"red"}]],"cottages":[],`
    + `"clans_formed":1}}`
  var moved = world.World(1)
  moved.open(helpers.scroll_at([(300, 400), (900, 400)]))
  moved.move(1, vector.xy(350.0, 400.0))
  expect json.encode(moved.scroll.saved()) == text and read_save(text) == moved.scroll.saved()
}

// Three Fengs with a cottage, two Jiangs, and Fei, who has been moved off alone.
fn moved_save() -> Saved {
  var moved = world.World(1)
  moved.open(helpers.scroll_at([
    (300, 400), (350, 400), (400, 400), (900, 400), (950, 400), (1500, 400),
  ]))
  moved.move(5, vector.xy(2000.0, 500.0))
  moved.scroll.saved()
}

test "a save is refused if its last move breaks a rule, or has someone who isn't on the scroll" {
  saved = moved_save()
  text = json.encode(saved)
  expect read_save(text) == saved
  expect Scroll.restore(Saved { ..saved, people: saved.people[..5] }) is none

  for (sound, broken) in [
    (`[0,0,0,3,3,5]`, `[0,0,0,3,3]`),
    (`[0,0,0,3,3,5]`, `[0,0,0,3,3,6]`),
    (`[0,0,0,3,3,5]`, `[0,0,0,3,4,5]`),
    (`[0,0,0,3,3,5]`, `[0,0,0,3,3,3]`),
    (`{"x":2000,"y":500}`, `{"x":1000,"y":400}`),
    (`"Bao"`, `"An"`),
    (`"Bao"`, `""`),
    (`"Bao"`, `"Abcdefghijklm"`),
    (`"An","Bao"`, "\"Zo\u{eb}\",\"Zoe\u{308}\""),
    (`,"Fei"`, ""),
    (`"number":1`, `"number":0`),
    (`"clans_formed":2`, `"clans_formed":1`),
    (`"cottages":[[0,`, `"cottages":[[3,`),
  ] {
    expect text.contains(sound) and read_save(text.replace(sound, broken)) is none
  }
}
