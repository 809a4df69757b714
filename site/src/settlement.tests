import random
import ./helpers { couples }

fn settled_at(places: [(Int, Int)]) -> Settlement {
  var settled = Settlement()
  for (x, y) in places { settled.welcome(xy(F64(x), F64(y))) }

  settled
}

fn set_down(edit settled: Settlement, mover: Int, x: Int, y: Int) {
  settled.move(mover, settled.spot_for(mover, xy(F64(x), F64(y))))
}

fn names(settled: Settlement) -> List<Text> {
  List.filled_by(
    settled.size(),
    it => clan.before_given_name(settled.clan_of(it)) + settled.given_names[it],
  )
}

fn dyes(settled: Settlement) -> List<Str> {
  List.filled_by(settled.size(), it => settled.clan_of(it)?.wears.name else "hemp")
}

fn place_of(settled: Settlement, person: Int) -> (Int, Int) {
  (settled.kinship.spots[person].x, settled.kinship.spots[person].y)
}

test "a couple ends when one joins another family, and its surname isn't used again" {
  var settled = settled_at(couples)
  set_down(edit settled, 1, 1000, 400)
  expect names(settled) == ["An", "Jiang Bao", "Jiang Chun", "Jiang Dan"]
  expect dyes(settled) == ["hemp", "blue", "blue", "blue"] and settled.cottages.size == 1

  settled.welcome(xy(300.0, 460.0))
  expect names(settled) == ["Yao An", "Jiang Bao", "Jiang Chun", "Jiang Dan", "Yao En"]
  expect dyes(settled) == ["red", "blue", "blue", "blue", "red"]
}

test "someone within 80 of a relative stays in their family, even if a stranger is nearer" {
  var settled = settled_at([(300, 400), (250, 400), (430, 400), (480, 400)])
  set_down(edit settled, 1, 380, 400)
  expect names(settled) == ["Feng An", "Feng Bao", "Jiang Chun", "Jiang Dan"]
  set_down(edit settled, 1, 381, 400)
  expect names(settled) == ["An", "Jiang Bao", "Jiang Chun", "Jiang Dan"]
  expect place_of(settled, 1) == (381, 400)
}

test "a full family that loses its founder takes in a lone neighbor, and its cottage stays put" {
  var settled = settled_at(List.filled_by(8, i => (300 + 50 * i, 500)))
  cottages = copy settled.cottages
  expect names(settled)[7] == "Hua" and cottages.size == 1
  set_down(edit settled, 0, 3000, 500)
  expect names(settled).join(", ")
    == "An, Feng Bao, Feng Chun, Feng Dan, Feng En, Feng Fei, Feng Guang, Feng Hua"
  expect settled.cottages == cottages
}

test "a partner who's left behind looks for a family where they stand" {
  var settled = settled_at([(300, 400), (300, 450), (420, 400), (370, 400)])
  set_down(edit settled, 1, 900, 600)
  expect names(settled) == ["Jiang An", "Bao", "Jiang Chun", "Jiang Dan"]
  expect dyes(settled)[0] == "blue" and place_of(settled, 0) == (300, 400)
  expect settled.cottages.size == 1
}

test "people carry the name that they have now, and the older keeps it if two have the same" {
  var settled = settled_at(List.filled_by(41, i => (100 + 100 * i, 400)) + [(100, 460)])
  expect names(settled)[41] == "Feng Bao"
  set_down(edit settled, 41, 200, 460)
  expect [0, 1, 41].map(it => names(settled)[it]) == ["An", "Jiang Bao", "Jiang Chun"]
  expect dyes(settled)[1] == "red" and dyes(settled)[41] == "red"
  set_down(edit settled, 41, 2000, 600)
  expect names(settled)[41] == "Chun" and settled.clans.is_empty()
}

test "someone keeps to the plain and steps aside, and a cottage goes and comes with the third" {
  var settled = settled_at([(600, 560), (650, 570), (550, 570)])
  set_down(edit settled, 2, 1000, 780)
  expect place_of(settled, 2) == (1000, 668) and settled.cottages.is_empty()
  expect names(settled)[2] == "Chun"

  set_down(edit settled, 2, 600, 560)
  spots = settled.kinship.spots
  expect place_of(settled, 0) == (600, 560) and names(settled)[2] == "Feng Chun"
  expect spots[..2].all(it => it.squared_distance(spots[2]) >= 36 * 36)
  expect settled.cottages.size == 1
}

test "those who remain stay one family, however far apart" {
  var settled = settled_at([(300, 400), (370, 400), (440, 400)])
  set_down(edit settled, 1, 900, 600)
  expect names(settled) == ["Feng An", "Bao", "Feng Chun"]
}

test "two people who are set down at one point stand apart, even in the sky or the river" {
  (x, y) = (each(0, 1000, 4800), 20 * each(0..=40))
  var settled = settled_at([(2000, 400), (3000, 400)])
  for mover in 0..2 { set_down(edit settled, mover, x, y) }

  // From a corner of the paper, the spiral that a newcomer searches reaches no farther than this.
  is_in_corner = x != 1000 and not (230 <= y <= 668)
  room = if not is_in_corner { 36 } else if x == 0 { 29 } else { 25 }
  spots = settled.kinship.spots
  expect spots[0].squared_distance(spots[1]) >= room * room
  expect spots.all(it => 30 <= it.x <= 4770 and 230 <= it.y <= 668)
}

test "a name is refused if it's empty, too long or a relative's, however that's typed" {
  var settled = settled_at(couples)
  settled.rename(0, "Zo\u{eb}")
  for name in ["", "\u{200b}"] {
    expect settled.objection_to(1, name) == some(Objection.empty)
  }

  expect settled.objection_to(1, "Abcdefghijklm") == some(Objection.too_long)
  for name in ["Zo\u{eb}", "Zoe\u{308}", "Zo\u{eb}\u{200b}"] {
    expect settled.objection_to(1, name) == some(Objection.taken(0))
  }

  for name in ["A", "Abcdefghijkl", "Bao", "Chun", "An", "zo\u{eb}", "Zoe"] {
    expect settled.objection_to(1, name) is none
  }
}

test "a typed name goes with someone, unless the family that they join has it" {
  var settled = settled_at(couples)
  settled.rename(0, "Zoe\u{308}")
  settled.rename(1, "Little Fish")
  settled.rename(2, "Zo\u{eb}")
  set_down(edit settled, 1, 1000, 400)
  expect names(settled) == ["Zoe\u{308}", "Jiang Little Fish", "Jiang Zo\u{eb}", "Jiang Dan"]
  set_down(edit settled, 0, 850, 400)
  expect names(settled) == ["Jiang An", "Jiang Little Fish", "Jiang Zo\u{eb}", "Jiang Dan"]
}

test "a newcomer whose turn it is for a name that was typed takes the next" {
  var settled = settled_at([(300, 400)])
  settled.rename(0, "Bao")
  for x in [350.0, 900.0] { settled.welcome(xy(x, 400.0)) }

  expect names(settled) == ["Feng Bao", "Feng Chun", "Chun"]
}

// The README's rules for joining and leaving a family, for its color and for its people's given
// names, on a plain list. It shares no code with Settlement or Kinship. `family` counts the
// families that had formed before theirs.
data Resident { place: (Int, Int), name: Int, family: Int? = none }
data Model { people: List<Resident> = [], dyes: List<Int> = [] }

const name_list = """
  An Bao Chun Dan En Fei Guang Hua Jing Kang Lan Mei Ning Ping Qing Rong Shan Ting Wen Xin Yun Zhen
  Bo Cong Dai Fen Hai Jun Kai Lian Ming Nian Pei Quan Rui Shu Tong Xiu Ying Zhi Hong
  """

// These are numbered from 41.
const typed_names: List<Str> = ["Little Fish", "小泥", "an"]

fn name_numbered(number: Int) -> Text {
  if number < 41 { name_list.words().list()[number] } else { typed_names[number - 41] }
}

fn Model.gap(self, one: Int, other: Int) -> Int {
  (a, b) = (@people[one].place, @people[other].place)
  (a.0 - b.0).pow(2) + (a.1 - b.1).pow(2)
}

fn Model.others(self, person: Int) -> List<Int> {
  List.filled_by(@people.size, it => it).filter(it => it != person)
}

fn Model.relatives(self, person: Int) -> List<Int> {
  family = @people[person].family else return []
  @others(person).filter(it => @people[it].family == family)
}

fn Model.farthest_dye(self, founder: Int) -> Int {
  rooms = List.filled_by(9, dye => {
    wearers = @others(founder).filter(it => @people[it].family.map(own => @dyes[own]) == dye)
    wearers.map(it => @gap(it, founder)).min() else 1_000_000_000
  })

  rooms.find(rooms.max() else 0) else 0
}

fn Model.seek(edit self, seeker: Int) {
  if @people[seeker].family is not none { return }
  near = @others(seeker).filter(it => @gap(it, seeker) <= 80 * 80)
  hosts = near.filter(it => @relatives(it).size < 6).sorted_by(it => @gap(it, seeker))
  host = hosts.first() else return
  var members = @relatives(host) + [host, seeker]
  for it in near {
    if @people[it].family is none and it != host and members.size < 7 { members.push(it) }
  }

  family = @people[host].family else @dyes.size
  if family == @dyes.size { @dyes.push(@farthest_dye(seeker)) }
  for joiner in members.sorted() {
    if @people[joiner].family is not none { continue }
    @people[joiner].family = family
    while @relatives(joiner).any(it => @people[it].name == @people[joiner].name) {
      @people[joiner].name = if @people[joiner].name < 40 { @people[joiner].name + 1 } else { 0 }
    }
  }
}

fn Model.welcome(edit self, place: (Int, Int)) {
  @people.push(Resident { place, name: @people.size % 41 })
  @seek(@people.size - 1)
}

fn Model.move(edit self, mover: Int, place: (Int, Int)) {
  @people[mover].place = place
  relatives = @relatives(mover)
  if relatives.all(it => @gap(it, mover) > 80 * 80) {
    @people[mover].family = none
    if relatives.size == 1 { @people[relatives[0]].family = none }
  }

  for person in [mover][..] + @others(mover) { @seek(person) }
}

// Returns false if a relative has that name.
fn Model.rename(edit self, person: Int, name: Int) -> Bool {
  if @relatives(person).any(it => @people[it].name == name) { return false }
  @people[person].name = name
  true
}

fn expect_as_modeled(settled: Settlement, model: Model) {
  expect settled.size() == model.people.size
  for person, it in model.people {
    theirs = settled.clan_of(person)
    expect place_of(settled, person) == it.place
      and settled.given_names[person] == name_numbered(it.name)
    expect theirs.map(own => Int(own.number)) == it.family
    expect theirs.map(own => Int(own.wears)) == it.family.map(own => model.dyes[own])
    expect settled.cottages.has(settled.kinship.households[person])
      == (model.relatives(person).size >= 2)
  }
}

// The grid makes ties. On a narrow one families fill up, and on a wide one they often end.
test "after any mix of moves and newcomers, the families are a plain model's, and as foretold" (
  seed: u8,
) {
  set_time_limit(120s)
  columns = [8, 20, 50][seed % 3]
  var rng = random.new(seed), settled = Settlement(), model = Model {}
  for step in 0..160 {
    (x, y) = (40 + 40 * rng.below(columns), 280 + 40 * rng.below(10))
    was = copy settled
    if step == 0 or rng.chance(0.4) {
      settled.welcome(xy(F64(x), F64(y)))
      model.welcome(place_of(settled, was.size()))
    } else {
      mover = rng.below(settled.size())
      set_down(edit settled, mover, x, y)
      model.move(mover, place_of(settled, mover))
      expect was.prospect(mover, settled.kinship.spots[mover]) == match settled.clan_of(mover) {
        none => Prospect.alone
        some(theirs) if was.clan_of(mover) == theirs => :stay(theirs)
        some(theirs) if theirs.number < was.clans_formed => :join(theirs)
        else => :start(model.relatives(mover))
      }
    }

    expect_as_modeled(settled, model)
    for household, site in was.cottages {
      expect (settled.cottages.get(household) else site) == site
    }
  }
}

// There are few names to choose from, so that they often meet.
test "with renamings among the moves and newcomers, the names are a plain model's" (seed: u8) {
  set_time_limit(120s)
  var rng = random.new(seed), settled = Settlement(), model = Model {}
  for step in 0..100 {
    (x, y) = (40 + 40 * rng.below(20), 280 + 40 * rng.below(6))
    if step == 0 or rng.chance(0.2) {
      settled.welcome(xy(F64(x), F64(y)))
      model.welcome(place_of(settled, settled.size() - 1))
    } else if rng.chance(0.5) {
      mover = rng.below(settled.size())
      set_down(edit settled, mover, x, y)
      model.move(mover, place_of(settled, mover))
    } else {
      (person, number) = (rng.below(settled.size()), [0, 1, 40, 41, 42, 43][rng.below(6)])
      is_usable = settled.objection_to(person, name_numbered(number)) is none
      expect is_usable == model.rename(person, number)
      if is_usable { settled.rename(person, name_numbered(number)) }
    }

    expect_as_modeled(settled, model)
  }
}

test "someone who's moved stands where a newcomer would if they weren't there" (seed: u8) {
  var rng = random.new(seed)
  places = List.filled_by(40, _ => (rng.below(500), 230 + rng.below(480)))
  elders = settled_at(places)

  // The last to come lives far from the rest, and builds nothing.
  settled = settled_at(places + [(3000, 400)])
  for _ in 0..20 {
    wish = xy(500.0 * rng.float(), 150.0 + 600.0 * rng.float())
    var with_newcomer = copy elders
    with_newcomer.welcome(wish)
    expect settled.spot_for(40, wish) == with_newcomer.kinship.spots[40]
  }
}

test "someone's own place counts as free" {
  expect settled_at([(300, 400), (340, 400)]).spot_for(0, xy(302.0, 400.0))
    == Spot { x: 302, y: 400 }
}
