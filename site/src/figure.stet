// What a person looks like. Nothing here is random: a splash's size decides the build, its stretch
// the pose, and its stray specks the belongings.
import ./scroll { Person }
import ./splash { Drop, Splash }
import ./vector { Vector }

pub table Build | noun: Str {
  child         | "A child"
  slender       | "A slender villager"
  sturdy        | "A sturdy villager"
  stout         | "A stout elder"
  giant         | "A giant"
}

pub type Pose = sitting | standing | bowing | striding | dancing

pub table Belonging | phrase: Str {
  nothing           | "empty-handed"
  fan               | "with a fan"
  staff             | "with a staff"
  lantern           | "with a lantern"
  basket            | "with a basket"
  parasol           | "with a parasol"
  hoe               | "with a hoe"
  kite              | "with a kite"
  goose             | "with a goose"
}

// `stretch` is how many times as long as it's wide the splash was. `lean` goes from -1 for one that
// slanted up to the left, to 1 for one that slanted up to the right.
pub data Figure {
  build: Build,
  pose: Pose,
  belonging: Belonging,
  height: F64,
  stretch: F64,
  lean: F64,
}

// A giant takes more mud than one knot holds, so it only comes of splashes that merge.
table build_for(mud: Int) -> Build {
  ..=45     => :child
  46..=90   => :slender
  91..=160  => :sturdy
  161..=230 => :stout
  else      => :giant
}

table pose_for(stretch_in_tenths: Int) -> Pose {
  ..=13   => :sitting
  14..=16 => :standing
  17..=19 => :bowing
  20..=24 => :striding
  else    => :dancing
}

// Specks that fell above a splash become something to hold up in the air.
table belonging_for(specks: Int, fell_above: Bool) -> Belonging {
  0 | _     => :nothing
  1 | true  => :fan
  1 | false => :staff
  2 | true  => :lantern
  2 | false => :basket
  3 | true  => :parasol
  3 | false => :hoe
  _ | true  => :kite
  _ | false => :goose
}

pub fn Figure.of_person(person: Person) -> Figure {
  claim (result.belonging == :nothing) == person.specks.is_empty()

  mud = person.splash.mud()
  (stretch, lean) = measure(person.splash)
  tenths = (stretch * 10.0).round().to_int_clamped(10, 10_000)
  strays = person.specks.flat_map(speck => speck.drops)
  fell_above = not strays.is_empty() and middle(strays).y < middle(person.splash.drops).y

  Figure {
    build: build_for(mud),
    pose: pose_for(tenths),
    belonging: belonging_for(person.specks.size, fell_above),
    height: min(14.0 * F64(mud).pow(0.3), 120.0),
    stretch: F64(tenths) / 10.0,
    lean,
  }
}

// The point at which some drops would balance.
pub fn middle(drops: [Drop]) -> Vector {
  var total = Vector {}
  for drop in drops { total += Vector.at(drop.spot) * F64(drop.mud) }

  total / F64(drops.sum(drop => drop.mud))
}

// Finds the stretch and the lean of the ellipse whose mud is spread as the splash's is.
fn measure(splash: Splash) -> (F64, F64) {
  center = middle(splash.drops)
  var across = 0.0, down = 0.0, slant = 0.0
  for drop in splash.drops {
    (offset, mud) = (Vector.at(drop.spot) - center, F64(drop.mud))

    // A disc's own spread is a quarter of its radius squared.
    across += mud * (offset.x * offset.x + mud / 4.0)
    down += mud * (offset.y * offset.y + mud / 4.0)
    slant -= mud * offset.x * offset.y
  }

  mean = (across + down) / 2.0
  difference = ((across - down) / 2.0).hypot(slant)
  (((mean + difference) / (mean - difference)).sqrt(), slant / mean)
}

pub proof fn more_mud_never_makes_a_smaller_build(less: Int, more: Int) {
  require less <= more
  claim Int(build_for(less)) <= Int(build_for(more))
}
