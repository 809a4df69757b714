// Drops of mud, and the splashes that they merge into. Mud is counted in whole grains, so that no
// rounding can make or lose any.
import ./paper { Spot }

pub const largest_drop = 400

// A round blot, whose radius is the square root of its mud.
pub data Drop { spot: Spot, mud: Int where 1 <= it <= largest_drop }

pub fn Drop.radius(self) -> F64 { F64(@mud).sqrt() }

// This is `distance <= √a + √b`, squared twice so that it's exact.
pub fn Drop.touches(self, other: Drop) -> Bool {
  gap = @spot.squared_distance(other.spot) - @mud - other.mud
  gap <= 0 or gap * gap <= 4 * @mud * other.mud
}

// Drops that have run together. Each stays where it fell, so the splash keeps its shape.
pub data Splash { drops: List<Drop> where it.size >= 1 }

pub fn Splash.mud(self) -> Int { @drops.sum(drop => drop.mud) }

pub fn Splash.touches(self, drop: Drop) -> Bool { @drops.any(own => own.touches(drop)) }

fn are_apart(a: Splash, b: Splash) -> Bool { b.drops.all(drop => not a.touches(drop)) }

// The splashes that are lying on the paper.
pub type Spatter { pub readonly splashes: List<Splash> }
  // Two drops that touch are never in different splashes.
  claim every later in 0..@splashes.size {
    every earlier in 0..later { are_apart(@splashes[earlier], @splashes[later]) }
  }

pub fn Spatter.new() -> Spatter { Spatter { splashes: [] } }

pub fn Spatter.mud(self) -> Int { @splashes.sum(splash => splash.mud()) }

// The drop and all the splashes that it touches become one splash, and the rest are left alone.
pub fn Spatter.land(edit self, drop: Drop) {
  spec joined = old @splashes.filter(splash => splash.touches(drop))
  spec others = old @splashes.filter(splash => not splash.touches(drop))
  claim @splashes.size == others.size + 1 and @splashes[..others.size] == others
  claim @splashes[others.size].drops == joined.flat_map(splash => splash.drops) + [drop]
  claim @mud() == old @mud() + drop.mud

  touched = take_where(edit @splashes, splash => splash.touches(drop))
  merged = merge(touched, drop)
  prove every other in @splashes { are_apart(other, merged) }
  @splashes.push(merged)
}

fn merge(splashes: [Splash], drop: Drop) -> Splash {
  claim result.drops == splashes.flat_map(splash => splash.drops) + [drop]
  claim result.mud() == splashes.sum(splash => splash.mud()) + drop.mud
  claim every own in result.drops {
    own == drop or any splash in splashes { splash.drops.has(own) }
  }

  var drops = List<Drop>()
  for splash in splashes { drops.extend(splash.drops) }

  drops.push(drop)
  Splash { drops }
}

spec fn are_all_apart(splashes: [Splash]) -> Bool {
  every later in 0..splashes.size {
    every earlier in 0..later { are_apart(splashes[earlier], splashes[later]) }
  }
}

proof fn apart_both_ways(a: Splash, b: Splash) { claim are_apart(a, b) == are_apart(b, a) }

fn take_where(edit splashes: List<Splash>, is_taken: pure fn(Splash) -> Bool) -> List<Splash> {
  proved require are_all_apart(splashes)
  claim result == old splashes.filter(splash => is_taken(splash))
  claim splashes == old splashes.filter(splash => not is_taken(splash))
  claim are_all_apart(splashes) and are_all_apart(result)
  claim every left in splashes {
    every gone in result { are_apart(left, gone) }
  }

  var taken = List<Splash>()
  all = splashes.take()
  for at, splash in take all {
    invariant taken == (old splashes)[..at].filter(splash => is_taken(splash))
    invariant splashes == (old splashes)[..at].filter(splash => not is_taken(splash))
    invariant are_all_apart(splashes) and are_all_apart(taken)
    invariant every left in splashes {
      every gone in taken { are_apart(left, gone) }
    }

    invariant every i in at..(old splashes).size {
      every left in splashes { are_apart(left, (old splashes)[i]) }
    }

    invariant every i in at..(old splashes).size {
      every gone in taken { are_apart(gone, (old splashes)[i]) }
    }

    prove every gone in taken { are_apart(splash, gone) } by { apart_both_ways(gone, splash) }
    if is_taken(splash) { taken.push(splash) } else { splashes.push(splash) }
  }

  taken
}
