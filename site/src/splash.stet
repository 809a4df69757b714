// Drops of mud, and the splashes that they merge into. Mud is counted in whole grains, so that no
// rounding can make or lose any.
import json { Json }
import ./paper { Spot }

part proofs/splash

pub const largest_drop = 400

// A splash needs more mud than this to make a person. Any other is a speck.
pub const minimum_splash = 20

// A speck counts as a splash's stray if it's this close, from one drop's middle to another's.
const stray_range = 36

// A round blot, whose radius is the square root of its mud.
pub data Drop is Json { spot: Spot, mud: Int where 1 <= it <= largest_drop }

pub fn Drop.radius(self) -> F64 { F64(@mud).sqrt() }

// This is `distance <= √a + √b`, squared twice so that it's exact.
pub fn Drop.touches(self, other: Drop) -> Bool {
  gap = @spot.squared_distance(other.spot) - @mud - other.mud
  gap <= 0 or gap * gap <= 4 * @mud * other.mud
}

// Drops that have run together. Each stays where it fell, so the splash keeps its shape.
pub data Splash is Json { drops: List<Drop> where it.size >= 1 }

// Claims add up mud with `grains`, which can't overflow. The code's own totals are called `mud`.
pub spec fn Splash.grains(self) -> Int { @drops.sum(drop => drop.mud) }

pub fn Splash.mud(self) -> Int { @drops.sum(drop => drop.mud) }

pub fn mud_in(splashes: [Splash]) -> Int {
  claim result == splashes.sum(splash => splash.grains())

  splashes.sum(splash => splash.mud())
}

pub fn Splash.touches(self, drop: Drop) -> Bool { @drops.any(own => own.touches(drop)) }

// Whether some of a splash's drops could be lifted away, because they touch none of the rest.
pub spec fn Splash.is_loose(self, lifted: [Drop]) -> Bool {
  every a in @drops {
    every b in @drops {
      if a.touches(b) { lifted.has(a) == lifted.has(b) }
    }
  }
}

// A splash is one piece if all that can be lifted away is the whole of it, or none.
pub spec fn Splash.is_one_piece(self) -> Bool {
  every lifted: List<Drop> {
    if @is_loose(lifted) {
      every drop in @drops { lifted.has(drop) == lifted.has(@drops[0]) }
    }
  }
}

pub fn Splash.is_large(self) -> Bool { @mud() > minimum_splash }

pub fn Splash.is_stray_of(self, other: Splash) -> Bool {
  @drops.any(own => other.drops.any(drop => own.spot.is_within(stray_range, drop.spot)))
}

pub fn are_apart(a: Splash, b: Splash) -> Bool { b.drops.all(drop => not a.touches(drop)) }

pub spec fn are_all_apart(splashes: [Splash]) -> Bool {
  every later in 0..splashes.size {
    every earlier in 0..later { are_apart(splashes[earlier], splashes[later]) }
  }
}

// The splashes that are lying on the paper.
pub type Spatter { pub readonly splashes: List<Splash> }
  // Two drops that touch are never in different splashes.
  claim are_all_apart(@splashes)
  // Nor are two drops in the same splash, unless a chain of touching drops links them.
  claim every splash in @splashes { splash.is_one_piece() }

pub fn Spatter.new() -> Spatter { Spatter { splashes: [] } }

pub spec fn Spatter.grains(self) -> Int { @splashes.sum(splash => splash.grains()) }

pub spec fn Spatter.drops(self) -> [Drop] { @splashes.flat_map(splash => splash.drops) }

pub fn Spatter.mud(self) -> Int { mud_in(@splashes) }

// The drop and all the splashes that it touches become one splash, and the rest are left alone.
pub fn Spatter.land(edit self, drop: Drop) {
  spec joined = old @splashes.filter(splash => splash.touches(drop))
  spec others = old @splashes.filter(splash => not splash.touches(drop))
  claim @splashes.size == others.size + 1 and @splashes[..others.size] == others
  claim @splashes[others.size].drops == joined.flat_map(splash => splash.drops) + [drop]
  claim @grains() == old @grains() + drop.mud
  claim is_permutation(@drops(), old @drops() + [drop])

  merged = merge(@take_where(splash => splash.touches(drop)), drop)

  // What's left touches neither the drop nor any splash that it joined.
  prove every other in @splashes { are_apart(other, merged) }
  @splashes.push(merged)

  prove @drops() == others.flat_map(splash => splash.drops) + @splashes[others.size].drops
  prove every one: Drop {
    @drops().count_of(one) == (old @drops() + [drop]).count_of(one)
  } by {
    piles_share_drops(old @splashes, drop, one)
  }
}

pub fn Spatter.land_all(edit self, drops: [Drop]) {
  claim @grains() == old @grains() + drops.sum(drop => drop.mud)
  claim is_permutation(@drops(), old @drops() + drops)

  for drop in drops { @land(drop) }
}

fn merge(splashes: [Splash], drop: Drop) -> Splash {
  proved require every splash in splashes { splash.is_one_piece() and splash.touches(drop) }
  claim result.is_one_piece()
  claim result.drops == splashes.flat_map(splash => splash.drops) + [drop]
  claim result.grains() == splashes.sum(splash => splash.grains()) + drop.mud
  claim every own in result.drops {
    own == drop or any splash in splashes { splash.drops.has(own) }
  }

  var drops = List<Drop>()
  for splash in splashes { drops.extend(splash.drops) }

  drops.push(drop)
  merged = Splash { drops }
  proof joined_by_a_drop(splashes, drop, merged)
  merged
}

// Tests a splash that came from elsewhere, by letting its drops fall on clean paper.
pub fn Splash.holds_together(self) -> Bool {
  claim result == @is_one_piece()

  var spatter = Spatter()
  spatter.land_all(@drops)
  proof one_piece_lands_as_one(self, spatter)
  spatter.splashes.size == 1
}

// Lifts some of the splashes off the paper, and returns them.
pub fn Spatter.take_where(edit self, is_taken: pure fn(Splash) -> Bool) -> List<Splash> {
  spec all = old @splashes
  claim result == all.filter(splash => is_taken(splash))
  claim @splashes == all.filter(splash => not is_taken(splash))
  claim @grains() + result.sum(splash => splash.grains()) == old @grains()
  claim are_all_apart(result) and are_clear_of(@splashes, result)

  var kept = List<Splash>(), taken = List<Splash>()
  for at, splash in @splashes.take() {
    // Between them, the two piles have all the splashes so far.
    invariant taken == all[..at].filter(it => is_taken(it))
      and kept == all[..at].filter(it => not is_taken(it))
    invariant kept.sum(it => it.grains()) + taken.sum(it => it.grains())
      == all[..at].sum(it => it.grains())

    // Nothing in either pile touches anything else in them.
    invariant are_all_apart(kept) and are_all_apart(taken) and are_clear_of(kept, taken)

    // No splash that's still to come touches one that was kept,
    invariant every i in at..all.size {
      every one in kept { are_apart(one, all[i]) }
    }

    // or one that was taken.
    invariant every i in at..all.size {
      every one in taken { are_apart(one, all[i]) }
    }

    prove every one in taken { are_apart(splash, one) } by { apart_both_ways(one, splash) }
    if is_taken(splash) { taken.push(splash) } else { kept.push(splash) }
  }

  @splashes = kept
  taken
}

pub spec fn are_clear_of(these: [Splash], those: [Splash]) -> Bool {
  every a in these {
    every b in those { are_apart(a, b) }
  }
}
