// The lemmas that splash.stet's proofs use.
part of splash

proof fn apart_both_ways(a: Splash, b: Splash) { claim are_apart(a, b) == are_apart(b, a) }

// Sorting splashes into two piles neither loses nor repeats any drop.
proof fn piles_share_drops(splashes: [Splash], landing: Drop, drop: Drop) {
  claim splashes.flat_map(it => it.drops).count_of(drop)
    == splashes.filter(it => it.touches(landing)).flat_map(it => it.drops).count_of(drop)
      + splashes.filter(it => not it.touches(landing)).flat_map(it => it.drops).count_of(drop)

  if splashes.size > 0 {
    piles_share_drops(splashes[..splashes.size - 1], landing, drop)
  }
}

// Whatever is lifted along with the drop takes each splash that the drop touches.
proof fn joined_by_a_drop(splashes: [Splash], drop: Drop, merged: Splash) {
  require every splash in splashes { splash.is_one_piece() and splash.touches(drop) }
  require merged.drops.has(drop)
  require every splash in splashes {
    every own in splash.drops { merged.drops.has(own) }
  }

  require every own in merged.drops {
    own == drop or any splash in splashes { splash.drops.has(own) }
  }

  claim merged.is_one_piece()

  prove every lifted: List<Drop> {
    if merged.is_loose(lifted) {
      every own in merged.drops { lifted.has(own) == lifted.has(drop) }
    }
  } by {
    prove every splash in splashes {
      every own in splash.drops { lifted.has(own) == lifted.has(drop) }
    } by {
      prove splash.is_loose(lifted)
      prove any met in splash.drops { lifted.has(met) == lifted.has(drop) }
    }
  }
}
