// The lemmas that splash.stet's proofs use.
part of splash

proof fn apart_both_ways(a: Splash, b: Splash) { claim are_apart(a, b) == are_apart(b, a) }

// Sorting splashes into two piles neither loses nor repeats any drop.
proof fn piles_share_drops(splashes: [Splash], landing: Drop, drop: Drop) {
  claim splashes.flat_map(it => it.drops).count_of(drop)
    == splashes.filter(it => it.touches(landing)).flat_map(it => it.drops).count_of(drop)
      + splashes.filter(it => not it.touches(landing)).flat_map(it => it.drops).count_of(drop)

  if splashes.size > 0 { piles_share_drops(splashes[..splashes.size - 1], landing, drop) }
}
