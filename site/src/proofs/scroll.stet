// The lemmas that scroll.stet's proofs use.
part of scroll

proof fn left_by_one_more(specks: [Splash], splashes: [Splash], at: Int) {
  require 0 <= at < splashes.size
  claim left_by(specks, splashes[..at + 1])
    == left_by(specks, splashes[..at]).filter(speck => not speck.is_stray_of(splashes[at]))

  if specks.size > 0 { left_by_one_more(specks[..specks.size - 1], splashes, at) }
}

proof fn drops_add_up(splashes: [Splash], throws: [Throw]) {
  claim splashes.flat_map(it => it.drops).sum(drop => drop.mud) == splashes.sum(it => it.grains())
  claim throws.flat_map(it => it.drops).sum(drop => drop.mud) == throws.sum(it => it.grains())
}
