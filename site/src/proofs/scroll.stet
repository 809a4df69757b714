// The lemmas that scroll.stet's proofs use.
part of scroll

proof fn left_by_one_more(specks: [Splash], splashes: [Splash], at: Int) {
  require 0 <= at < splashes.size
  claim left_by(specks, splashes[..at + 1])
    == left_by(specks, splashes[..at]).filter(speck => not speck.is_stray_of(splashes[at]))

  if specks.size > 0 { left_by_one_more(specks[..specks.size - 1], splashes, at) }
}
