expect tidy("  mei   ling ") == "mei ling" and tidy("   ") == ""
expect tidy("\u{3000}小\u{a0}\t泥\u{3000}") == "小 泥"

test "tidying changes nothing but spaces" {
  name =
    each("McBo", "<b>Bo</b>", "Zoe\u{308}", "\u{fa19}", "👨\u{200d}👩\u{200d}👧", "شیر\u{200c}ین")
  expect tidy(" {name} ") == name
}

test "a name that has been tidied is tidy" (typed: Text) {
  name = tidy(typed)
  expect tidy(name) == name and not name.contains("  ") and name.trim() == name
}

test "characters are counted as a reader counts them, in any script" {
  character = each(
    "W",
    "泥",
    "𠮷",
    "e\u{301}",
    "\u{1112}\u{1161}\u{11ab}",
    "कि",
    "น้ำ",
    "🇨🇳",
    "👍🏽",
    "👨\u{200d}👩\u{200d}👧",
  )
  expect length(character.repeat(12)) == 12 and length(character.repeat(13)) == 13
}

expect length("Little Fish") == 11

test "what can't be seen isn't counted" {
  unseen =
    each("\u{200b}", "\u{200d}", "\u{3164}", "\u{7}", "\u{200b} \u{200b}", "\u{200b} \u{200d}")
  expect length(unseen) == 0 and length("{unseen}Bao{unseen}") == 3
}

// The blank braille cell can't be seen either, which is one of the README's limits.
expect length("\u{2800}") == 1

test "names are alike if a reader couldn't tell them apart" {
  expect are_alike("Zo\u{eb}", "Zoe\u{308}") and are_alike("Bao", "Bao\u{200b}")
  expect not are_alike("Bao", "bao") and not are_alike("Zoe", "Zo\u{eb}")
  expect not are_alike("Mei Ling", "MeiLing")
}

expect are_alike("Kang", "\u{212a}ang") and length("") == 0

expect free_name("Dan", ["Dan"]) == "En" and free_name("Tom", ["Tom"]) == "An"
expect given_names.size == 41 and given_names.all(name => 1 <= length(name) <= 12)
