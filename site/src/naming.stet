// Given names: the ones that people are born with, and how a typed one is tidied, counted and
// compared. Surnames belong to families, in clan.stet.
import unicode

pub const longest = 12

const given_names: List<Text> = words_of("""
  An Bao Chun Dan En Fei Guang Hua Jing Kang Lan Mei Ning Ping Qing Rong Shan Ting Wen Xin Yun Zhen
  Bo Cong Dai Fen Hai Jun Kai Lian Ming Nian Pei Quan Rui Shu Tong Xiu Ying Zhi Hong
  """)

pub fn words_of(text: Str) -> List<Text> { text.words().map(word => Text(word)) }

// Drops the spaces at either end, and makes several together one.
pub fn tidy(typed: Str) -> Text { unicode.words(typed).join(" ") }

fn is_visible(character: Str) -> Bool {
  character.chars.any(
    it => not unicode.is_default_ignorable(it)
      and it is not '\u{0}'..='\u{1f}' | '\u{7f}'..='\u{9f}'
  )
}

fn visible_part(word: Str) -> Text {
  var seen = ""
  for character in unicode.graphemes(word) {
    if is_visible(character) { seen.add(character) }
  }

  seen
}

// A name as a reader sees it, who can't tell how an accent was typed or see a zero-width space.
fn as_read(name: Str) -> Text {
  // Opening a full scroll compares thousands of names, and nearly all are plain letters.
  if name.bytes.all(it => it is 'a'..='z' | 'A'..='Z') { return name }
  unicode.nfc(tidy(unicode.words(name).map(word => visible_part(word)).join(" ")))
}

// A letter with its accents counts once, and so does a flag or a joined emoji.
pub fn length(name: Str) -> Int { unicode.grapheme_count(as_read(name)) }

pub fn are_alike(one: Str, other: Str) -> Bool { as_read(one) == as_read(other) }

// Whether someone may have this name. Every listed name has a fit length, so looking in the list
// changes no answer. It's for the prover, which doesn't work out how long those names are.
pub fn is_given_name(name: Text) -> Bool { given_names.has(name) or 1 <= length(name) <= longest }

// People are given the names in turn.
pub fn first_name(person: Int) -> Text {
  claim is_given_name(result)

  given_names[person % given_names.size]
}

// Someone keeps their own name if they can, and otherwise has the next one that isn't taken. After
// a name that isn't on the list comes the first that is.
pub fn free_name(own: Text, taken: [Text]) -> Text {
  proved require is_given_name(own)
  claim is_given_name(result)
  claim every it in taken { not are_alike(it, result) and not are_alike(result, it) }
  claim is_taken(own, taken) or result == own

  if not is_taken(own, taken) { return own }
  start = given_names.find(own) else 0
  for step in 0..given_names.size {
    name = given_names[(start + step) % given_names.size]
    if not is_taken(name, taken) { return name }
  }

  panic("a family has fewer people than there are names")
}

fn is_taken(name: Text, taken: [Text]) -> Bool { taken.any(it => are_alike(it, name)) }
