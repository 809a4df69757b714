// How a name that someone has typed is tidied, counted and compared.
import unicode

pub const longest = 12

// Drops the spaces at either end, and makes several together one.
pub fn tidy(typed: Str) -> Text { unicode.words(typed).join(" ") }

fn is_visible(character: Str) -> Bool {
  character.chars.any(
    it => not unicode.is_default_ignorable(it)
      and it is not '\u{0}'..='\u{1f}' | '\u{7f}'..='\u{9f}'
  )
}

fn visible_part(word: Str) -> Text {
  var seen = ""
  for character in unicode.graphemes(word) {
    if is_visible(character) { seen.add(character) }
  }

  seen
}

// A name as a reader sees it, who can't tell how an accent was typed or see a zero-width space.
fn as_read(name: Str) -> Text {
  // Opening a full scroll compares thousands of names, and nearly all are plain letters.
  if name.bytes.all(it => it is 'a'..='z' | 'A'..='Z') { return name }
  unicode.nfc(tidy(unicode.words(name).map(word => visible_part(word)).join(" ")))
}

// A letter with its accents counts once, and so does a flag or a joined emoji.
pub fn length(name: Str) -> Int { unicode.grapheme_count(as_read(name)) }

pub fn are_alike(one: Str, other: Str) -> Bool { as_read(one) == as_read(other) }
