// Decides what's blank, and what the caller's text reads as in the table.

part proofs/readable

import unicode

// A screen reader has nothing to say for a blank heading, so its figures would sound like those of
// its parent. A total has a stand-in of its own, so that it isn't taken for a missing value.
pub fn heading_text(label: Str, is_total: Bool) -> Text {
  claim not shows_nothing(result) and not result.bytes.has(0)
  claim if shows_nothing(label) {
    result == if is_total { "Total" } else { "(blank)" }
  } else {
    shows_nuls(result, label)
  }

  if not is_blank(label) { return without_nuls(label) }
  if is_total { "Total" } else { "(blank)" }
}

// `Str.is_blank` only knows whitespace, so it would miss a direction mark or a soft hyphen.
pub fn is_blank(text: Str) -> Bool {
  claim result == shows_nothing(text)

  for char in text.chars {
    if not char.is_space() and not unicode.is_default_ignorable(char) { return false }
  }

  true
}

// Every character is whitespace or one of Unicode's default ignorable code points. Those are
// written out as README.md lists them, so that the claims don't rest on a library's list.
spec fn shows_nothing(text: [u8]) -> Bool {
  every char in utf8_chars(text) {
    is_blank_char(char)
      or char is 0xad | 0x34f | 0x61c | 0x115f..=0x1160 | 0x17b4..=0x17b5 | 0x180b..=0x180f
      or char is 0x200b..=0x200f | 0x202a..=0x202e | 0x2060..=0x206f | 0x3164
      or char is 0xfe00..=0xfe0f | 0xfeff | 0xffa0 | 0xfff0..=0xfff8
      or char is 0x1bca0..=0x1bca3 | 0x1d173..=0x1d17a | 0xe0000..=0xe0fff
  }
}

// A browser drops a NUL, so texts that differ only by one would look the same.
pub fn without_nuls(text: Str) -> Text {
  claim shows_nuls(result, text) and not result.bytes.has(0)

  proof replacing_shows_nuls(text.bytes)
  text.replace("\x00", "\u{fffd}")
}

// Each NUL has become one U+FFFD, and every other character is as it was.
spec fn shows_nuls(shown: [u8], given: [u8]) -> Bool {
  utf8_chars(shown) == utf8_chars(given).map(char => if char == 0 { 0xfffd } else { char })
}
