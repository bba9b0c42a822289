// Why replacing the zero bytes of a text replaces just its NULs.

part of readable

// A zero byte is always a whole character, so replacing bytes leaves the other characters alone.
proof fn replacing_shows_nuls(text: [u8]) {
  require is_utf8(text)
  decreases text.size
  claim shows_nuls(text.replace("\x00", "\u{fffd}"), text)

  if text.find_bytes("\x00") is some(at) {
    spec before = text[..at]
    spec after = text[at + 1..]
    replacing_shows_nuls(before)
    replacing_shows_nuls(after)
    no_nul_chars(before)
    prove text == before + ("\x00".bytes + after)
    utf8_one(0)
    utf8_one(0xfffd)
  } else {
    no_nul_chars(text)
  }
}

proof fn no_nul_chars(text: [u8]) {
  require not text.has(0)
  decreases text.size
  claim shows_nuls(text, text)

  if text.size > 0 and utf8_whole(text, 0) { no_nul_chars(text[utf8_width(text[0])..]) }
}
