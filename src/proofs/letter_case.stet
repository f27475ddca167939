// Why two names with one key have the same letter after each stray byte.
part of letter_case

// Folding neither makes an escape nor changes one. The ranges are small enough to try in full.
proof fn folding_keeps_escapes(code: Int) {
  claim if code >= 0x2_0000 { folded(code) == code } else { folded(code) < escape_base }

  prove if 0 <= code < 0x1_0000 { folded(code) < escape_base }
  prove if 0x1_0000 <= code < 0x2_0000 { folded(code) < escape_base }
}

proof fn key_keeps_escape(chars: [Int], at: Int) {
  claim escaped_byte(key_chars(chars), at) == escaped_byte(chars, at)

  if 0 <= at < chars.size { folding_keeps_escapes(chars[at]) }
}

proof fn key_keeps_stray_byte(chars: [Int], at: Int) {
  claim follows_stray_byte(key_chars(chars), at) == follows_stray_byte(chars, at)

  key_keeps_escape(chars, at - 1)
}

proof fn key_decodes(name: [u8]) {
  require not name.is_ascii()
  claim utf8_chars(key_of(name)) == key_chars(utf8_chars(name))

  chars_are_scalars(name)
  unicode.utf8_round_trips_chars(key_chars(utf8_chars(name)))
}

proof fn chars_are_scalars(name: [u8]) {
  decreases name.size
  claim every char in utf8_chars(name) { unicode.is_scalar_value(char) }

  if name.size > 0 and utf8_whole(name, 0) { chars_are_scalars(name[utf8_width(name[0])..]) }
}

proof fn ascii_has_no_escapes(name: [u8]) {
  require name.is_ascii()
  decreases name.size
  claim every char in utf8_chars(name) { char < 0x80 }

  if name.size > 0 { ascii_has_no_escapes(name[1..]) }
}

proof fn same_key_keeps_letter(was: [u8], now: [u8], at: Int) {
  require key_of(was) == key_of(now)
  require 0 <= at < utf8_chars(was).size and follows_stray_byte(utf8_chars(was), at)
  claim utf8_chars(now).get(at) == utf8_chars(was)[at]

  // A stray byte isn't ASCII, so neither name is.
  prove not was.is_ascii() by {
    if was.is_ascii() { ascii_has_no_escapes(was) }
  }

  key_decodes(was)
  key_keeps_stray_byte(utf8_chars(was), at)
  prove not now.is_ascii() by {
    if now.is_ascii() { prove key_of(now).is_ascii() }
  }

  key_keeps_stray_byte(utf8_chars(now), at)
  prove key_chars(utf8_chars(was))[at] == key_chars(utf8_chars(now))[at]
}

pub proof fn same_key_keeps_caseless_letters(was: [u8], now: [u8]) {
  require key_of(was) == key_of(now)
  claim keeps_caseless_letters(was, now)

  prove every at, char in utf8_chars(was) {
    if follows_stray_byte(utf8_chars(was), at) { utf8_chars(now).get(at) == char }
  } by {
    if follows_stray_byte(utf8_chars(was), at) { same_key_keeps_letter(was, now, at) }
  }
}
