// Says which names differ only in case, by Unicode's simple folding. A letter has no case if it
// comes straight after a stray byte, which is one that isn't valid UTF-8.
import unicode

part proofs/letter_case

pub fn case_key(name: Str) -> Text {
  claim result == key_of(name)

  if name.is_ascii() { return name.lower_ascii() }
  var key = "", before = List<Char>()
  key.reserve(name.size)
  before.reserve(name.size)
  for char in name.chars {
    invariant before.map(each_char => Int(each_char)) + utf8_chars(_rest) == utf8_chars(name)
    invariant key == unicode.utf8_of_chars(key_chars(utf8_chars(name))[..before.size])

    key.push_char(if ends_in_stray_byte(before) { char } else { unicode.fold_char(char) })
    before.push(char)
  }

  key
}

// `system.decode_file_name` escapes each stray byte, from 0x80 to 0xff, as one of these characters.
const first_escape = '\u{10fe80}'
const last_escape = '\u{10feff}'

fn byte_escaped_by(char: Char) -> Int? {
  if first_escape <= char <= last_escape { 0x80 + Int(char) - Int(first_escape) } else { none }
}

fn ends_in_stray_byte(chars: [Char]) -> Bool {
  chars is [.., last] and byte_escaped_by(last) is not none and not ends_in_lookalike(chars)
}

// A name can really have a character from `first_escape` to `last_escape`. The four bytes of its
// UTF-8 are then escaped, though none of them is stray.
fn ends_in_lookalike(chars: [Char]) -> Bool {
  [.., a, b, c, d] = chars else return false
  (byte_escaped_by(a), byte_escaped_by(b), byte_escaped_by(c), byte_escaped_by(d))
    is (some(0xf4), some(0x8f), some(0xba | 0xbb), some(0x80..=0xbf))
}

// The rest states the rule again, for claims. It checks the code above, so keep the two apart.

// Two names have the same key if they differ only in case.
pub spec fn key_of(name: [u8]) -> [u8] {
  opaque

  if name.is_ascii() { return name.lower_ascii() }
  unicode.utf8_of_chars(key_chars(utf8_chars(name)))
}

// A letter after a stray byte has no case, since it may be half of a letter in another encoding.
spec fn key_chars(chars: [Int]) -> [Int] {
  range_list(0, chars.size)
    .map(at => if follows_stray_byte(chars, at) { chars[at] } else { folded(chars[at]) })
}

spec fn folded(code: Int) -> Int {
  if 0 <= code < 0x11_0000 and Char.of(u32(code)) is some(char) {
    return Int(unicode.fold_char(char))
  }

  code
}

// Whether a name's character number `at` comes straight after a byte that isn't valid UTF-8. Such a
// byte is held as an escape, and so are the four bytes of a valid character that looks like one.
spec fn follows_stray_byte(chars: [Int], at: Int) -> Bool {
  0x80 <= escaped_byte(chars, at - 1) <= 0xff
    and not (escaped_byte(chars, at - 4) == 0xf4
      and escaped_byte(chars, at - 3) == 0x8f
      and 0xba <= escaped_byte(chars, at - 2) <= 0xbb
      and escaped_byte(chars, at - 1) <= 0xbf)
}

// `system.decode_file_name` escapes a byte by adding this to it.
const escape_base = 0x10_fe00

spec fn escaped_byte(chars: [Int], at: Int) -> Int {
  if 0 <= at < chars.size and chars[at] >= escape_base { chars[at] - escape_base } else { 0 }
}

pub spec fn keeps_caseless_letters(was: [u8], now: [u8]) -> Bool {
  every at, char in utf8_chars(was) {
    if follows_stray_byte(utf8_chars(was), at) { utf8_chars(now).get(at) == char }
  }
}
