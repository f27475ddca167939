// Says which names differ only in case. Letters are matched by Unicode's simple folding, except
// that one has no case if it comes straight after a stray byte, which is one that isn't valid
// UTF-8.
import unicode

part proofs/letter_case

pub fn case_key(name: Str) -> Text {
  claim result == key_of(name)

  if name.is_ascii() { return name.lower_ascii() }
  var key = "", before = List<Char>()
  key.reserve(name.size)
  before.reserve(name.size)
  for char in name.chars {
    invariant before.map(each_char => Int(each_char)) + utf8_chars(_rest) == utf8_chars(name)
    invariant key == unicode.utf8_of_chars(key_chars(utf8_chars(name))[..before.size])

    key.push_char(if ends_in_stray_byte(before) { char } else { unicode.fold_char(char) })
    before.push(char)
  }

  key
}

fn ends_in_stray_byte(chars: [Char]) -> Bool {
  match chars {
    // These escapes are the four bytes of a valid character.
    [.., '\u{10fef4}', '\u{10fe8f}', '\u{10feba}' | '\u{10febb}', '\u{10fe80}'..='\u{10febf}'] =>
      false
    [.., '\u{10fe80}'..='\u{10feff}'] => true
    else => false
  }
}

// The rest states the rule for claims, and shares nothing with the code above.

// Two names have the same key if they differ only in case.
pub spec fn key_of(name: [u8]) -> [u8] {
  opaque

  if name.is_ascii() { return name.lower_ascii() }
  unicode.utf8_of_chars(key_chars(utf8_chars(name)))
}

// A letter after a stray byte has no case, since it may be half of a letter in another encoding.
spec fn key_chars(chars: [Int]) -> [Int] {
  range_list(0, chars.size)
    .map(at => if follows_stray_byte(chars, at) { chars[at] } else { folded(chars[at]) })
}

spec fn folded(code: Int) -> Int {
  if 0 <= code < 0x11_0000 and Char.of(u32(code)) is some(char) {
    return Int(unicode.fold_char(char))
  }

  code
}

// Whether a name's character number `at` comes straight after a byte that isn't valid UTF-8. Such a
// byte is held as an escape, and so are the four bytes of a valid character that looks like one.
spec fn follows_stray_byte(chars: [Int], at: Int) -> Bool {
  0x80 <= escaped_byte(chars, at - 1) <= 0xff
    and not (escaped_byte(chars, at - 4) == 0xf4
      and escaped_byte(chars, at - 3) == 0x8f
      and 0xba <= escaped_byte(chars, at - 2) <= 0xbb
      and escaped_byte(chars, at - 1) <= 0xbf)
}

// `system.decode_file_name` escapes a byte by adding this to it.
const escape_base = 0x10_fe00

spec fn escaped_byte(chars: [Int], at: Int) -> Int {
  if 0 <= at < chars.size and chars[at] >= escape_base { chars[at] - escape_base } else { 0 }
}

pub spec fn keeps_caseless_letters(was: [u8], now: [u8]) -> Bool {
  every at, char in utf8_chars(was) {
    if follows_stray_byte(utf8_chars(was), at) { utf8_chars(now).get(at) == char }
  }
}
