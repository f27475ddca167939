// Writes any bytes as one word of a shell script.

// The shell reads the result as exactly these bytes, and finds nothing in it to run or expand.
pub fn quote(bytes: [u8]) -> List<u8> {
  claim state_after(result) is :between_quotes and word_in(result) == bytes

  var quoted: List<u8> = ['\'']
  for at, byte in bytes {
    invariant state_after(quoted) is :in_quotes and word_in(quoted) == bytes[..at]

    if byte == '\'' {
      // Only a quote can end the quotes, so it goes outside them, after a backslash.
      quoted.push('\'')
      quoted.push('\\')
      quoted.push('\'')
    }

    quoted.push(byte)
  }

  quoted.push('\'')
  quoted
}

// The rest is a model of how sh reads a word. A byte that's exposed could mean anything to it.
type State = between_quotes | in_quotes | after_backslash | exposed

spec fn state_after(source: [u8]) -> State {
  byte = source.last() else return :between_quotes
  match state_after(source[..source.size - 1]) {
    :between_quotes if byte == '\'' => :in_quotes
    :between_quotes if byte == '\\' => :after_backslash
    :in_quotes | :after_backslash if byte == '\'' => :between_quotes
    :in_quotes => :in_quotes
    else => :exposed
  }
}

spec fn word_in(source: [u8]) -> [u8] {
  byte = source.last() else return []
  before = source[..source.size - 1]
  match state_after(before) {
    :in_quotes if byte != '\'' => word_in(before) + [byte]
    :after_backslash => word_in(before) + [byte]
    else => word_in(before)
  }
}
