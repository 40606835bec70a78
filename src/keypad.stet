pub type Digit = u8 where '0' <= it <= '9'
pub type Key = digit(Digit) | star | hash

// What's printed on the key.
pub spec fn Key.symbol(self) -> u8 {
  match self {
    :digit(digit) => digit
    :star => '*'
    :hash => '#'
  }
}

pub Key is Shown {
  fn text(self) -> Text {
    match self {
      :digit(digit) => "{Char(digit)}"
      :star => "*"
      :hash => "#"
    }
  }
}

pub Key is FromText {
  misfit = "must be one of the keys 0 to 9, * and #"

  fn read(text: Str) -> Key? {
    claim every key: Key { (result == key) == (text == [key.symbol()]) }

    match text.bytes {
      ['*'] => :star
      ['#'] => :hash
      [byte] => :digit(try Digit.of(byte))
      else => none
    }
  }
}

test "a key reads back" (key: Key) { expect Key.read("{key}") == key }
