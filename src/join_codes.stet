// The code that a professor gives their class.
import sha256
import unicode

// These can't be mistaken for each other on a blackboard.
const letters: Str = "ABCDEFGHJKMNPQRSTUVWXYZ23456789"

// Anyone can make accounts and guess without limit, so a code needs about 60 bits.
const length = 12

// `secret` is a new id, which nobody can guess.
pub fn from_secret(secret: Str) -> Text {
  var code = ""
  for byte in sha256.sha256(secret)[..length] {
    code.push_char(Char(letters[Int(byte) % letters.size]))
  }

  code
}

// The first and last code point of each range. This has the minus signs too.
const dashes: List<Int> = unicode.property_ranges("Dash") else panic("Unicode has that property")

pub fn from_typed(typed: Str) -> Text {
  unicode.split_where(typed, is_separator).join("").upper_ascii()
}

// Pasted text may also have a space or a hyphen that doesn't show, such as a soft hyphen.
fn is_separator(char: Char) -> Bool {
  char.is_space()
    or unicode.category(char) is :format
    or dashes.chunks(2).any(range => range[0] <= Int(char) <= range[1])
}

expect from_typed(" abcd-23 45\n") == "ABCD2345"
expect from_typed("\u{feff}abcd\u{ad}23\u{200b}45") == "ABCD2345"

test "a code can be typed just as it's shown" (secret: Text) {
  code = from_secret(secret)
  expect code.size == 12 and from_typed(code) == code
}

test "no kind of white space or dash matters in a code, and each letter and digit does" {
  for point in 0..0x11000 {
    char = Char.of(point) else continue
    is_ignored = from_typed("{char}ab{char}{char}23{char}") == "AB23"
    if char.is_space() or unicode.category(char) is :dash_punctuation or char == '−' {
      expect (char, is_ignored) == (char, true)
    } else if unicode.is_letter(char) or unicode.is_digit(char) {
      expect (char, is_ignored) == (char, false)
    }
  }
}
