// Tags that may be one animal's, spelled two ways. They're never merged or respelled, since only
// the foreman knows whether they are.
import ./animal { read_tag }

pub fn are_alike(one: Str, other: Str) -> Bool { plain_spelling(one) == plain_spelling(other) }

// A tag without its spaces, then without the hyphens that aren't between two digits, and then
// without the zeros that begin a number. An old save's tags may not have been tidied yet.
fn plain_spelling(tag: Str) -> Text {
  chars = (read_tag(tag) else "").chars.list().filter(char => char != ' ')
  var plain = "", digits = ""
  for at, char in chars {
    if char.is_digit() {
      if digits == "0" { digits.clear() }
      digits.push_char(char)
      continue
    }

    is_hyphen = char is '-' | '\u{2010}' | '\u{2011}'
    if is_hyphen and not (is_digit_at(chars, at - 1) and is_digit_at(chars, at + 1)) { continue }
    plain.add("{digits}{if is_hyphen { '-' } else { char }}")
    digits.clear()
  }

  plain + digits
}

fn is_digit_at(chars: [Char], at: Int) -> Bool { chars.get(at) is some(char) and char.is_digit() }
