// Tags that may be one animal's, spelled two ways. They're never merged or respelled, since only
// the foreman knows whether they are.
import ./animal { read_tag, tag_order }

pub fn are_alike(one: Str, other: Str) -> Bool { plain_spelling(one) == plain_spelling(other) }

// Each set of two or more tags that are alike. The sets, and their tags, are in counting order.
pub fn alike_sets(tags: Set<Text>) -> List<List<Text>> {
  claim result.is_empty() == every one in tags {
    every other in tags { one == other or not are_alike(one, other) }
  }

  spellings = tags.keys().group_by(tag => plain_spelling(tag))
  prove every _, set in spellings {
    set.all_distinct(tag => tag)
      and if set.size > 1 {
        tags.has(set[0]) and tags.has(set[1]) and set[0] != set[1] and are_alike(set[0], set[1])
      }
  }

  sets = spellings.values().filter(set => set.size > 1)
  sets.map(set => set.sorted_by(tag => tag_order(tag))).sorted_by(set => tag_order(set[0]))
}

// A tag without its spaces, then without the hyphens that aren't between two digits, and then
// without the zeros that begin a number. An old save's tags may not have been tidied yet.
pub fn plain_spelling(tag: Str) -> Text {
  chars = (read_tag(tag) else "").chars.list().filter(char => char != ' ')
  var plain = "", digits = ""
  for at, char in chars {
    if char.is_digit() {
      if digits == "0" { digits.clear() }
      digits.push_char(char)
      continue
    }

    is_between_digits = is_digit_at(chars, at - 1) and is_digit_at(chars, at + 1)
    if is_hyphen(char) and not is_between_digits { continue }
    plain.add("{digits}{if is_hyphen(char) { '-' } else { char }}")
    digits.clear()
  }

  plain + digits
}

pub fn is_hyphen(char: Char) -> Bool { char is '-' | '\u{2010}' | '\u{2011}' }

fn is_digit_at(chars: [Char], at: Int) -> Bool { chars.get(at) is some(char) and char.is_digit() }
