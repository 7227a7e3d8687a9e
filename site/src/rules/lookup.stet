// Looking an animal up at the gate: which tags match what's typed, and in what order.
import unicode
import ./alike { is_hyphen, plain_spelling }
import ./animal { read_tag, tag_order }
import ./passes { Pass, Place, Plan }

// The gate shows this many matches, and only counts the others.
pub const matches_shown = 6

// A herd's tags with their spellings, which are too slow to work out at every key.
pub type TagIndex { spellings: Map<Text, Spellings> }

data Spellings { plain: Text, bare: Text }

// The lowest rank comes first. The fields count in this order, and false is lower than true.
data Rank {
  is_not_the_whole_tag: Bool,
  is_not_the_whole_last_number: Bool,
  is_not_alike: Bool,
  is_not_the_whole_bare_tag: Bool,
  is_not_in_the_pass: Bool,
  counting_order: (Text, Text),
}

Rank is Ordered

pub fn TagIndex.of(tags: [Text]) -> TagIndex {
  TagIndex { spellings: Map.of(tags, tag => (tag, spellings_of(tag))) }
}

// The tags that end in what's typed, with or without their spaces, hyphens and dots, or are alike
// to it. They're in the order of their ranks.
pub fn TagIndex.tags_matching(self, typed: Str, pass: Pass) -> List<Text> {
  ending = read_tag(typed) else return []
  Spellings { plain, bare } = spellings_of(ending)
  matches = @spellings.filter((tag, its) => {
    tag.ends_with(ending)
      or its.plain == plain
      or (not bare.is_empty() and its.bare.ends_with(bare))
  })

  matches.keys().sorted_by(tag => {
    its = matches[tag]
    Rank {
      is_not_the_whole_tag: tag != ending,
      is_not_the_whole_last_number: last_number(tag) != ending,
      is_not_alike: its.plain != plain,
      is_not_the_whole_bare_tag: its.bare != bare,
      is_not_in_the_pass: not pass.calls.has(tag),
      counting_order: tag_order(tag),
    }
  })
}

// A phone's number pad is much quicker, but only if every tag can be brought up with it.
pub fn are_digits_enough(tags: [Text]) -> Bool {
  tags
    .group_by(tag => last_number(tag))
    .all((number, sharing) => not number.is_empty() and sharing.size <= matches_shown)
}

// Where the earlier passes have left an animal.
pub fn place_before(pass: Pass, tag: Str, plan: Plan) -> Place {
  earlier = plan.passes.filter(other => other.pen < pass.pen)
  earlier.filter_map(other => other.exits.toward(try other.calls.get(tag))).last() else :pen(1)
}

fn spellings_of(tag: Str) -> Spellings {
  Spellings { plain: plain_spelling(tag), bare: bare_spelling(tag) }
}

// A tag without its spaces, hyphens and dots, which a number pad can't type.
fn bare_spelling(tag: Str) -> Text {
  var bare = ""
  for char in (read_tag(tag) else "").chars {
    if char is not ' ' | '.' and not is_hyphen(char) { bare.push_char(char) }
  }

  bare
}

fn last_number(tag: Str) -> Text { unicode.split_suffix_where(tag, char => char.is_digit()).1 }
