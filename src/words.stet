// The words by which a coin is found.
import unicode

// A word that a search asks for. "U.S." is joined as "us", and has the parts "u" and "s". A word
// with no marks inside it is its own only part.
pub data Term { joined: Text, parts: List<Text> }

// What a description or a cited owner counts as: each of its words, both joined and in parts.
pub fn of(text: Str) -> Set<Text> {
  var found = Set<Text>()
  for word in with_plain_marks(text).words() {
    if word.has('.') { found.add(word.replace(".", "")) }
    for part in word.split('.') { found.add(part) }
  }

  found
}

// Repeats are left out, so that they cost a search nothing.
pub fn wanted(text: Str) -> List<Term> {
  Set.of(with_plain_marks(text).words().map(word => copy word)).map(word => Term {
    joined: word.replace(".", ""),
    parts: Set.of(word.split('.').map(part => copy part)).keys(),
  })
}

pub fn are_in(asked: [Term], text: Str) -> Bool {
  found = of(text)
  asked.all(word => found.has(word.joined) or word.parts.all(part => found.has(part)))
}

// Writes each mark inside a word as a full stop, and whatever else splits words as a space. Case,
// invisible characters and the way that accents are encoded make no difference.
fn with_plain_marks(text: Str) -> Text {
  // This comes first, since an invisible character would keep an accent from its letter.
  visible = unicode.split_where(text, unicode.is_default_ignorable).join("")

  // Folding turns one Greek mark into a letter, so the marks have to be put in order first.
  chars = unicode.nfc(unicode.fold_full(unicode.nfd(visible))).char_list()
  var plain = ""
  for at, c in chars {
    if c.is_space() or unicode.is_punctuation_or_symbol(c) {
      plain.push(if is_inside_word(chars, at) { '.' } else { ' ' })
    } else {
      plain.push_char(c)
    }
  }

  plain
}

fn is_inside_word(chars: [Char], at: Size) -> Bool {
  match chars[at] {
    '.' | '\'' | '’' => is_between(chars, at, unicode.is_letter)
    ',' => is_between(chars, at, unicode.is_digit)
    else => false
  }
}

// An accent that has no combined form counts with the letter before it.
fn is_between(chars: [Char], at: Size, is_of_kind: fn(Char) -> Bool) -> Bool {
  before = chars[..at].last_where(c => not is_accent(c)) else return false
  after = chars.get(at + 1) else return false
  is_of_kind(before) and is_of_kind(after)
}

fn is_accent(c: Char) -> Bool {
  unicode.category(c) is :nonspacing_mark | :spacing_mark | :enclosing_mark
}

expect of("ÉCU, Louis-d'or  1640").keys() == ["écu", "louis", "dor", "d", "or", "1640"]

// ᾴ as one character, as ᾳ with an accent, and as α with its two marks in either order.
expect of(each("ᾳ\u{301}δω", "α\u{301}\u{345}δω", "α\u{345}\u{301}δω")) == of("\u{1fb4}δω")
