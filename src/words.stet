// The words by which a coin is found.
import unicode

// "U.S." is joined as "us", and has the parts "u" and "s". Most words have no marks inside them,
// and so have no parts, which saves a search from allocating any.
pub data Word { joined: Text, parts: List<Text> = [] }

// What a description or a cited owner counts as: each of its words, both joined and in parts.
pub fn of(text: Str) -> Set<Text> {
  words = split(text)
  var found = Set<Text>()
  found.reserve(words.size)
  for Word { joined, parts } in take words {
    found.add(joined)
    for part in take parts { found.add(part) }
  }

  found
}

// Repeated words and parts are left out, so that they cost a search nothing.
pub fn wanted(text: Str) -> List<Word> {
  Set.of(split(text)).map(word => Word { ..word, parts: Set.of(word.parts).keys() })
}

pub fn are_in(asked: [Word], text: Str) -> Bool {
  found = of(text)
  asked.all(word => word.is_among(found))
}

fn Word.is_among(self, found: Set<Text>) -> Bool {
  found.has(@joined) or (not @parts.is_empty() and @parts.all(part => found.has(part)))
}

fn split(text: Str) -> List<Word> {
  chars = folded(text)
  var words = List<Word>(), parts = List<Text>(), start = 0
  for end in 0..=chars.size {
    if end < chars.size and not is_separator(chars[end]) { continue }
    letters = Text.from_chars(chars[start..end])
    start = end + 1

    if end < chars.size and is_inside_word(chars, end) {
      parts.push(letters)
    } else if not parts.is_empty() {
      parts.push(letters)
      words.push(Word { joined: parts.join(""), parts: replace(edit parts, []) })
    } else if not letters.is_empty() {
      words.push(Word { joined: letters })
    }
  }

  words
}

// Case, invisible characters and the way that accents are encoded make no difference.
fn folded(text: Str) -> List<Char> {
  // This comes first, since an invisible character would keep an accent from its letter.
  visible = unicode.split_where(text, unicode.is_default_ignorable).join("")

  // Folding turns one Greek mark into a letter, so the marks have to be put in order first.
  unicode.nfc(unicode.fold_full(unicode.nfd(visible))).char_list()
}

fn is_separator(c: Char) -> Bool { c.is_space() or unicode.is_punctuation_or_symbol(c) }

fn is_inside_word(chars: [Char], at: Size) -> Bool {
  match chars[at] {
    '.' | '\'' | '’' => is_between(chars, at, unicode.is_letter)
    ',' => is_between(chars, at, unicode.is_digit)
    else => false
  }
}

// An accent that has no combined form counts with the letter before it.
fn is_between(chars: [Char], at: Size, is_of_kind: fn(Char) -> Bool) -> Bool {
  before = chars[..at].last_where(c => not is_accent(c)) else return false
  after = chars.get(at + 1) else return false
  is_of_kind(before) and is_of_kind(after)
}

fn is_accent(c: Char) -> Bool {
  unicode.category(c) is :nonspacing_mark | :spacing_mark | :enclosing_mark
}

expect of("ÉCU, Louis-d'or  1640").keys() == ["écu", "louis", "dor", "d", "or", "1640"]

// ᾴ as one character, as ᾳ with an accent, and as α with its two marks in either order.
expect of(each("ᾳ\u{301}δω", "α\u{301}\u{345}δω", "α\u{345}\u{301}δω")) == of("\u{1fb4}δω")
