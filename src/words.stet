// The words by which a coin is found.
import unicode

// Case, punctuation and the way that accents are encoded make no difference.
pub fn of(text: Str) -> Set<Text> {
  // Folding turns one Greek mark into a letter, so the marks have to be put in order first.
  folded = unicode.nfc(unicode.fold_full(unicode.nfd(text)))
  var found = Set<Text>()
  for word in unicode.split_where(
    folded,
    c => c.is_space() or unicode.is_punctuation_or_symbol(c),
  ) {
    if not word.is_empty() { found.add(word) }
  }

  found
}

expect of("ÉCU, Louis-d'or  1640").keys() == ["écu", "louis", "d", "or", "1640"]

// ᾴ as one character, as ᾳ with an accent, and as α with its two marks in either order.
expect of(each("ᾳ\u{301}δω", "α\u{301}\u{345}δω", "α\u{345}\u{301}δω")) == of("\u{1fb4}δω")
