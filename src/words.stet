// The words by which a coin is found.
import unicode

// Case, punctuation and the way that accents are encoded make no difference.
pub fn of(text: Str) -> Set<Text> {
  folded = unicode.nfc(unicode.fold_full(text))
  var found = Set<Text>()
  for word in unicode.split_where(
    folded,
    c => c.is_space() or unicode.is_punctuation_or_symbol(c),
  ) {
    if not word.is_empty() { found.add(word) }
  }

  found
}

expect of("ÉCU, Louis-d'or  1640").keys() == ["écu", "louis", "d", "or", "1640"]
