// The names that a new collector may take. The alphabet is small, so that one name can't easily
// pass for another. It has no @, since sellers would trust an email address that nobody has
// confirmed.
import sha256
import unicode

pub type NameKey = [u8; 32]

// For joining and citing, two names are the same if they have the same key. It ignores outer spaces
// and case, so ß is ss and ſ is s. It's a hash, since a private name stays in its account.
pub fn key(name: Str) -> NameKey {
  // Logging in ignores the zero-width non-joiner and joiner, so they make no new name.
  without_joiners = name.replace("\u{200c}", "").replace("\u{200d}", "")
  sha256.sha256(unicode.name_key(without_joiners))
}

// Returns the name with its accents and letters combined, or none if it isn't allowed.
pub fn for_new_collector(typed: Str) -> Text? {
  var name = ""
  for c in combine_accents(typed) {
    if not is_in_alphabet(c) { return none }
    name.push_char(c)
  }

  if name.contains("  ") { none } else { name }
}

table is_in_alphabet(c: Char) -> Bool {
  'A'..='Z' or 'a'..='z' or '0'..='9'     => true
  ' ' or '.' or '\'' or '-' or '_' or '&' => true
  '×' or '÷'                              => false
  '\u{c0}'..='\u{17f}'                    => true
  else                                    => false
}

// `unicode.nfc` would also turn signs into letters, such as the kelvin sign into K.
fn combine_accents(text: Str) -> List<Char> {
  var chars = List<Char>()
  for c in text.chars {
    if chars.last() is some(letter) and unicode.compose_chars(letter, c) is some(combined) {
      chars[chars.size - 1] = combined
    } else {
      chars.push(c)
    }
  }

  chars
}
