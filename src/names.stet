// Which names are taken, and which a new collector may have.
part of accounts

// ## Taken names

// For joining and citing, two names are the same if they have the same key. It ignores outer spaces
// and case, so ß is ss and ſ is s. It's a hash, since a private name stays in its account.
fn name_key(name: Str) -> NameKey {
  // Logging in ignores the zero-width non-joiner and joiner, so they make no new name.
  without_joiners = name.replace("\u{200c}", "").replace("\u{200d}", "")
  sha256.sha256(unicode.name_key(without_joiners))
}

pub fn is_name_taken(state: State, name: Str) -> Bool { state.taken_names.has(name_key(name)) }

fn take_name(edit state: State, name: Str) {
  if is_name_taken(state, name) { fail error.conflict("that's already taken", code: "taken") }
  state.taken_names.insert(name_key(name), ())
}

// The accounts can't be searched by `name_key`, since they keep ß apart from ss. So `taken_names`
// is an index of them, which isn't saved, and each start fills it here before it serves a request.
pub fn load_taken_names() {
  for batch in database.members().list().items.chunks(10_000) {
    database.change(rules.no_caller(), (state, tx) => {
      tx.allow_when_full()

      // A key may come twice, for accounts from before ß was ss, or for a registrar's.
      for member in batch { state.taken_names.put(name_key(member.name), ()) }
    })
  }
}

// ## The alphabet

// Returns the name with its accents and letters combined, or none if it isn't allowed.
fn name_for_new_collector(typed: Str) -> Text? {
  var name = ""
  for c in combine_accents(typed) {
    if not is_in_alphabet(c) { return none }
    name.push_char(c)
  }

  if name.contains("  ") { none } else { name }
}

// It's small, so that one name can't easily pass for another. It has no @, since sellers would
// trust an email address that nobody has confirmed.
table is_in_alphabet(c: Char) -> Bool {
  'A'..='Z' or 'a'..='z' or '0'..='9'     => true
  ' ' or '.' or '\'' or '-' or '_' or '&' => true
  '×' or '÷'                              => false
  '\u{c0}'..='\u{17f}'                    => true
  else                                    => false
}

// `unicode.nfc` would also turn signs into letters, such as the kelvin sign into K.
fn combine_accents(text: Str) -> List<Char> {
  var chars = List<Char>()
  for c in text.chars {
    if chars.last() is some(letter) and unicode.compose_chars(letter, c) is some(combined) {
      chars[chars.size - 1] = combined
    } else {
      chars.push(c)
    }
  }

  chars
}
