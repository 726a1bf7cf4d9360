import tasks
import unicode
import server/saved_state
import server/scenarios { TestClient }
import ./provenance { Provenance }
import ./samples { years }
import ./state { Citation }
import ./timeline { Period }
import ./scene {
  approve, Cast, cite, cite_farouk, claim_years, register, registrar, rule, set_public, set_up,
  sign_up, sign_up_in_public, with_server,
}

with scenarios

// The descriptions that a search finds, following its pages one coin at a time.
fn found(client: TestClient, query: Str) -> List<Text> {
  var descriptions = List<Text>(), cursor = ""
  loop {
    page = client.get("/coins?{query}&limit=1&cursor={cursor}")
    if page.int_at("coins.size") > 0 { descriptions.push(page.text_at("coins.0.description")) }
    if page.json_at("next") == "null" { return descriptions }
    cursor = page.text_at("next")
  }
}

test "a search finds the coins that have all of its words" {
  with_server(() => {
    ann = sign_up("ann")
    coins: List<Text> = ["Silver dollar, 1804", "Gold dollar", "Silver Écu"]
    for description in coins { _ = register(ann, description) }
    expect found(ann, "q=") == coins
    expect found(ann, "q=DOLLAR") == [coins[0], coins[1]]
    expect found(ann, "q=1804+silver") == [coins[0]]
    expect found(ann, "q=%C3%A9cu") == [coins[2]]
    expect found(ann, "q=gold+silver").is_empty()
  })
}

test "a search with no words or a made-up cursor starts from the first coin, and a blank `q` is refused" {
  with_server(() => {
    Cast { ann, .. } = set_up()
    _ = register(ann, "penny")
    searches: List<(List<Text>, List<Text>)> = [
      (["q=!", "holder=", "cursor=nonsense"], ["1804 dollar", "penny"]),
      (["q=dollar&cursor=nonsense"], ["1804 dollar"]),
      (["holder=%20", "holder=rita", "q={"a".repeat(500)}"], []),
    ]
    for (queries, expected) in searches {
      for query in queries {
        page = json.parse(ann.get("/coins?{query}").body)
        expect page.at("coins").items().map(coin => copy coin.at("description").text()) == expected
      }
    }

    for q in ["%20", "a".repeat(501)] {
      expect scene.refusal(ann.get("/coins?q={q}")) == "400 bad_request"
    }
  })
}

test "punctuation inside a word doesn't make a search miss" {
  with_server(() => {
    ann = sign_up_in_public("ann")
    dollar = register(ann)
    (cent, dime, yen, lire) = ("U.S. cent", "US dime", "1,000 yen", "1000 lire")
    (ducat, louis, eagle) = ("Ducat ex Sotheby’s", "Louis-d'or", "St. Gaudens eagle")
    for description in [cent, dime, yen, lire, ducat, louis, eagle, "1/2 thaler"] {
      _ = register(ann, description)
    }

    searches: List<(List<Text>, List<Text>)> = [
      (["US", "U.S."], [cent, dime]),
      (["1000", "1,000"], [yen, lire]),
      (["sothebys", "sotheby", "Sotheby's"], [ducat]),
      (["louis dor", "louis d or"], [louis]),
      (["St.Gaudens"], [eagle]),
      (["12 thaler", "louisdor"], []),
    ]
    for (spellings, expected) in searches {
      for q in spellings {
        expect found(ann, "q={q.percent_encode()}") == expected
        expect found(ann, "q={q.percent_encode()}&holder=ann") == expected
        expect ann.get("/coins?q={q.percent_encode()}").int_at("coins.size") == expected.size
      }
    }

    _ = approve(registrar(), cite(ann, dollar, "J.P. Morgan", "1900", "1913"))
    expect found(ann, "owner=JP+Morgan") == ["1804 dollar"]
  })
}

test "an invisible character doesn't make a search miss, and is still shown" {
  with_server(() => {
    ann = sign_up("ann")
    dollar = register(ann)
    (peace, penny, taler) =
      ("\u{2b50}\u{fe0f}Peace dollar", "Penny \u{200f}1911\u{200e}", "Reichs\u{ad}taler")
    for (q, description) in [("peace", peace), ("1911", penny), ("reichstaler", taler)] {
      _ = register(ann, description)
      expect found(ann, "q={q}") == [description]
    }

    expect found(ann, "q={"dollar \u{2764}\u{fe0f}".percent_encode()}") == ["1804 dollar", peace]

    owner = "\u{200e}King Farouk\u{200f}"
    _ = approve(registrar(), cite(ann, dollar, owner, "1944", "1954"))
    expect found(ann, "owner=farouk") == ["1804 dollar"]
    expect ann.get(dollar).text_at("history.1.owner") == owner
  })
}

test "a search by holder finds only accepted periods of public holders" {
  with_server(() => {
    (ann, bo) = (sign_up("ann"), sign_up_in_public("bo"))
    (penny, dime) = (register(ann, "penny"), register(ann, "dime"))
    _ = register(bo, "crown")
    for from in [1950, 1970] { _ = claim_years(bo, penny, from, from + 10) }
    _ = claim_years(bo, dime, 1950, none)
    expect found(ann, "holder=Bo") == ["penny", "crown"]
    expect found(ann, "holder=bo&q=crown") == ["crown"]
    expect bo.get("/coins?holder=ann").body == bo.get("/coins?holder=nobody").body

    set_public(bo, false)
    expect found(ann, "holder=bo").is_empty()
  })
}

fn ids_described(coins: Coins, q: Str) -> List<Text> {
  by_description(coins, words.wanted(q), Paging {}).items.map(coin => coin.id)
}

test "a rare word keeps a search quick, however common the other is" {
  var coins: Coins = store.Table()
  for lot in 0..5_000 {
    coins.insert("{lot}", Coin { description: "Silver denarius, lot {lot}" })
  }

  // This takes a few milliseconds, and many seconds if each search reads every denarius.
  tasks.isolated(limits: tasks.Limits { cpu: :total(2s) }, () => {
    for lot in 0..1_000 { expect ids_described(coins, "denarius {lot}") == ["{lot}"] }
  })
}

test "a word with marks inside it is as quick, if it's rare when joined and has a rare part" {
  var coins: Coins = store.Table()
  for lot in 0..5_000 {
    coins.insert("{lot}", Coin { description: "Silver denarius, lot 1,{lot + 1_000}" })
  }

  tasks.isolated(limits: tasks.Limits { cpu: :total(2s) }, () => {
    for lot in 0..1_000 {
      expect ids_described(coins, "denarius 1,{lot + 1_000}") == ["{lot}"]
    }
  })
}

// Of different lengths, so that neither a word's length nor its place says how rare it is.
type Sample = of | gold | crown | sovereign | tetradrachm

fn text_of(chosen: [Sample]) -> Text { "coin " + chosen.map(word => word.name).join(" ") }

test "a search costs no more than its rarest word does" (rare: Sample, others: List<Sample>) {
  var coins: Coins = store.Table()
  common = text_of(Sample.all.filter(word => word != rare))
  for lot in 0..300 { coins.insert("{lot}", Coin { description: common }) }
  coins.insert("rare", Coin { description: text_of(Sample.all) })

  q = text_of(others.first_items(5) + [rare])
  tasks.isolated(limits: tasks.Limits { cpu: :total(50ms) }, () => {
    for _ in 0..100 { expect ids_described(coins, q).size == 1 }
  })
}

// A coin is registered between each two pages, which may change what the rarest word is.
test "a search's pages have each match once, in order" (first: List<Sample>, added: List<Sample>) {
  var coins: Coins = store.Table()
  for word in first {
    for chosen in [text_of([word]), text_of([:gold, :crown])] { add_coin(edit coins, chosen) }
  }

  var paging = Paging { limit: 1 }, listed = List<Text>()
  loop {
    page = by_description(coins, words.wanted("gold crown"), paging)
    listed.append(page.items.map(coin => coin.id))
    paging.cursor = page.next else break
    if added.get(listed.size - 1) is some(word) { add_coin(edit coins, text_of([word])) }
    expect listed.size < first.size
  }

  expect listed == List.filled_by(first.size, i => (2 * i + 1).zero_pad(6))
}

fn add_coin(edit coins: Coins, description: Description) {
  coins.insert(coins.size().zero_pad(6), Coin { description })
}

// ## By a cited owner

test "a search by owner needs all its words in one cited item, and combines with the others" {
  with_server(() => {
    (ann, bo, rita) = (sign_up_in_public("ann"), sign_up_in_public("bo"), registrar())
    (eagle, _) = (register(ann, "1933 double eagle"), register(ann, "penny"))
    _ = approve(rita, cite_farouk(bo, eagle))
    _ = approve(rita, cite(sign_up("cy"), eagle, "B. Max Mehl", "1943-06", "1944"))
    for owner in ["FAROUK+king", "---", "+", "", "mehl&holder=ann&q=eagle", "&holder=ann"] {
      expect found(ann, "owner={owner}") == ["1933 double eagle"]
    }

    for owner in [
      "mehl+farouk", "farouk&q=penny", "farouk&holder=bo", "faro", "lot", "lot&holder=ann",
    ] {
      expect found(ann, "owner={owner}").is_empty()
    }

    expect found(ann, "q=farouk").is_empty()
  })
}

type Fate = waits | rejected | accepted | held_back | struck_out
type Cited = List<(Sample, Sample, Fate)> where it.size <= 3

fn cite_with_fate(
  sender: TestClient,
  rita: TestClient,
  coin: Str,
  owner: Str,
  at: Int,
  fate: Fate,
) {
  from = at + if fate is :held_back { 2000 } else { 1950 }
  sent = cite(sender, coin, owner, "{from}", "{from + 1}")
  if fate is :waits { return }
  expect scene.review(rita, sent, if fate is :rejected { "rejected" } else { "approved" }).status()
    == 200
  if fate is :struck_out {
    _ = rule(rita, scene.contest_year(sender, coin, from).text_at("id"), "upheld")
  }
}

test "a search by owner finds just the coins where such a citation stands, once each and in order" (
  coins: [Cited; 4],
) {
  set_time_limit(2m)
  with_server(() => {
    (ann, rita) = (sign_up("ann"), registrar())
    for number, cited in coins {
      coin = register(ann, "{number}")
      for at, (first, second, fate) in cited {
        cite_with_fate(ann, rita, coin, text_of([first, second]), at, fate)
      }
    }

    searches: List<List<Sample>> = [[], [:gold], [:crown, :of]]
    for wanted in searches {
      var expected = List<Text>()
      for number, cited in coins {
        if cited.any(
          ((a, b, fate)) => fate is :accepted and wanted.all(word => word == a or word == b)
        ) {
          expected.push("{number}")
        }
      }

      expect found(ann, "owner={wanted.map(word => word.name).join("+")}") == expected
    }
  })
}

// ## Against a plain model of words

// An accent on a q has no combined form, so it stays a character of its own.
table Sign | typed: Str | is_digit: Bool {
  e        | "e"        | false
  e_acute  | "É"        | false
  q_acute  | "q\u{301}" | false
  one      | "1"        | true
  zero     | "0"        | true
}

table Mark         | typed: Str | joins_letters: Bool | joins_digits: Bool {
  no_mark          | ""         | true                | true
  stop             | "."        | true                | false
  apostrophe       | "'"        | true                | false
  curly_apostrophe | "’"        | true                | false
  comma            | ","        | false               | true
  two_stops        | ".."       | false               | false
  hyphen           | "-"        | false               | false
  space            | " "        | false               | false
}

type Phrase = List<(Sign, Mark)> where 1 <= it.size <= 4

fn typed(phrase: Phrase) -> Text {
  phrase.map(((sign, mark)) => "{sign.typed}{mark.typed}").join("")
}

// Each word, as a list of its parts.
fn model_words(phrase: Phrase) -> List<List<Text>> {
  var spelled = ""
  for at, (sign, mark) in phrase {
    spelled.add(sign.typed)
    (next, _) = phrase.get(at + 1) else break
    if mark is :no_mark { continue }
    joins = if sign.is_digit { mark.joins_digits } else { mark.joins_letters }
    spelled.add(if joins and next.is_digit == sign.is_digit { "+" } else { " " })
  }

  spelled.split(' ').map(word => word.split('+').map(part => copy part))
}

fn model_finds(asked: Phrase, text: Phrase) -> Bool {
  there = model_words(text).flat_map(parts => parts + [parts.join("")])
  model_words(asked).all(parts => there.has(parts.join("")) or parts.all(part => there.has(part)))
}

// Each coin has one of the texts as its description and as its cited owner.
fn state_with(texts: [Text]) -> State {
  var state = State {}
  for number, text in texts {
    id = number.zero_pad(3)
    var provenance = Provenance(samples.period("ann", 1990, none))
    provenance.accept_claim(Period { claim_id: id, holder_id: none, span: years(1900, 1910) })
    state.coins.insert(id, Coin { description: text })
    state.provenances.insert(id, provenance)
    state.reviews.insert(id, :approved(id, Citation { owner: text, source: "a book" }))
  }

  state
}

// The numbers of the coins on all of a search's pages. Each page but the last has to be full.
fn numbers_found(state: State, take query: Search) -> List<Int?> {
  accounts = saved_state.fake_tx("ann", Moment.epoch(), 0).members
  var numbers = List<Int?>()
  loop {
    page = find(state, accounts, query)
    numbers.append(page.items.map(coin => coin.id.to_int()))
    query.cursor = page.next else return numbers
    expect page.items.size == query.limit and numbers.size < state.coins.size()
  }
}

type Limit = Int where 1 <= it <= 3

// A phrase is written as it's drawn, and then with each kind of mark in turn, so that there are
// many near matches.
test "a search finds just the coins that the model does, once each and in order" (
  drawn: [Phrase; 2],
  limit: Limit,
) {
  var phrases = List<Phrase>()
  for phrase in drawn {
    phrases.push(phrase)
    for mark in Mark.all { phrases.push(phrase.map(((sign, _)) => (sign, mark))) }
  }

  state = state_with(phrases.map(phrase => typed(phrase)))
  for asked in phrases {
    var expected = List<Int?>()
    for number, text in phrases {
      if model_finds(asked, text) { expected.push(number) }
    }

    by_q = Search { q: typed(asked), holder: none, limit }
    expect numbers_found(state, by_q) == expected
    expect numbers_found(state, Search { ..by_q, q: none, owner: some(typed(asked)) }) == expected
    expect numbers_found(state, Search { ..by_q, owner: some(none) }) == expected
  }
}

const invisible = default_ignorables()

fn default_ignorables() -> List<Char> {
  var chars = List<Char>()
  for code in 0..0xe1000 {
    if Char.of(u32(code)) is some(c) and unicode.is_default_ignorable(c) { chars.push(c) }
  }

  chars
}

// Whether `q` and then `owner` find a coin that has the text.
fn finds(asked: Text, text: Text) -> [Bool; 2] {
  state = state_with([text])
  [
    numbers_found(state, Search { q: asked, holder: none }).size == 1,
    numbers_found(state, Search { q: none, holder: none, owner: some(asked) }).size == 1,
  ]
}

fn check_invisible(c: Char, asked: Phrase, text: Phrase) {
  expected = [model_finds(asked, text); 2]
  expect finds(typed(asked), with_everywhere(c, typed(text))) == expected
  expect finds(with_everywhere(c, typed(asked)), typed(text)) == expected
}

// Puts the character even between a letter and its accent.
fn with_everywhere(c: Char, text: Str) -> Text {
  "{c}" + unicode.nfd(text).char_list().map(shown => "{shown}{c}").join("")
}

test "an invisible character changes no search, wherever it is" (
  pick: u16,
  phrase: Phrase,
  other_mark: Mark,
) {
  c = invisible[Int(pick) % invisible.size]
  check_invisible(c, phrase, phrase)
  check_invisible(c, phrase.map(((sign, _)) => (sign, other_mark)), phrase)
}

test "nor does any of the invisible characters" {
  for c in invisible {
    check_invisible(c, [(:e_acute, :no_mark), (:e, :space)], [(:e_acute, :stop), (:e, :stop)])
  }
}
