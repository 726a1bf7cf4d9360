// Tests of which names are allowed, and which are taken.
import tasks
import unicode
import server/members
import server/rules
import server/saved_state
import server/scenarios { anonymous }
import ./main
import ./scene { refusal, try_sign_up, with_server }
import ./state { database }

with scenarios

test "nobody can sign up as an email address, since sellers would trust it" {
  with_server(() => {
    login = `{"name":"ann@example.com","password":"a long password"}`
    expect refusal(anonymous().post("/join", login)) == "400 bad_name"
    expect anonymous().post("/login", login).status() == 401
  })
}

test "nobody can join under a name that passes for another in a different script or spacing" {
  with_server(() => {
    for name in ["ann", "a b", "Kim"] { _ = scene.sign_up(name) }

    // A Cyrillic a, full-width letters, two spaces and the kelvin sign.
    for name in ["\u{430}nn", "ａｎｎ", "a  b", "\u{212a}im"] {
      reply = try_sign_up(name)
      expect reply.status() == 400 and reply.text_at("error") == "bad_name"
    }

    for name in ["Müller", "Łukasz", "O'Neil-Smith Jr.", "A & B", "Re\u{301}my"] {
      expect try_sign_up(name).status() == 201
    }
  })
}

// Every character that a name may have, written out.
const alphabet = """
  ABCDEFGHIJKLMNOPQRSTUVWXYZabcdefghijklmnopqrstuvwxyz0123456789 .'-_&
  ÀÁÂÃÄÅÆÇÈÉÊËÌÍÎÏÐÑÒÓÔÕÖØÙÚÛÜÝÞßàáâãäåæçèéêëìíîïðñòóôõöøùúûüýþÿ
  ĀāĂăĄąĆćĈĉĊċČčĎďĐđĒēĔĕĖėĘęĚěĜĝĞğĠġĢģĤĥĦħĨĩĪīĬĭĮįİıĲĳĴĵĶķĸĹĺĻļĽľĿ
  ŀŁłŃńŅņŇňŉŊŋŌōŎŏŐőŒœŔŕŖŗŘřŚśŜŝŞşŠšŢţŤťŦŧŨũŪūŬŭŮůŰűŲųŴŵŶŷŸŹźŻżŽžſ
  """.replace("\n", "")

// The digits keep an accent from finding a letter, and a capital from taking its small one's name.
fn check_character(c: Char) {
  reply = try_sign_up("{Int(c)}{c}0")
  expect reply.status() == if alphabet.contains("{c}") { 201 } else { 400 }
  if reply.status() == 400 { expect reply.text_at("error") == "bad_name" }
}

test "a new name may have just the characters of the alphabet" (c: Char) {
  with_server(() => check_character(c))
}

test "each character in or near the alphabet is judged rightly" {
  with_server(() => {
    for code in 0..0x190 {
      check_character(Char.of(u32(code)) else panic("that's a character"))
    }
  })
}

test "a letter with a separate accent is the same as the combined one" {
  with_server(() => {
    for c in alphabet.chars {
      name = "{Int(c)}{c}0"
      expect try_sign_up(unicode.nfd(name)).status() == 201
      expect refusal(try_sign_up(name)) == "409 taken"
    }

    // This fits in 64 bytes only once it's combined.
    longest = "e\u{301}".repeat(32)
    expect try_sign_up(longest).text_at("name") == "é".repeat(32)
    expect scene.try_log_in(longest, "{longest} password").status() == 200

    // These combine into no letter, or into one that's outside the alphabet.
    for name in ["q\u{301}", "e\u{301}\u{301}", "u\u{308}\u{304}", "s\u{326}", "\u{301}e"] {
      expect refusal(try_sign_up(name)) == "400 bad_name"
    }
  })
}

test "a name with ß or ſ is recognized in capitals, whichever spelling the account has" {
  with_server(() => {
    ann = scene.sign_up("ann")
    coin = scene.register(ann)
    for name in ["Strauß", "WEISS", "ſam"] { expect try_sign_up(name).status() == 201 }
    if each(false, true) {
      scenarios.kill()
      scenarios.start([])
    }

    for name in ["STRAUSS", "Weiß", "SAM"] {
      expect refusal(scene.cite(ann, coin, name, "1944", "1954")) == "409 owner_has_account"
      expect refusal(try_sign_up(name)) == "409 taken"

      // Only the account's own spelling logs in, or is offered a coin.
      expect scene.try_log_in(name, "{name} password").status() == 401
      expect refusal(scene.offer(ann, coin, name)) == "404 no_such_buyer"
    }

    expect scene.try_log_in("STRAUSS", "Strauß password").status() == 401
    for name in ["Yıldız", "YILDIZ", "René", "Rene"] { expect try_sign_up(name).status() == 201 }
  })
}

test "no account's name can be cited in capitals, whatever letter it has" {
  with_server(() => {
    ann = scene.sign_up("ann")
    coin = scene.register(ann)
    for c in alphabet.chars {
      name = "{Int(c)}{c}0"
      expect try_sign_up(name).status() == 201
      if c == 'ı' { continue }  // Its capital is I, which belongs to i.
      cited = scene.cite(ann, coin, unicode.upper(name), "1944", "1954")
      expect refusal(cited) == "409 owner_has_account"
    }
  })
}

// Two names are the same if their letters have the same `plain` spelling.
table Letter       | typed: Str | plain: Str {
  s                | "s"        | "s"
  capital_s        | "S"        | "s"
  long_s           | "ſ"        | "s"
  sharp_s          | "ß"        | "ss"
  double_s         | "SS"       | "ss"
  i                | "i"        | "i"
  capital_i        | "I"        | "i"
  dotless_i        | "ı"        | "ı"
  dotted_capital_i | "İ"        | "İ"
}

type Name = List<Letter> where 1 <= it.size <= 2

test "a name is refused, for joining and citing, just if an account has it in some spelling" (
  spellings: [Name; 6],
) {
  with_server(() => {
    ann = scene.sign_up("ann")
    coin = scene.register(ann)
    var taken = Set<Text>()
    for letters in spellings {
      name = letters.map(letter => letter.typed).join("")
      cited = scene.cite(ann, coin, name, "1944", "1954")
      joined = try_sign_up(name)
      if taken.add(letters.map(letter => letter.plain).join("")) {
        expect cited.status() == 201 and joined.status() == 201
      } else {
        expect refusal(cited) == "409 owner_has_account" and refusal(joined) == "409 taken"
      }
    }
  })
}

test "of three who join at once under spellings of one name, one gets it" {
  with_server(() => {
    spellings: List<Text> = ["Strauß", "STRAUSS", "ſtrauss"]
    replies = simulate(only: [], () => tasks.map(spellings, name => try_sign_up(name)))
    expect replies.map(reply => reply.status()).sorted() == [201, 409, 409]
  })
}

// Adds a collector whom /join would now refuse, as an earlier build could.
fn add_ivan() {
  with saved_state.Store = database.open() {
    password = members.hash_password("Иван password", database)
    database.change(rules.no_caller(), (_, tx) => {
      _ = members.add_account(edit tx, "Иван", password, database)
    })
  }
}

fn either_build() -> u8 {
  if Env.get("BUILD") != "old" { return main.main() }
  add_ivan() catch _ { return 1 }
  0
}

test "a collector whose name is older than the alphabet can still log in and buy a coin" {
  scenarios.run(either_build, () => {
    scenarios.send_sigterm()
    expect scenarios.run_command("BUILD=old").exit_code == 0
    scenarios.start([])

    (ann, ivan) = (scene.sign_up("ann"), scene.log_in("Иван"))
    coin = scene.register(ann)
    scene.sell(ann, coin, ivan)
    expect refusal(try_sign_up("Иван")) == "400 bad_name"
  })
}

test "a registrar's name is taken in every spelling, even after a start on a full disk" {
  with_server(() => {
    ann = scene.sign_up("ann")
    coin = scene.register(ann)
    scenarios.start(["REGISTRAR_NAME=Weiß", "REGISTRAR_PASSWORD=Weiß password"])
    if each(false, true) {
      scenarios.set_disk_fault(:full, optional: true)
      scenarios.start([])
      expect ann.get(coin).status() == 200
      scenarios.set_disk_fault(:ok)
    }

    expect refusal(scene.cite(ann, coin, "WEISS", "1944", "1954")) == "409 owner_has_account"
    expect refusal(try_sign_up("WEISS")) == "409 taken"
  })
}

test "a cited ligature counts as its letters, but a soft hyphen gets past an account's name" {
  with_server(() => {
    ann = scene.sign_up("ann")
    coin = scene.register(ann)
    for name in ["Griffin", "pat"] { _ = scene.sign_up(name) }
    expect refusal(scene.cite(ann, coin, "Gri\u{fb03}n", "1944", "1954")) == "409 owner_has_account"
    expect scene.cite(ann, coin, "p\u{ad}at", "1944", "1954").status() == 201
  })
}

test "a start can add the registrar STRAUSS beside the collector Strauß" {
  with_server(() => {
    collector = scene.sign_up("Strauß")
    scenarios.start(["REGISTRAR_NAME=STRAUSS", "REGISTRAR_PASSWORD=STRAUSS password"])
    expect scene.log_in("STRAUSS").get("/disputes").status() == 200
    expect collector.get("/disputes").status() == 403
  })
}

test "whatever fails, a name is taken just if its account was saved" {
  set_time_limit(2m)
  with_server(() => {
    ann = scene.sign_up("ann")
    coin = scene.register(ann)
    _ = scene.sign_up("Weiß")
    joined = simulate(() => try_sign_up("Strauß"))

    is_saved = scene.try_log_in("Strauß", "Strauß password").status() == 200
    if joined.end is :status(201) { expect is_saved }
    expect scene.cite(ann, coin, "STRAUSS", "1944", "1954").status()
      == if is_saved { 409 } else { 201 }
    expect refusal(try_sign_up("WEISS")) == "409 taken"
  })
}
