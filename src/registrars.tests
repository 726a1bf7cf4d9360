import tasks
import time { Date }
import server/scenarios { Reply, TestClient }
import ./samples { year }
import ./scene {
  Cast, claim_years, contest_year, history, is_frozen, refusal, register, registrar, set_up,
  sign_up, sign_up_in_public, with_server,
}

with scenarios

test "only a registrar can rule, and only once" {
  with_server(() => {
    (ann, bo, rita) = (sign_up_in_public("ann"), sign_up_in_public("bo"), registrar())
    coin = register(ann)
    dispute = claim_years(bo, coin, 1980, none).text_at("dispute")
    for party in [ann, bo] { expect scene.rule(party, dispute, "upheld").status() == 403 }
    expect is_frozen(ann, coin)

    expect scene.rule(rita, dispute, "dismissed").status() == 200
    expect refusal(scene.rule(rita, dispute, "upheld")) == "409 already_ruled"
    expect scene.rule(rita, "unknown", "upheld").status() == 404
    expect not is_frozen(ann, coin)
    expect history(ann, coin) == "gap ..1990-01-01, ann 1990-01-01.."
    expect bo.get("{coin}/disputes").text_at("disputes.0.decision") == "dismissed"
  })
}

test "an upheld claim takes only its own days" {
  with_server(() => {
    (ann, bo) = (sign_up_in_public("ann"), sign_up_in_public("bo"))
    coin = register(ann)
    _ = scene.rule(registrar(), claim_years(bo, coin, 1995, 2000).text_at("dispute"), "upheld")
    expect history(ann, coin)
      == "gap ..1990-01-01, ann 1990-01-01..1995-01-01, bo 1995-01-01..2000-01-01, ann 2000-01-01.."
    expect ann.get("/me/claims").int_at("claims.0.accepted.size") == 2
  })
}

test "two rival claims can be upheld in turn without overlapping" {
  with_server(() => {
    (ann, bo, cy) = (sign_up_in_public("ann"), sign_up_in_public("bo"), sign_up_in_public("cy"))
    (coin, rita) = (register(ann), registrar())
    first = claim_years(bo, coin, 1980, none).text_at("dispute")
    second = claim_years(cy, coin, 1970, 1985).text_at("dispute")
    _ = scene.rule(rita, first, "upheld")
    expect is_frozen(ann, coin)
    _ = scene.rule(rita, second, "upheld")
    expect history(ann, coin) == "gap ..1970-01-01, cy 1970-01-01..1985-01-01, bo 1985-01-01.."
  })
}

test "an upheld contest strikes a claim out, and filing it again needs another ruling" {
  with_server(() => {
    (ann, bo) = (sign_up("ann"), sign_up_in_public("bo"))
    coin = register(ann)
    _ = claim_years(bo, coin, 1950, 1960)
    _ = scene.rule(registrar(), contest_year(ann, coin, 1955).text_at("id"), "upheld")
    expect history(ann, coin) == "gap .."
    expect claim_years(bo, coin, 1951, 1960).text_at("status") == "disputed"
  })
}

test "of two rulings at once, one counts" {
  with_server(() => {
    (ann, bo, rita) = (sign_up_in_public("ann"), sign_up("bo"), registrar())
    coin = register(ann)
    dispute = claim_years(bo, coin, 1980, none).text_at("dispute")
    decisions = ["upheld", "dismissed"]
    statuses = simulate(
      only: [],
      () => tasks.map_index(2, i => scene.rule(rita, dispute, decisions[i]).status()),
    )
    expect statuses.sorted() == [200, 409]
    expect (history(ann, coin) == "gap ..") == (statuses[0] == 200)
  })
}

test "a registrar's queue has the open disputes, oldest first" {
  with_server(() => {
    (ann, bo, rita) = (sign_up("ann"), sign_up("bo"), registrar())
    ids = [1, 2, 3].map(_ => contest_year(bo, register(ann), 1990).text_at("id"))
    _ = scene.rule(rita, ids[1], "dismissed")
    queue = rita.get("/disputes")
    expect queue.int_at("disputes.size") == 2
    expect queue.text_at("disputes.0.id") == ids[0] and queue.text_at("disputes.1.id") == ids[2]
    expect bo.get("/disputes").status() == 403
  })
}

test "a case shows private names and evidence, to a registrar alone" {
  with_server(() => {
    (ann, bo, rita) = (sign_up("ann"), sign_up("bo"), registrar())
    coin = register(ann)
    conflict = claim_years(bo, coin, 1980, none).text_at("dispute")
    for party in [ann, bo] { expect party.get("/disputes/{conflict}").status() == 403 }

    case = rita.get("/disputes/{conflict}")
    expect case.text_at("claim.holder") == "bo"
      and case.text_at("claim.evidence") == "a sale catalog"
    expect case.int_at("rivals.size") == 1
    expect case.text_at("rivals.0.holder") == "ann"
      and case.text_at("rivals.0.evidence") == "an invoice"

    _ = scene.rule(rita, conflict, "dismissed")
    expect rita.get("/disputes/{conflict}").json_at("rivals") == case.json_at("rivals")

    contest = contest_year(bo, coin, 1990).text_at("id")
    _ = scene.rule(rita, contest, "dismissed")
    ruled = rita.get("/disputes/{contest}")
    expect ruled.text_at("opened_by") == "bo" and ruled.text_at("claim.holder") == "ann"
    expect ruled.text_at("contest_reason") == "the invoice is forged"
    expect ruled.text_at("ruled_by") == "rita"
      and ruled.text_at("ruling_reason") == "the papers settle it"
  })
}

test "a case doesn't list the buyers of a coin as their seller's rivals" {
  with_server(() => {
    (ann, bo, cy, rita) = (sign_up("ann"), sign_up("bo"), sign_up("cy"), registrar())
    coin = register(ann)
    scene.sell(ann, coin, bo)

    contest = contest_year(cy, coin, 1995).text_at("id")
    expect rita.get("/disputes/{contest}").json_at("rivals") == "[]"

    _ = claim_years(cy, coin, 1995, 2000)
    case = rita.get("/disputes/{contest}")
    expect case.int_at("rivals.size") == 1 and case.text_at("rivals.0.holder") == "cy"
  })
}

test "a case lists each rival once, the accepted ones first, even after it's dismissed" {
  with_server(() => {
    Cast { bo, di, rita, coin, .. } = set_up()
    _ = scene.rule(rita, claim_years(bo, coin, 1995, 2000).text_at("dispute"), "upheld")
    _ = scene.approve(rita, scene.cite_farouk(bo, coin))
    _ = claim_years(sign_up("pat"), coin, 1985, 1991)
    dispute = claim_years(di, coin, 1940, 2005).text_at("dispute")

    case = rita.get("/disputes/{dispute}")
    expect case.int_at("rivals.size") == 4 and case.text_at("rivals.0.owner") == "King Farouk"
    expect [1, 2, 3].map(at => case.text_at("rivals.{at}.holder")) == ["ann", "bo", "pat"]
    expect [0, 1, 2, 3].map(at => case.int_at("rivals.{at}.accepted.size")) == [1, 2, 1, 0]

    expect scene.rule(rita, dispute, "dismissed").status() == 200
    expect rita.get("/disputes/{dispute}").json_at("rivals") == case.json_at("rivals")
  })
}

test "a dismissed claim that's filed again is judged afresh, and is the first one's rival" {
  with_server(() => {
    Cast { bo, di, rita, coin, .. } = set_up()
    dis_dispute = claim_years(di, coin, 1980, 1995).text_at("dispute")
    bos_dispute = claim_years(bo, coin, 1980, 1985).text_at("dispute")
    for id in [dis_dispute, bos_dispute] {
      expect scene.rule(rita, id, "dismissed").status() == 200
    }

    again = claim_years(bo, coin, 1980, 1985)
    expect again.text_at("status") == "accepted" and again.json_at("dispute") == "null"
    own = bo.get("/me/claims")
    expect own.int_at("claims.size") == 2 and own.json_at("claims.0.accepted") == "[]"

    case = rita.get("/disputes/{bos_dispute}")
    expect case.int_at("rivals.size") == 1 and case.text_at("rivals.0.id") == again.text_at("id")
  })
}

test "a case shows the days that were struck out, and the coin's other open disputes" {
  with_server(() => {
    (ann, bo, cy, rita) = (sign_up("ann"), sign_up("bo"), sign_up("cy"), registrar())
    coin = register(ann)
    _ = claim_years(cy, coin, 1950, 1960)
    a = contest_year(ann, coin, 1955).text_at("id")
    _ = scene.rule(rita, a, "upheld")
    b = claim_years(cy, coin, 1955, 1965).text_at("dispute")
    c = contest_year(bo, coin, 2000).text_at("id")

    (case_a, case_b, case_c) =
      (rita.get("/disputes/{a}"), rita.get("/disputes/{b}"), rita.get("/disputes/{c}"))
    expect case_b.json_at("rivals") == "[]"
    expect case_b.json_at("struck")
      == `[{"from":"1950-01-01","to":"1960-01-01","dispute":"A"}]`.replace("A", a)
    expect case_b.json_at("other_open") == json.encode([c])
    expect case_c.json_at("struck") == "[]" and case_c.json_at("other_open") == json.encode([b])
    expect case_a.json_at("struck") == "[]" and case_a.json_at("other_open") == json.encode([b, c])

    _ = scene.rule(rita, c, "dismissed")
    expect rita.get("/disputes/{b}").json_at("other_open") == "[]"
  })
}

// ## Every case, against a plain record of the rulings

type Year = Int where 1985 <= it <= 1993

// A claim that doesn't end after it begins runs up to the present.
type Action = file(from: Year, to: Year) | contest(Year)

// After the request, Rita may rule on any one of the open disputes.
data Step { action: Action, ruling: (u8, Decision)? }
type Steps = List<Step> where it.size <= 12

data Stretch { from: Date, to: Date?, dispute: Text? }
Stretch is Json { writes_null = true }

fn Stretch.years(self) -> Set<Int> {
  var years = Set<Int>()
  for number in 1985..=1993 {
    if @from <= year(number) < (@to else year(1994)) { years.add(number) }
  }

  years
}

fn stretches(list: Str) -> List<Stretch> { json.decode<List<Stretch>>(list) }

// The stretches by which a case's rivals are found.
fn stretches_at_stake(case: Reply) -> List<Stretch> {
  if case.text_at("dispute.kind") == "conflict" and case.json_at("dispute.decision") != `"upheld"` {
    stretches("[{case.json_at("claim.claimed")}]")
  } else {
    stretches(case.json_at("claim.accepted"))
  }
}

data Docket { all_ids: List<Text> = [], open_ids: List<Text> = [], struck: List<Stretch> = [] }

fn Docket.send(edit self, action: Action, collector: TestClient, rita: TestClient, coin: Str) {
  opened = match action {
    :file(from, to) => json.parse(
      claim_years(collector, coin, from, if from < to { to } else { none }).body
    )
      .at("dispute")
      .opt_text()
    :contest(held_in) => json.parse(contest_year(collector, coin, held_in).body).at("id").opt_text()
  }

  id: Text = opened else return
  @all_ids.push(id)
  @open_ids.push(id)

  // Nothing is held back for a reason that its case doesn't show.
  if action is :file(from, to) and from < to {
    case = rita.get("/disputes/{id}")
    expect case.int_at("rivals.size") > 0 or case.int_at("struck.size") > 0
  }
}

fn Docket.decide(edit self, rita: TestClient, pick: Int, decision: Decision) {
  if @open_ids.is_empty() { return }
  id = @open_ids.remove(pick % @open_ids.size)
  case = rita.get("/disputes/{id}")
  expect scene.rule(rita, id, decision.name).status() == 200
  if case.text_at("dispute.kind") == "contest" and decision is :upheld {
    for lost in stretches_at_stake(case).sorted_by(stretch => stretch.from) {
      @struck.push(Stretch { ..lost, dispute: id })
    }
  }
}

fn check_cases(steps: [Step]) {
  with_server(() => {
    (coin, rita) = (register(sign_up("ann")), registrar())
    var docket = Docket {}
    for number, step in steps {
      docket.send(step.action, sign_up("collector{number}"), rita, coin)
      if step.ruling is some((pick, decision)) { docket.decide(rita, pick, decision) }
    }

    for id in docket.all_ids {
      case = rita.get("/disputes/{id}")
      days = stretches_at_stake(case)
      struck = docket.struck.filter(lost => days.any(own => own.years().has_any(lost.years())))
      expect case.json_at("struck") == json.encode(struck)
      expect case.json_at("other_open") == json.encode(docket.open_ids.filter(other => other != id))
    }
  })
}

test "every case lists just the strikes on its days, and the other open disputes" (steps: Steps) {
  set_time_limit(2m)
  check_cases(steps)
}

test "a claim that was split and then struck out is listed by its parts, before later strikes" {
  upheld: (u8, Decision) = (0, :upheld)
  check_cases([
    Step { action: :file(1985, 1987), ruling: none },
    Step { action: :file(1991, 1992), ruling: upheld },
    Step { action: :contest(1990), ruling: upheld },
    Step { action: :contest(1985), ruling: upheld },
    Step { action: :file(1991, 1992), ruling: (0, :dismissed) },
    Step { action: :file(1986, 1993), ruling: each(none, upheld, (0, :dismissed)) },
  ])
}
