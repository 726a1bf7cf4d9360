import server/scenarios { TestClient }
import ./scene { Cast, contest_year, offer, register, set_up, with_server }

with scenarios

test "a page has 50 items, unless a limit from 1 to 100 is sent" {
  with_server(() => {
    Cast { ann, bo, di, rita, coin } = set_up()
    coins = [coin] + List.filled_by(50, _ => register(ann))
    for offered in coins { expect offer(ann, offered, "bo").status() == 204 }
    for contested in coins { expect contest_year(di, contested, 1995).status() == 201 }

    lists: List<(TestClient, Text, Text)> = [
      (di, "/coins?", "coins"),
      (di, "/coins?holder=ann&", "coins"),
      (ann, "/me/claims?", "claims"),
      (bo, "/me/offers?", "offers"),
      (rita, "/disputes?", "disputes"),
    ]
    for (reader, path, items) in lists {
      first = reader.get(path)
      second = reader.get("{path}cursor={first.text_at("next")}")
      expect first.int_at("{items}.size") == 50
      expect second.int_at("{items}.size") == 1 and second.json_at("next") == "null"
      expect second.json_at("{items}.0") == reader.get("{path}limit=100").json_at("{items}.50")
      for limit in [0, 101] { expect reader.get("{path}limit={limit}").status() == 400 }
    }
  })
}
