// Submitting a rulebook, and reading it back.
import server/scenarios { kill, start, stored_rows, wait }
import ./helpers { emptiest, enter, nearest, sign_up, with_server }

test "the newest rulebook is kept, and survives a crash" with scenarios {
  with_server(() => {
    ann = sign_up("ann")
    expect ann.get("/rulebook").status() == 404
    expect ann.put("/rulebook", nearest).text_at("plays_from") == "2027-03-01"
    expect ann.put("/rulebook", emptiest).status() == 200

    kill()
    start([])
    expect ann.get("/rulebook").text_at("rulebook.periods.0.rules.0.pick") == "emptiest"
  })
}

test "a player can't make the server keep a reply for each submission" with scenarios {
  with_server(() => {
    ann = enter("ann", emptiest)
    wait(10s)
    rows = stored_rows().size
    for attempt in 0..20 {
      keyed = ann.with_header("idempotency-key", "attempt-{attempt}")
      expect keyed.put("/rulebook", nearest).status() == 200
    }

    expect stored_rows().size == rows
  })
}

test "a rule that asks about what no sensor shows is refused, and the old rules stay"
    with scenarios {
  with_server(() => {
    ann = enter("ann", emptiest)
    peeking = nearest.replace(`"pick"`, `"calls":{"people_waiting":3},"pick"`)
    refusal = ann.put("/rulebook", peeking)
    expect refusal.status() == 400 and refusal.contains("people_waiting")
    expect ann.get("/rulebook").contains("emptiest")
  })
}
