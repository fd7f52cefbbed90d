// Submitting a rulebook, and reading it back.
import server/scenarios { kill, start, stored_rows, wait }
import ./helpers { emptiest, enter, names_field, nearest, sign_up, titled, with_server }

test "the newest rulebook is kept, and survives a crash" with scenarios {
  with_server(() => {
    ann = sign_up("ann")
    expect ann.get("/rulebook").status() == 404
    expect ann.put("/rulebook", nearest).text_at("plays_from") == "2027-03-01"
    expect ann.put("/rulebook", emptiest).status() == 200

    kill()
    start([])
    expect ann.get("/rulebook").text_at("rulebook.periods.0.rules.0.pick") == "emptiest"
  })
}

test "a player can't make the server keep a reply for each submission" with scenarios {
  with_server(() => {
    ann = enter("ann", emptiest)
    wait(10s)
    rows = stored_rows().size
    for attempt in 0..20 {
      keyed = ann.with_header("idempotency-key", "attempt-{attempt}")
      expect keyed.put("/rulebook", nearest).status() == 200
    }

    expect stored_rows().size == rows
  })
}

test "a rule that asks about what no sensor shows is refused, and the old rules stay"
    with scenarios {
  with_server(() => {
    ann = enter("ann", emptiest)
    peeking = nearest.replace(`"pick"`, `"calls":{"people_waiting":3},"pick"`)
    refusal = ann.put("/rulebook", peeking)
    expect refusal.status() == 400 and refusal.contains("people_waiting")
    expect ann.get("/rulebook").contains("emptiest")
  })
}

// Returns a rulebook whose periods start a minute apart, and each have these fields.
fn with_periods(count: Size, fields: Str) -> Text {
  periods = List.filled_by(count, minute => "\{\"from\":\"07:{minute.zero_pad(2)}\",{fields}}")
  "\{\"periods\":[{periods.join(",")}]}"
}

fn with_rules(count: Size) -> Text {
  with_periods(1, "\"rules\":[{List.filled(count, `{"pick":"nearest"}`).join(",")}]")
}

test "a rulebook is taken up to each of its limits, and past one is refused by field"
    with scenarios {
  with_server(() => {
    ann = sign_up("ann")
    for rulebook in [titled("é".repeat(100)), with_periods(24, `"rules":[]`), with_rules(16)] {
      expect ann.put("/rulebook", rulebook).status() == 200
    }

    refused = [
      (titled("é".repeat(101)), "title"),
      (titled("x".repeat(201)), "title"),
      (with_periods(25, `"rules":[]`), "periods"),
      (with_rules(17), "periods[0].rules"),
      (with_periods(1, `"cars":[{},{},{}],"rules":[]`), "periods[0].cars"),
    ]
    for (rulebook, field) in refused { expect names_field(ann.put("/rulebook", rulebook), field) }
  })
}

test "a rulebook may take 256 KiB, and not a byte more" with scenarios {
  with_server(() => {
    ann = sign_up("ann")
    expect ann.put("/rulebook", nearest.pad_end(262_144)).status() == 200
    refusal = ann.put("/rulebook", nearest.pad_end(262_145))
    expect refusal.status() == 413 and refusal.text_at("error") == "too_large"
  })
}
