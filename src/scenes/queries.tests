// A query parameter that a route doesn't take is refused.
import server/scenarios { anonymous }
import ./helpers { Typo, is_refusal_of, names_field, nearest, sign_up, with_server }

test "a mistaken query is refused by name, and uses no practice day" with scenarios {
  with_server(() => {
    ann = sign_up("ann")
    mistakes = [("days=7", "days"), ("Day=7", "Day"), ("day=7&x=1", "x")]
    for attempt in 0..31 {
      (query, name) = mistakes[attempt % 3]
      expect is_refusal_of(ann.post("/practice?{query}", nearest), name)
    }

    for _ in 0..30 { expect ann.post("/practice", nearest).status() == 200 }
  })
}

test "no parameter is ignored, wherever it stands in the query" (typo: Typo, value: Text)
    with scenarios {
  with_server(() => {
    ann = sign_up("ann")
    routes = [("POST", "/practice", "day=7", "day"), ("GET", "/nights", "limit=1", "from")]
    for (method, path, good, meant) in routes {
      name = typo.made_in(meant)
      if name is "" | "day" | "from" | "limit" { continue }
      bad = "{name.percent_encode()}={value.percent_encode()}"
      for query in ["{bad}", "{good}&{bad}", "{bad}&{good}"] {
        reply = ann.call(method, "{path}?{query}", if method == "POST" { nearest } else { "" })
        expect is_refusal_of(reply, name)
      }
    }
  })
}

test "a bad value or body is named before an unknown parameter" with scenarios {
  with_server(() => {
    expect names_field(anonymous().get("/nights?limit=0&x=1"), "limit")
    expect names_field(sign_up("ann").post("/practice?x=1", `{"periods":[]}`), "periods")
  })
}
