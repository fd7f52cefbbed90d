// The standings, and what leaving and joining again does to them.
import server/scenarios { anonymous }
import ./helpers {
  enter, house_rulebook, leave, nearest, no_rules, pass_night, places, shown, with_server,
}

test "a night that ignored everyone stays in the standings for seven nights" with scenarios {
  with_server(() => {
    house_rules = house_rulebook()
    expect anonymous().get("/standings").body == `{"nights":[],"house_score":null,"standings":[]}`
    (ann, _) = (enter("ann", no_rules), enter("bo", nearest))
    pass_night()
    expect ann.put("/rulebook", house_rules).status() == 200
    for _ in 0..6 { pass_night() }
    expect places(anonymous().get("/standings"), "standings") == ["1 bo", "2 ann"]

    pass_night()
    league = anonymous().get("/standings")
    expect places(league, "standings") == ["1 ann", "2 bo"]
    expect league.int_at("nights.size") == 7 and league.text_at("nights.6") == "2027-03-02"
    expect league.json_at("standings.0.score") == league.json_at("house_score")
  })
}

// Returns each row's rank, name and number of nights.
fn standings_with_nights() -> List<Text> {
  shown(anonymous().get("/standings"), "standings", "nights_played")
}

// Ann ignores every call for two nights, leaves, and plays a third with Bo's rule under this name.
fn shed_two_bad_nights(new_name: Str) {
  (ann, _) = (enter("ann", no_rules), enter("bo", nearest))
  for _ in 0..2 { pass_night() }
  expect leave(ann).status() == 204
  _ = enter(new_name, nearest)
  pass_night()
}

test "leaving and joining again doesn't put Ann first, under any name" with scenarios {
  new_name = each("ann", "anna")
  with_server(() => {
    shed_two_bad_nights(new_name)
    expect standings_with_nights() == ["1 bo 3", "2 {new_name} 1"]
    league = anonymous().get("/standings")
    expect league.int_at("standings.1.penalty") < league.int_at("standings.0.penalty")
  })
}

test "someone who has come back draws level after seven nights" with scenarios {
  with_server(() => {
    shed_two_bad_nights("ann")
    for _ in 4..=8 { pass_night() }
    expect standings_with_nights() == ["1 bo 7", "2 ann 6"]

    pass_night()
    expect standings_with_nights() == ["1 ann 7", "1 bo 7"]
    league = anonymous().get("/standings")
    expect league.int_at("standings.0.penalty") == league.int_at("standings.1.penalty")
  })
}
