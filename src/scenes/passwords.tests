// Changing a password.
import sim
import tasks
import server/scenarios { anonymous, as_user, power_loss, start, wait }
import ./helpers {
  Typo, body_of, change_password, compare_rules, doors_code, emptiest, enter, first_password,
  is_forbidden, is_refusal_of, leave, log_in, nearest, now, pass_night, second_password, sign_up,
  ten_days, try_join, try_login, with_join_code, with_server, wrong_password,
}

test "a new password ends the old one and every older token, and keeps all else" with scenarios {
  with_join_code(doors_code, () => {
    ann = as_user("ann").with_login(try_join("ann", doors_code))
    bo = as_user("bo").with_login(try_join("bo", doors_code))
    older = [ann, log_in("ann")]
    for player in [ann, bo] { expect player.put("/rulebook", nearest).status() == 200 }
    pass_night()
    paths = ["/rulebook", "/nights/2027-03-01/report", "/standings"]
    pages = paths.map(path => ann.get(path).body)

    expect change_password(anonymous(), first_password, second_password).status() == 401
    expect is_forbidden(change_password(ann, wrong_password, second_password), "bad_password")
    expect change_password(ann, first_password, "short").status() == 400
    expect ann.put("/password", "").status() == 400
    only_old = ann.put("/password", body_of([("password", first_password)]))
    only_new = ann.put("/password", body_of([("new_password", second_password)]))
    expect is_refusal_of(only_old, "new_password") and is_refusal_of(only_new, "password")

    expect older.all(player => player.get("/rulebook").status() == 200)
    expect try_login("ann", second_password).status() == 401

    changed = change_password(ann, first_password, second_password)
    expect changed.status() == 200
    newer = as_user("ann").with_login(changed)
    for _ in 0..2 {
      expect older.all(player => player.get("/rulebook").status() == 401)
      expect try_login("ann", first_password).status() == 401
      for player in [newer, as_user("ann").with_login(try_login("ann", second_password))] {
        expect paths.map(path => player.get(path).body) == pages
      }

      expect bo.get("/rulebook").status() == 200
      power_loss()
      start([])
    }
  })
}

test "a new password doesn't give back any practice days" with scenarios {
  with_server(() => {
    ann = sign_up("ann")
    for _ in 0..2 { expect compare_rules(ann, nearest, ten_days).status() == 200 }
    newer = as_user("ann").with_login(change_password(ann, first_password, second_password))
    expect [1, 2].map(_ => compare_rules(newer, nearest, ten_days).status()) == [200, 429]
  })
}

test "a new password is checked before the old one is" with scenarios {
  with_server(() => {
    expect change_password(sign_up("ann"), wrong_password, "short").status() == 400
  })
}

fn expect_same_verdict_as_joining(name: Str, password: Str) {
  joined = try_join(name, password: password)
  if joined.status() == 200 {
    expect as_user("ann").with_login(joined).delete("/me").status() == 204
  }

  ann = as_user("ann").with_login(try_join(name))
  changed = change_password(ann, first_password, password)
  expect changed.status() == joined.status()
  current = if changed.status() == 200 { as_user("ann").with_login(changed) } else { ann }
  expect current.delete("/me").status() == 204
}

test "a new password is refused just when joining would refuse it" (drawn: Text, typo: Typo)
    with scenarios {
  with_server(() => {
    longest = "ab".repeat(2048)
    edges: List<Text> = ["", "ééééééé", "éééééééé", "password", "        ", longest, "{longest}c"]
    for password in edges + [drawn, typo.made_in("anneliese")] {
      expect_same_verdict_as_joining("anneliese", password)
    }
  })
}

test "a player's name can't become their password, in any spelling that joining refuses"
    with scenarios {
  spellings = [
    ("Anneliese", "aNNELIESE"),
    ("anneliese", " anneliese\t"),
    ("anneliese", "anneliese\u{a0}"),
    ("anneliese", "anneliese\u{0}"),
    ("anneliese", "ａnneliese"),
    ("anne liese", "anne  liese"),
    ("élodie-marie", "E\u{301}lodie-marie"),
    ("straße123", "STRASSE123"),
    ("οδυσσευς", "ΟΔΥΣΣΕΥΣ"),
    ("ann", "ann     "),
  ]

  with_server(
    () => for (name, password) in spellings { expect_same_verdict_as_joining(name, password) }
  )
}

test "guesses at a password are slowed down, and share their count with leaving" with scenarios {
  is_leaving = [each(false, true), each(false, true)]
  with_server(() => {
    ann = sign_up("ann")
    wait(11m)
    started = now()
    statuses = List.filled_by(11, guess => {
      if is_leaving[guess % 2] { return leave(ann, wrong_password, :form).status() }
      change_password(ann, wrong_password, second_password).status()
    })

    // The first five are answered at once, and the next five 1.5 s apart.
    expect statuses == List.filled(10, 403) + [429] and now() - started >= 7.5s
    wait(30s)
    expect change_password(ann, first_password, second_password).status() == 200
  })
}

test "a thief who logs in, or changes the password, at the same time keeps no way in beside Ann's"
    with scenarios {
  with_server(() => {
    (ann, thief) = (enter("ann", nearest), log_in("ann"))
    replies = simulate(only: [], () => tasks.map_index(3, index => {
      wait(Duration.from_ms(Sim.below(100)))
      match index {
        0 => change_password(ann, first_password, second_password)
        1 => change_password(thief, first_password, "the thief's own")
        else => try_login("ann", first_password)
      }
    }))

    winner = replies[..2].find_where(reply => reply.status() == 200) else panic("one is first")
    expect replies[1 - winner].status() != 200
    for index, password in [second_password, "the thief's own", first_password] {
      expected = if index == winner { 200 } else { 401 }
      expect try_login("ann", password).status() == expected
      if replies[index].status() == 200 {
        expect as_user("ann").with_login(replies[index]).get("/rulebook").status() == expected
      }
    }

    expect [ann, thief].all(player => player.get("/rulebook").status() == 401)
  })
}

test "a request that's held open across a change of password is refused" with scenarios {
  // The library answers 503, with nothing done, to a slow change whose session has ended.
  (method, path, body, status) = each(
    ("PUT", "/rulebook", "{emptiest}", 503),
    ("POST", "/compare", "\{\"rulebook\":{emptiest},\"days\":[1]}", 401),
    ("DELETE", "/me", "\{\"reason\":\"theft\"}", 503),
  )

  with_server(() => {
    (ann, thief) = (enter("ann", nearest), log_in("ann").with_slow_body(10s))
    (held, changed) = tasks.all(
      () => thief.call(method, path, body),
      () => {
        wait(2s)
        change_password(ann, first_password, second_password)
      },
    )

    expect held.status() == status
    expect as_user("ann").with_login(changed).get("/rulebook").contains("nearest")
  })
}

test "whatever fails during a change of password, it's made wholly or not at all" with scenarios {
  set_time_limit(5m)
  with_server(() => {
    ann = enter("ann", nearest)
    reply = simulate(() => change_password(ann, first_password, second_password))
    power_loss()
    start([])

    is_changed = try_login("ann", second_password).status() == 200
    if reply.end is :status(200) { expect is_changed }
    older = if is_changed { 401 } else { 200 }
    expect try_login("ann", first_password).status() == older
    expect ann.get("/rulebook").status() == older
  })
}
