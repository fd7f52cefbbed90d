// The code that keeps strangers from joining.
import tasks
import server/scenarios {
  Reply, anonymous, as_user, checkpoint, count_files_containing, count_writes_containing, start,
  start_command, stored_rows, wait,
}
import ../main
import ./helpers {
  Typo, credentials, doors_code, is_wrong_code, log_in, nearest, pass_night, try_join,
  with_join_code, with_server,
}

test "only the exact join code makes an account, or tells that a name is taken" with scenarios {
  with_join_code(doors_code, () => {
    expect is_wrong_code(try_join("ann"))
    for code in ["", "mind-the-doors-202", "mind-the-doors-20277", "Mind-the-doors-2027"] {
      expect is_wrong_code(try_join("ann", code))
    }

    joined = try_join("ann", doors_code)
    expect joined.status() == 200
    expect as_user("ann").with_login(joined).put("/rulebook", nearest).status() == 200

    expect is_wrong_code(try_join("ann", "mind-the-doors-2026"))
    expect try_join("ann", doors_code).status() == 409
  })
}

test "a new join code keeps out the old one, and does nothing to members" with scenarios {
  with_join_code(doors_code, () => {
    ann = as_user("ann").with_login(try_join("ann", doors_code))
    start(["JOIN_CODE=stand-clear-2028"])
    expect ann.put("/rulebook", nearest).status() == 200
    expect log_in("ann").get("/rulebook").status() == 200
    expect is_wrong_code(try_join("bo", doors_code))
    expect try_join("bo", "stand-clear-2028").status() == 200
  })
}

test "a join code of under 16 bytes stops the service before it opens its data" with scenarios {
  code = each("", "stand-clear-202", "ééééééé!")
  scenarios.run(main.main, autostart: false, () => {
    server = start_command("JOIN_CODE={code} DATA=data")
    expect server.wait_for_exit(10s) == 2 and server.stderr().contains("JOIN_CODE")
    expect code.is_empty() or not server.stderr().contains(code)
    expect count_files_containing("") == 0

    // These eight letters take 16 bytes.
    start(["JOIN_CODE=éééééééé"])
    expect try_join("ann", "éééééééé").status() == 200 and count_files_containing("") > 0
  })
}

test "no other code adds or changes a row" (typos: List<Typo>) with scenarios {
  with_join_code(doors_code, () => {
    expect try_join("ann", doors_code).status() == 200
    wait(10s)
    rows = stored_rows()
    for index, typo in typos {
      code = typo.made_in(doors_code)
      if code != doors_code {
        expect is_wrong_code(try_join(["bo", "ann"][index % 2], code))
      }
    }

    expect stored_rows() == rows
  })
}

// `code` is any JSON value.
fn try_join_with_value(name: Str, code: Str) -> Reply {
  anonymous().post("/join", credentials(name, "CODE").replace(`"CODE"`, code))
}

test "a code that isn't plainly the right one is wrong, whatever else is amiss" with scenarios {
  with_join_code(doors_code, () => {
    codes = [
      "null",
      "true",
      "2027",
      `["mind-the-doors-2027"]`,
      `" mind-the-doors-2027"`,
      `"mind-the-doors-2027\n"`,
      `"mind-the-doors-2027\u0000"`,
      `"mind-the-doors-２０２７"`,
    ]
    for code in codes { expect is_wrong_code(try_join_with_value("ann", code)) }

    for body in ["", "\{", "[]", `{"name":"ann"}`] {
      expect is_wrong_code(anonymous().post("/join", body))
    }

    form = credentials("ann", format: :form)
    expect is_wrong_code(anonymous().post("/join?code={doors_code}", form, :form))
    expect is_wrong_code(anonymous().post("/join", "{form}&code=%ff", :form))
    expect try_join("ann", doors_code, format: :form).status() == 200
  })
}

test "strangers who ask for a name at the same time as its owner never get it" with scenarios {
  with_join_code(doors_code, () => {
    codes = ["guess", doors_code, "", doors_code]
    replies = simulate(only: [], () => tasks.map_index(4, index => try_join("ann", codes[index])))
    expect is_wrong_code(replies[0]) and is_wrong_code(replies[2])
    expect [replies[1].status(), replies[3].status()].sorted() == [200, 409]
  })
}

test "the join code is in no reply, log line or file" with scenarios {
  scenarios.run(main.main, autostart: false, settings: ["JOIN_CODE={doors_code}"], () => {
    since = checkpoint()
    start([])
    keyed = anonymous().with_header("idempotency-key", "first")
    replies = [
      try_join("ann", doors_code),
      try_join("ann", doors_code),
      try_join("", doors_code),
      try_join("bo", "{doors_code}7"),
      keyed.post("/join", credentials("bo", doors_code, format: :form), :form),
      keyed.post("/join", credentials("cy", doors_code, "short", :form), :form),
      keyed.post("/join?code={doors_code}", "\{\"code\":\"{doors_code}\""),
    ]
    expect replies.map(reply => reply.status()) == [200, 409, 400, 403, 200, 400, 403]
    expect not replies.any(reply => reply.contains(doors_code))

    pass_night()
    start([])
    expect since.places_reached(doors_code).is_empty() and not since.output().contains(doors_code)
    expect count_writes_containing(doors_code) == 0
  })
}

test "without the setting, anyone may join and a code is ignored" with scenarios {
  with_server(() => {
    expect try_join("cy").status() == 200
    expect try_join("di", "anything").status() == 200
    expect try_join_with_value("ed", "7").status() == 200
  })
}
