// When a token ends, and when leaving needs a password.
import server/scenarios { Reply, TestClient, day, move_clock, wait }
import ../referee { Referee }
import ./helpers {
  body_of, enter, first_password, is_forbidden, leave, log_in, nearest, now, sign_up, with_server,
  wrong_password,
}
import ./quick_days { Hold, QuickDays, TurnHold }

with Hold = TurnHold {}

test "logging out ends that token, and no other" with scenarios {
  with_server(() => {
    (first, second) = (sign_up("ann"), log_in("ann"))
    expect second.post("/logout", "").status() == 204
    expect second.get("/rulebook").status() == 401 and second.post("/logout", "").status() == 401
    expect first.get("/rulebook").status() == 404  // She's signed in, but has no rules yet.
  })
}

test "a token ends 30 days after its login, however often it's used"
    with scenarios, Referee = QuickDays {} {
  with_server(() => {
    ann = enter("ann", nearest)
    for step in [day * 15, day * 15 - 1m] {
      move_clock(step)
      expect ann.get("/rulebook").status() == 200
    }

    move_clock(1m)
    expect ann.get("/rulebook").status() == 401 and log_in("ann").get("/rulebook").status() == 200
  })
}

test "an old session needs the password to delete the account" with scenarios {
  with_server(() => {
    ann = sign_up("ann")
    wait(day)
    expect ann.delete("/me").status() == 403
    expect leave(ann).status() == 204
  })
}

test "leaving without a password asks for one, from ten minutes after logging in" with scenarios {
  with_server(() => {
    ann = sign_up("ann")
    wait(11m)
    for reply in [ann.delete("/me"), ann.call("DELETE", "/me", "\{}")] {
      expect is_forbidden(reply, "password_needed")
      expect reply.text_at("message").contains("send `password`")
    }

    wrong = leave(ann, wrong_password)
    expect is_forbidden(wrong, "bad_password") and leave(ann).status() == 204
    expect sign_up("bo").delete("/me").status() == 204
  })
}

type Sent = no_body | other_field | null | number | form | empty | wrong | right
type SessionAge = Int where 0 <= it <= 29 * 86_400
type Attempts = List<Sent> where it.size <= 4

fn leave_with(player: TestClient, sent: Sent) -> Reply {
  match sent {
    :no_body => player.delete("/me")
    :other_field => player.call("DELETE", "/me", body_of([("pass", first_password)]))
    :null => player.call("DELETE", "/me", `{"password":null}`)
    :number => player.call("DELETE", "/me", `{"password":5}`)
    :form => player.call("DELETE", "/me", "name=ann", :form)
    :empty => leave(player, "")
    :wrong => leave(player, wrong_password, :form)
    :right => leave(player)
  }
}

test "a password is called wrong only if one was sent, at any age of a session" (
  age: SessionAge,
  attempts: Attempts,
) with scenarios, Referee = QuickDays {} {
  with_server(() => {
    for index, seconds in [599, 600, age] {
      ann = sign_up("ann{index}")
      logged_in = now()
      move_clock(Duration.from_seconds(seconds))
      for sent in attempts {
        is_recent = now() - logged_in < 10m
        reply = leave_with(ann, sent)
        if is_recent or sent is :right {
          expect reply.status() == 204
          break
        }

        has_password = sent is :empty | :wrong
        expect is_forbidden(reply, if has_password { "bad_password" } else { "password_needed" })
      }
    }
  })
}
