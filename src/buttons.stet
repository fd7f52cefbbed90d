// The hall buttons. They're told only which of them are being pressed.
import ./clock { Second }
import ./panel { Call }
import ./tower { Landing }

pub spec fn is_lit(calls: [Call], landing: Landing) -> Bool {
  any call in calls { call.landing == landing }
}

// No button is listed twice. The oldest comes first, and those that lit together go by landing.
pub spec fn is_in_order(calls: [Call]) -> Bool {
  every j in 0..calls.size {
    every i in 0..j {
      calls[i].landing != calls[j].landing and comes_before(calls[i], calls[j])
    }
  }
}

spec fn comes_before(a: Call, b: Call) -> Bool {
  a.lit_since < b.lit_since
    or (a.lit_since == b.lit_since and a.landing.index() < b.landing.index())
}

// A button that stays lit keeps its time, and one that has just lit shows the present second.
pub spec fn has_true_times(before: [Call], after: [Call], now: Second) -> Bool {
  every call in after {
    if is_lit(before, call.landing) { before.has(call) } else { call.lit_since == now }
  }
}

pub fn update(edit calls: List<Call>, pressed: [Bool; tower.landing_count], now: Second) {
  proved require is_in_order(calls) and every call in calls { call.lit_since < now }

  claim every landing: Landing { is_lit(calls, landing) == pressed[landing.index()] }
  claim has_true_times(old calls, calls, now)
  claim is_in_order(calls)

  calls.retain(call => pressed[call.landing.index()])

  var lit = [false; tower.landing_count]
  for done, call in calls {
    invariant every landing: Landing { lit[landing.index()] == is_lit(calls[..done], landing) }

    lit[call.landing.index()] = true
  }

  for index in 0..tower.landing_count {
    invariant every call in calls {
      call.lit_since < now or (call.lit_since == now and call.landing.index() < index)
    }

    invariant every landing: Landing {
      is_lit(calls, landing)
        == (lit[landing.index()] or (landing.index() < index and pressed[landing.index()]))
    }

    if pressed[index] and not lit[index] {
      calls.push(Call { landing: tower.landings[index], lit_since: now })
    }
  }
}
