// The routes that show how the nights went.
import error
import json { Json }
import time { Date }
import server/http { Request, SignedIn }
import server/verbs { Verbs }
import ./access
import ./report { Report }
import ./rulebook { Rulebook }
import ./state { database }

pub fn add_routes(edit router: http.Router<Text>) {
  router.read("GET /nights/:date/report", show_report)
}

data NightReport is Json { date: Date, report: Report, rulebook: Rulebook }

fn show_report(caller: SignedIn<Text>, request: Request, date: Date) -> NightReport {
  database.read(request, state => {
    if error.found(state.entries.get((date, caller.id))).waits is none {
      fail error.conflict("your rules are still being played", code: "not_played_yet")
    }

    (report, rulebook) =
      access.own_report(state, caller, date) else panic("a report is saved with its result")
    NightReport { date, report, rulebook }
  })
}
