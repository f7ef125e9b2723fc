// The route that takes in what a kit's display shows.
import error
import json { Json }
import server/http { Request, Response, SignedIn }
import server/verbs { Verbs }
import /src/account { Account, Replacement }
import /src/ids { Serial }
import /src/keypad { Display, Reading }
import /src/kit { Kit, Refusal }
import /src/state { database, State }
import ./views { AccountView, CodeView }

pub fn add_routes(edit router: http.Router<Text>) {
  router.write("POST /kits/:serial/readings", record_reading)
}

fn record_reading(
  caller: SignedIn<Text>,
  request: Request,
  serial: Serial,
  reading: Reading,
) -> Response {
  database.write(request, caller, (state, _) => {
    (id, before) = error.found(state.account_with(serial))
    index = before.index_of(serial)
    display = verified(state, before.kits[index], reading)
    var account = before
    replacement = account.record_reading(index, display) catch refusal { fail refused(refusal) }
    state.accounts.put(id, account)
    settled = views.settled_codes(state, account.kits[index], after: before.kits[index].settled())
    http.json_of(200, Outcome(state, id, account, settled, replacement))
  })
}

fn verified(state: State, kit: Kit, reading: Reading) -> Display {
  state.secret_of(kit).verify(reading) else fail error.new(
    422,
    "The check digits don't match. Read the display again.",
    code: "misread",
  )
}

fn refused(refusal: Refusal) -> error.Error {
  match refusal {
    :stale_reading => error.conflict("A later reading is already recorded.", code: "{refusal}")
    :impossible_reading =>
      error.conflict("The issued codes can't lead to that display.", code: "{refusal}")
  }
}

data Outcome is Json {
  settled: List<CodeView>,
  days_replaced: Int,
  replacement: CodeView?,
  to_type: List<CodeView>,  // In order, since typing the replacement first would skip the others.
  account: AccountView,
}

fn Outcome.new(
  state: State,
  id: Str,
  account: Account,
  take settled: List<CodeView>,
  replacement: Replacement,
) -> Outcome {
  Outcome {
    settled,
    days_replaced: replacement.days,
    replacement: views.code_if_any(state, account, replacement.code),
    to_type: views.waiting_codes(state, account.installed()),
    account: AccountView(state, id, account),
  }
}
