// The routes that settle a kit's codes: a reading of its display, and its retirement.
import error
import json { Json }
import server/http { Request, Response, SignedIn, Staff }
import server/rate
import server/rules
import server/verbs { Verbs }
import /src/account { Account, Replacement }
import /src/ids { Serial }
import /src/keypad { Days, Display, Reading, Secret }
import /src/kit { Kit, LastState }
import /src/refusal { refused }
import /src/state { database, State }
import ./views { AccountView, CodeView }

pub fn add_routes(edit router: http.Router<Text>) {
  router.write("POST /kits/:serial/readings", record_reading)
  router.write("POST /kits/:serial/retirement", retire)
}

// A reading is safe to repeat, so it ignores an idempotency key, as a payment does.
fn record_reading(
  caller: SignedIn<Text>,
  request: Request,
  serial: Serial,
  reading: Reading,
) -> Response {
  count_guess(caller.id, serial, reading)
  author = rules.caller(caller).ignore_idempotency_key()
  database.write(
    request,
    author,
    (state, _) => http.json_of(200, take_reading(edit state, serial, reading)),
  )
}

pub fn take_reading(edit state: State, serial: Str, reading: Reading) -> Settlement {
  // It takes the kit's own check digits, and a display that the kit could show.
  claim succeeds
    == ((old state).kit(serial) is some(kit) and is_believable(old state, kit, reading))
  claim if succeeds {
    saved_kit(state, result, serial) is some(kit)
      and kit.settled() == reading.last_code
      and kit.used == reading.total_days
  }

  (id, stored) = error.found(state.account_with(serial))
  index = stored.index_of(serial)
  display = verified(state, stored.kits[index], reading)
  var account = stored
  replacement = account.record_reading(index, display) catch refusal { fail refused(refusal) }
  state.accounts.put(id, account)
  Settlement(state, id, account, stored.kits[index], replacement)
}

pub data Retirement is Json { reading: Reading?, unused_days: Days? }

fn retire(caller: Staff<Text>, request: Request, serial: Serial, body: Retirement) -> Response {
  if body.reading is some(reading) { count_guess(caller.id, serial, reading) }
  database.write(request, caller, (state, tx) => {
    tx.mark_response_secret()  // Its codes may be settled by the time that it's repeated.
    http.json_of(200, retire_kit(edit state, serial, body))
  })
}

pub fn retire_kit(edit state: State, serial: Str, body: Retirement) -> Settlement {
  claim if succeeds {
    saved_kit(state, result, serial) is some(kit) and kit.is_retired
  }

  claim if succeeds and body.reading is some(reading) {
    (old state).kit(serial) is some(was)
      and is_believable(old state, was, reading)
      and saved_kit(state, result, serial)?.used == reading.total_days
  }

  claim if succeeds and body.unused_days is some(days) { result.days_replaced == days }

  // A swapped-out kit can always be retired, on a believable reading or up to its waiting days.
  claim if (old state).account_with(serial) is some((_, account))
      and (old state).kit(serial) is some(kit)
      and kit.serial != account.installed().serial {
    match (body.reading, body.unused_days) {
      (some(reading), none) => succeeds == is_believable(old state, kit, reading)
      (none, some(days)) => succeeds == (not kit.is_retired and days <= kit.waiting)
      else => fails
    }
  }

  (id, stored) = error.found(state.account_with(serial))
  index = stored.index_of(serial)
  last: LastState = match (body.reading, body.unused_days) {
    (some(reading), none) => :display(verified(state, stored.kits[index], reading))
    (none, some(days)) => :unused_days(days)
    else => fail error.bad_request("Send either reading or unused_days.")
  }

  var account = stored
  replacement = account.retire(index, last) catch refusal { fail refused(refusal) }
  state.accounts.put(id, account)
  Settlement(state, id, account, stored.kits[index], replacement)
}

// At this rate, a year of guessing at eight check digits has about one chance in 200.
const guesses = rate.Rate { name: "wrong check digits", n: 1, per: 1m, burst: 100 }

// Counts wrong check digits against the caller. Once they've sent too many, it refuses right ones
// too, or they could still tell which those are. Call it before the change, so that a true reading
// doesn't hold a charge while it waits for the disk.
fn count_guess(caller: Str, serial: Str, reading: Reading) {
  claim before Secret.verify(_, _) { rate.try_charge returned some(_) }

  secret = error.found(database.state().secrets.get(serial))
  receipt = rate.try_charge(guesses, caller, 1) else fail rate.over_limit_error(guesses, caller)
  if secret.verify(reading) is none {
    rate.commit(take receipt)
  } else {
    rate.refund(guesses, take receipt)
  }
}

fn verified(state: State, kit: Kit, reading: Reading) -> Display {
  state.secret_of(kit).verify(reading) else fail refused(:misread)
}

// The reply to a reading or a retirement.
pub data Settlement is Json {
  settled: List<CodeView>,
  days_replaced: Int,
  days_cancelled: Int,
  replacement: CodeView?,
  to_type: List<CodeView>,  // In order, since typing the replacement first would skip the others.
  account: AccountView,
}

pub fn Settlement.new(
  state: State,
  id: Str,
  account: Account,
  before: Kit,
  replacement: Replacement,
) -> Settlement {
  kit = account.kits[account.index_of(before.serial)]
  Settlement {
    settled: views.settled_codes(state, kit, after: before.settled()),
    days_replaced: replacement.days,
    days_cancelled: replacement.days_cancelled,
    replacement: views.code_if_any(state, account, replacement.code),
    to_type: views.waiting_codes(state, account.installed()),
    account: AccountView(state, id, account),
  }
}

spec fn is_believable(state: State, kit: Kit, reading: Reading) -> Bool {
  state.secrets.row(kit.serial) is some(secret)
    and secret.verify(reading) is some(display)
    and kit.could_show(display)
}

// The kit as it's stored, under the account that the reply names.
spec fn saved_kit(state: State, settlement: Settlement, serial: Str) -> Kit? {
  account = try state.accounts.row(settlement.account.id)
  account.kits.first_where(kit => kit.serial == serial)
}
