// The routes for one piece of hardware.
import error
import json { Json }
import server/http { Created, Reply, Request, Response, SignedIn, Staff }
import server/verbs { Verbs }
import /src/ids { Serial }
import /src/keypad { Secret }
import /src/kit { Kit }
import /src/possible { States }
import /src/refusal { refused }
import /src/state { database, State }
import ./views { CodeView }

pub fn add_routes(edit router: http.Router<Text>) {
  router.write("POST /kits", register)
  router.read("GET /kits/:serial/codes", list_codes)
  router.read("GET /kits/:serial/states", list_states)
}

data NewKit is Json { serial: Serial, secret: Text }
data Registered is Json { serial: Text }

fn register(caller: Staff<Text>, request: Request, new: NewKit) -> Response {
  secret = error.check_field("secret", Secret.from_hex(new.secret), "must be 16 to 64 bytes in hex")
  database.write(request, caller, (state, _) => {
    if state.secrets.has(new.serial) { fail refused(:serial_taken) }
    if state.secrets.has_conflict(new.serial, secret) { fail refused(:secret_taken) }
    state.secrets.insert(new.serial, secret)
    Created(Registered { serial: new.serial }).respond()
  })
}

// `from` is a code's number, and a reply's `next` is the `from` of the following page.
pub type PageSize = Int where 1 <= it <= 200
pub data Wanted is http.Query { from: Size = 0, limit: PageSize = 50 }

// Returns the wanted part of the numbers from `first` through `last`, and the one after that part.
fn Wanted.page(self, first: Int, last: Int) -> (List<Int>, Int?) {
  start = max(@from, first)
  end = min(start + @limit, last + 1)
  (List.filled_by(max(end - start, 0), i => start + i), if end <= last { end } else { none })
}

pub data Codes is Json { codes: List<CodeView>, next: Int? }

// This is how a lost message is sent again.
fn list_codes(_: SignedIn<Text>, request: Request, serial: Serial, wanted: Wanted) -> Codes {
  database.read(request, state => codes_of(state, serial, wanted))
}

pub fn codes_of(state: State, serial: Str, wanted: Wanted) -> Codes {
  kit = error.found(state.kit(serial))
  (numbers, next) = wanted.page(1, kit.codes.size)
  Codes { codes: numbers.map(number => CodeView(state, kit, number)), next }
}

pub data StatesAt { last_code: Int, total_days: List<Int> }
pub data PossibleStates is Json { count: Int, states: List<StatesAt>, next: Int? }

fn list_states(
  _: SignedIn<Text>,
  request: Request,
  serial: Serial,
  wanted: Wanted,
) -> PossibleStates {
  database.read(request, state => states_of(state, serial, wanted))
}

pub fn states_of(state: State, serial: Str, wanted: Wanted) -> PossibleStates {
  kit = error.found(state.kit(serial))
  if kit.is_retired { fail refused(:kit_retired) }
  all = States(kit.waiting_days())
  (numbers, next) = wanted.page(kit.settled(), kit.codes.size)
  states = numbers.map(last_code => {
    gains = all.gains_at(last_code - kit.settled())
    StatesAt { last_code, total_days: gains.map(gained => kit.used + gained) }
  })

  PossibleStates { count: all.count(), states, next }
}
