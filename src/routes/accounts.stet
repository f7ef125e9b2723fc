// The routes that open an account, show it and swap its hardware.
import error
import json { Json }
import server/http { Created, Reply, Request, Response, SignedIn, Staff }
import server/verbs { Verbs }
import /src/account { Account, Plan, PlanDays, Shillings }
import /src/ids { AccountId, Serial }
import /src/refusal { refused }
import /src/state { database, State }
import ./views { AccountView }

pub fn add_routes(edit router: http.Router<Text>) {
  router.write("POST /accounts", open)
  router.read("GET /accounts/:id", show)
  router.write("POST /accounts/:id/swaps", swap)
}

pub data NewAccount is Json { id: AccountId, kit: Serial, daily_price: Shillings, days: PlanDays }

fn open(caller: Staff<Text>, request: Request, new: NewAccount) -> Response {
  database.write(request, caller, (state, _) => Created(open_account(edit state, new)).respond())
}

pub fn open_account(edit state: State, new: NewAccount) -> AccountView {
  if state.accounts.has(new.id) { fail refused(:id_taken) }
  check_in_stock(state, new.kit)
  account = Account(Plan { daily_price: new.daily_price, days: new.days }, new.kit)
  state.accounts.insert(new.id, account)
  AccountView(state, new.id, account)
}

data Swap is Json { kit: Serial }

fn swap(caller: Staff<Text>, request: Request, id: AccountId, new: Swap) -> Response {
  database.write(request, caller, (state, tx) => {
    tx.mark_response_secret()  // Its unlock may be settled by the time that it's repeated.
    Created(swap_kit(edit state, id, new.kit)).respond()
  })
}

pub fn swap_kit(edit state: State, id: Str, serial: Str) -> AccountView {
  claim if (old state).lists_each_kit_once() { succeeds == may_swap(old state, id, serial) }
  claim if fails { identical(state, old state) }

  // That kit is saved as the one in the house, and is listed once.
  claim if succeeds {
    (old state).accounts.row(id) is some(was)
      and state.accounts.row(id) is some(now)
      and now.installed().serial == serial
      and result.installed == serial
      and now.kits.size == was.kits.size + if was.has_had(serial) { 0 } else { 1 }
  }

  // It changes nothing that anyone has paid or owes.
  claim identical(state.payments, (old state).payments)
  claim state.accounts.differs_only_at((old state).accounts, id)
  claim if succeeds {
    (old state).accounts.row(id) is some(was)
      and state.accounts.row(id) is some(now)
      and now.has_books_of(was)
  }

  var account = error.found(state.accounts.get(id))
  if account.find_kit(serial) is some(index) {
    account.put_back(index) catch refusal { fail refused(refusal) }
  } else {
    check_in_stock(state, serial)
    account.swap(serial)
  }

  state.accounts.put(id, account)
  AccountView(state, id, account)
}

spec fn may_swap(state: State, id: Str, serial: Str) -> Bool {
  account = state.accounts.row(id) else return false
  if account.kits.first_where(kit => kit.serial == serial) is some(own) {
    return not own.is_retired and account.installed().serial != serial
  }

  state.secrets.has(serial) and every other: Text { not state.has_had(other, serial) }
}

// A kit only ever belongs to one household, since its old codes would work for the next one too.
fn check_in_stock(state: State, serial: Str) {
  if not state.secrets.has(serial) { fail refused(:unknown_kit) }
  if state.account_with(serial) is not none { fail refused(:not_in_stock) }
}

fn show(_: SignedIn<Text>, request: Request, id: AccountId) -> AccountView {
  database.read(request, state => show_account(state, id))
}

pub fn show_account(state: State, id: Str) -> AccountView {
  AccountView(state, id, error.found(state.accounts.get(id)))
}
