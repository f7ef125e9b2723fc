// What the routes send. These types are apart from the stored ones, so that a new stored field
// isn't sent by accident.
import json { Json }
import /src/account { Account }
import /src/kit { Kit, Reason }
import /src/state { State }

pub data CodeView is Json {
  kit: Text,
  number: Int,
  days: Int,
  unlocks: Bool,
  reason: Reason,
  digits: Text,
}

pub fn CodeView.new(state: State, kit: Kit, number: Int) -> CodeView {
  issued = kit.codes[number - 1]
  CodeView {
    kit: kit.serial,
    number,
    days: issued.grant.days_added(),
    unlocks: issued.grant is :unlock,
    reason: issued.reason,
    digits: state.secret_of(kit).code_digits(number, issued.grant),
  }
}

pub data KitView is Json { serial: Text, codes_issued: Int, days_waiting: Int }

fn kit_view(kit: Kit) -> KitView {
  KitView { serial: kit.serial, codes_issued: kit.codes.size, days_waiting: kit.waiting }
}

pub data Money { daily_price: Int, price: Int, paid: Int, owed: Int, overpaid: Int }
pub data DayCounts { bought: Int, waiting: Int, covered_by_unlock: Int }

pub data AccountView is Json {
  id: Text,
  shillings: Money,
  days: DayCounts,
  kits: List<KitView>,
  unlock: CodeView?,
}

pub fn AccountView.new(state: State, id: Str, account: Account) -> AccountView {
  (plan, paid, installed) = (account.plan, account.paid, account.installed())
  AccountView {
    id,
    shillings: Money {
      daily_price: plan.daily_price,
      price: plan.price(),
      paid,
      owed: max(plan.price() - paid, 0),
      overpaid: max(paid - plan.price(), 0),
    },
    days: DayCounts {
      bought: plan.days_for(paid),
      waiting: account.kits.sum(kit => kit.waiting),
      covered_by_unlock: account.covered_by_unlock,
    },
    kits: account.kits.map(kit_view),
    unlock: if account.is_paid_off() {
      CodeView(state, installed, installed.codes.size)
    } else {
      none
    },
  }
}
