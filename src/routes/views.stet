// What the routes send. These types are apart from the stored ones, so that a new stored field
// isn't sent by accident.
import json { Json }
import /src/account { Account, CodeId }
import /src/kit { Code, Kit, Reason }
import /src/state { State }

pub data CodeView is Json {
  kit: Text,
  number: Int,
  days: Int,
  unlocks: Bool,
  reason: Reason,
  status: Text,
  digits: Text?,  // Only while it's waiting, since a settled code's days may have been replaced.
}

pub fn CodeView.new(state: State, kit: Kit, number: Int) -> CodeView {
  claim result.shows(state, kit, number)

  Code { grant, reason } = kit.codes[number - 1]
  fate = kit.fates.get(number - 1)
  CodeView {
    kit: kit.serial,
    number,
    days: grant.days_added(),
    unlocks: grant is :unlock,
    reason,
    status: fate?.name else "waiting",
    digits: if fate is none { state.secret_of(kit).code_digits(number, grant) } else { none },
  }
}

// Whether this is that code, with its own digits if it's waiting and none if it's settled.
pub spec fn CodeView.shows(self, state: State, kit: Kit, number: Int) -> Bool {
  code = kit.codes.get(number - 1) else return false
  @kit == kit.serial
    and @number == number
    and @days == code.grant.days_added()
    and @unlocks == (code.grant == :unlock)
    and if number <= kit.fates.size {
      @digits is none
    } else {
      state.secrets.row(kit.serial) is some(secret)
        and @digits == secret.code_digits(number, code.grant)
    }
}

pub fn code_if_any(state: State, account: Account, id: CodeId?) -> CodeView? {
  id.map(code => CodeView(state, account.kits[code.kit], code.number))
}

pub fn settled_codes(state: State, kit: Kit, after: Size) -> List<CodeView> {
  List.filled_by(kit.settled() - after, i => CodeView(state, kit, after + i + 1))
}

pub fn waiting_codes(state: State, kit: Kit) -> List<CodeView> {
  List.filled_by(kit.codes.size - kit.settled(), i => CodeView(state, kit, kit.settled() + i + 1))
}

pub data DayCounts { issued: Int, used: Int, waiting: Int, replaced: Int }

fn count_days(kits: [Kit]) -> DayCounts {
  DayCounts {
    issued: kits.sum(kit => kit.codes.sum(code => code.grant.days_added())),
    used: kits.sum(kit => kit.used),
    waiting: kits.sum(kit => kit.waiting),
    replaced: kits.sum(kit => kit.replaced),
  }
}

pub data KitView {
  serial: Text,
  retired: Bool,
  codes_issued: Int,
  codes_settled: Int,
  days: DayCounts,
}

fn KitView.new(kit: Kit) -> KitView {
  KitView {
    serial: kit.serial,
    retired: kit.is_retired,
    codes_issued: kit.codes.size,
    codes_settled: kit.settled(),
    days: count_days([kit]),
  }
}

pub data Money { daily_price: Int, price: Int, paid: Int, owed: Int, overpaid: Int }

pub data AccountView is Json {
  id: Text,
  shillings: Money,
  days_bought: Int,
  days_advanced: Int,
  days_covered_by_unlock: Int,
  days: DayCounts,
  installed: Text,
  kits: List<KitView>,
  unlock: CodeView?,
  before_unlock: List<CodeView>,
}

pub fn AccountView.new(state: State, id: Str, account: Account) -> AccountView {
  // It has the codes that `Household.types_unlock` is proved to need.
  spec kit = account.installed()
  spec steps = account.before_unlock()
  claim (result.unlock is not none) == account.is_paid_off()
  claim if result.unlock is some(unlock) { unlock.shows(state, kit, kit.codes.size) }
  claim result.before_unlock.size == steps.size
  claim every at, number in steps { result.before_unlock[at].shows(state, kit, number) }

  (plan, paid, installed) = (account.plan, account.paid, account.installed())
  AccountView {
    id,
    shillings: Money {
      daily_price: plan.daily_price,
      price: plan.price(),
      paid,
      owed: max(plan.price() - paid, 0),
      overpaid: max(paid - plan.price(), 0),
    },
    days_bought: plan.days_for(paid),
    days_advanced: account.advanced,
    days_covered_by_unlock: account.covered_by_unlock,
    days: count_days(account.kits),
    installed: installed.serial,
    kits: account.kits.map(kit => KitView(kit)),
    unlock: if account.is_paid_off() {
      CodeView(state, installed, installed.codes.size)
    } else {
      none
    },
    before_unlock: account.before_unlock().map(number => CodeView(state, installed, number)),
  }
}
