// One household's purchase: what they've paid, and the codes that they got for it.
import server/store
import ./keypad { Days, Display, Grant, max_days }
import ./kit { Code, Kit, LastState, Refusal, total_replaced }

pub type Shillings = Int where 1 <= it <= 100_000_000
pub type PlanDays = Int where 1 <= it <= max_days

// A kit is paid off once the household has bought `days` days.
pub data Plan { daily_price: Shillings, days: PlanDays }

pub fn Plan.price(self) -> Int { @daily_price * @days }

pub fn Plan.days_for(self, paid: Size) -> Days { min(paid / @daily_price, @days) }

// Names one of an account's codes. `kit` is an index into its kits.
pub data CodeId { kit: Size, number: Size }

pub type Account {
  pub readonly plan: Plan,
  pub readonly kits: List<Kit>,  // The last one is in the house.
  pub readonly paid: Size = 0,
  pub readonly covered_by_unlock: Days = 0,  // Days that need no code, since the kit is paid off.
  pub readonly advanced: Days = 0,  // Days that were given for money that has since been reversed.
}
  // The days add up to exactly what was paid for or advanced.
  claim @kits.sum(kit => kit.used + kit.waiting) + @covered_by_unlock
    == min(@paid / @plan.daily_price, @plan.days) + @advanced

  // An advance never reaches the end of the plan, so a paid-off account has none.
  claim @advanced == 0 or @paid / @plan.daily_price + @advanced < @plan.days

  // A household that has paid in full has an unlock for the kit in their house.
  claim @kits.size > 0 and not @kits[@kits.size - 1].is_retired
  claim if @paid >= @plan.daily_price * @plan.days { @kits[@kits.size - 1].ends_with_unlock() }

  // Nobody else has one.
  claim if @paid < @plan.daily_price * @plan.days {
    @covered_by_unlock == 0 and every kit in @kits {
      every code in kit.codes { code.grant != :unlock }
    }
  }

pub Account is store.Row
Account is Equal

pub fn Account.new(plan: Plan, serial: Str) -> Account { Account { plan, kits: [Kit(serial)] } }

pub fn Account.installed(self) -> read Kit { @kits[@kits.size - 1] }

pub fn Account.index_of(self, serial: Str) -> Size {
  @kits.find_where(kit => kit.serial == serial) else panic("the kit is another account's")
}

pub fn Account.is_paid_off(self) -> Bool { @paid >= @plan.price() }

// There's no code if the payment makes up no whole day, or if all of its days repay advanced ones.
pub data Purchase { days_repaid: Days, code: CodeId? }

// Shillings that don't make up a whole day count toward the next.
pub fn Account.pay(edit self, amount: Shillings) -> Purchase {
  spec bought = (old @plan).days_for(old @paid + amount) - (old @plan).days_for(old @paid)
  claim @paid == old @paid + amount and @plan == old @plan
  claim @kits.size == old @kits.size and every at, kit in old @kits { @leaves_alone(at, kit) }
  claim result.days_repaid == min(bought, old @advanced)
  claim @advanced == old @advanced - result.days_repaid
  claim if result.code is none { @kits == old @kits }
  claim (result.code is none) == (bought <= old @advanced)
  claim if result.code is not none {
    @has_issued(old self, result.code, Code {
      grant: if @is_paid_off() { :unlock } else { :days(bought - old @advanced) },
      reason: :payment,
    })
  }

  days = @plan.days_for(@paid + amount) - @plan.days_for(@paid)
  days_repaid = min(days, @advanced)
  rest = days - days_repaid
  @paid += amount
  @advanced -= days_repaid
  if rest == 0 { return Purchase { days_repaid, code: none } }

  is_paid_off = @paid >= @plan.price()
  if is_paid_off { @covered_by_unlock += rest }
  grant: Grant = if is_paid_off { :unlock } else { :days(rest) }
  Purchase { days_repaid, code: issue(edit @kits, Code { grant, reason: :payment }) }
}

// Takes back money that was paid. A code can't be taken back, so its days become an advance.
pub fn Account.reverse(edit self, amount: Shillings) {
  require amount <= @paid
  claim fails == (old @paid >= @plan.price() and old @paid - amount < @plan.price())
  claim if fails { identical(self, old self) }
  claim @kits == old @kits and @plan == old @plan
  claim if succeeds {
    @paid == old @paid - amount
      and @advanced == old @advanced + @plan.days_for(old @paid) - @plan.days_for(@paid)
  }

  left = @paid - amount
  if @is_paid_off() and left < @plan.price() { fail Refusal.unlock_issued }
  @advanced += @plan.days_for(@paid) - @plan.days_for(left)
  @paid = left
}

// `days_cancelled` of the `days` cancel advanced ones, and the code has the rest. There's no code
// if none are left, or if the unlock covers them.
pub data Replacement { days: Days, days_cancelled: Days, code: CodeId? }

// Takes in a reading of the kit at `index`, and replaces the days that it skipped.
pub fn Account.record_reading(edit self, index: Size, display: Display) -> Replacement {
  require index < @kits.size
  claim never panics except [total_replaced]
  claim succeeds == (old @kits[index]).could_show(display)
  claim if fails { identical(self, old self) }
  claim @paid == old @paid and @plan == old @plan
  claim @changes_only(old self, index)
  claim if succeeds { @has_replaced(old self, index, result) }

  // The kit ends up as its display shows.
  claim if succeeds {
    @kits[index].settled() == display.last_code
      and @kits[index].used == display.total_days
      and not @kits[index].is_retired
  }

  skipped = @kits[index].settle(display)
  is_paid_off = @paid >= @plan.price()
  make_good(edit @kits, edit @covered_by_unlock, edit @advanced, skipped, is_paid_off)
}

// Puts new hardware in the house. The old kit's days stay waiting, since it may still accept them.
pub fn Account.swap(edit self, serial: Str) {
  claim @installed().serial == serial and @kits[..@kits.size - 1] == old @kits
  claim @paid == old @paid and @plan == old @plan and @advanced == old @advanced
  claim @installed().fates.is_empty()
  claim @installed().codes
    == if @is_paid_off() { [Code { grant: :unlock, reason: :swap }] } else { [] }

  var kit = Kit(serial)
  if @is_paid_off() { kit.issue(Code { grant: :unlock, reason: :swap }) }
  @kits.push(kit)
}

// Records that the swapped-out kit at `index` will never take another code, and replaces the days
// that it never got.
pub fn Account.retire(edit self, index: Size, last: LastState) -> Replacement {
  require index < @kits.size
  claim never panics except [total_replaced]
  claim succeeds == (index < old @kits.size - 1 and (old @kits[index]).could_end_as(last))
  claim if fails { identical(self, old self) }
  claim @paid == old @paid and @plan == old @plan
  claim @changes_only(old self, index)
  claim if succeeds {
    @kits[index].is_retired and @has_replaced(old self, index, result)
  }

  // The kit ends up as its display shows. If that's dead, the estimate is what's replaced.
  claim if succeeds and last is :display(display) { @kits[index].used == display.total_days }
  claim if succeeds and last is :unused_days(unused) { result.days == unused }

  if index == @kits.size - 1 { fail Refusal.still_installed }
  unused = @kits[index].retire(last)
  is_paid_off = @paid >= @plan.price()
  make_good(edit @kits, edit @covered_by_unlock, edit @advanced, unused, is_paid_off)
}

// This takes an account's fields, since its books don't balance until it's done.
fn make_good(
  edit kits: List<Kit>,
  edit covered: Days,
  edit advanced: Days,
  days: Days,
  is_paid_off: Bool,
) -> Replacement {
  require kits.last() is some(last) and not last.is_retired and last.waiting + days <= max_days

  days_cancelled = min(days, advanced)
  rest = days - days_cancelled
  advanced -= days_cancelled
  if rest == 0 or is_paid_off {
    covered += rest
    return Replacement { days, days_cancelled, code: none }
  }

  code = issue(edit kits, Code { grant: :days(rest), reason: :replacement })
  Replacement { days, days_cancelled, code }
}

// A new code is always for the kit in the house.
fn issue(edit kits: List<Kit>, code: Code) -> CodeId {
  kit = kits.size - 1
  kits[kit].issue(code)
  CodeId { kit, number: kits[kit].codes.size }
}

// Whether the kit in the house has got just one more code since `before`, which `id` names.
spec fn Account.has_issued(self, before: Account, id: CodeId?, code: Code) -> Bool {
  @installed().codes == before.installed().codes + [code]
    and id is some(named)
    and named.kit == @kits.size - 1
    and named.number == @installed().codes.size
}

spec fn Account.has_replaced(self, before: Account, index: Size, made: Replacement) -> Bool {
  made.days == @kits[index].replaced - before.kits[index].replaced
    and made.days_cancelled == min(made.days, before.advanced)
    and @advanced == before.advanced - made.days_cancelled
    and if made.days > before.advanced and not @is_paid_off() {
      rest = made.days - before.advanced
      @has_issued(before, made.code, Code { grant: :days(rest), reason: :replacement })
    } else {
      made.code is none and @installed().codes == before.installed().codes
    }
}

// Whether the kit at `at` is as it `was`, but for any new codes if it's the one in the house.
spec fn Account.leaves_alone(self, at: Int, was: Kit) -> Bool {
  kit = @kits.get(at) else return false
  if at < @kits.size - 1 { return kit == was }
  kit.serial == was.serial
    and kit.fates == was.fates
    and kit.used == was.used
    and kit.replaced == was.replaced
}

// Whether no kit has been added, none but the one at `index` has been settled any further, and none
// but the one in the house has new codes.
spec fn Account.changes_only(self, before: Account, index: Int) -> Bool {
  @kits.size == before.kits.size and every at, was in before.kits {
    if at == index {
      @kits[at].serial == was.serial and (at == @kits.size - 1 or @kits[at].codes == was.codes)
    } else {
      @leaves_alone(at, was)
    }
  }
}
