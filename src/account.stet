// One household's purchase: what they've paid, and the codes that they got for it.
import server/store
import ./keypad { Days, Display, Grant, max_days, window }
import ./kit { Code, Kit, LastState, total_replaced }
import ./refusal { Refusal }

pub type Shillings = Int where 1 <= it <= 100_000_000
pub type PlanDays = Int where 1 <= it <= max_days

// A kit is paid off once the household has bought `days` days.
pub data Plan { daily_price: Shillings, days: PlanDays }

pub fn Plan.price(self) -> Int { @daily_price * @days }

pub fn Plan.is_paid_by(self, paid: Size) -> Bool { paid >= @price() }

pub fn Plan.days_for(self, paid: Size) -> Days { min(paid / @daily_price, @days) }

// Names one of an account's codes. `kit` is an index into its kits.
pub data CodeId { kit: Size, number: Size }

pub type Account {
  pub readonly plan: Plan,
  pub readonly kits: List<Kit>,  // In the order that they were first installed.
  pub readonly paid: Size = 0,
  pub readonly covered_by_unlock: Days = 0,  // Days that need no code, since the kit is paid off.
  pub readonly advanced: Days = 0,  // Days that were given for money that has since been reversed.
  pub readonly returned: Size? = none,  // Read it through `in_house`.
}
  // The days add up to exactly what was paid for or advanced.
  claim @kits.sum(kit => kit.used + kit.waiting) + @covered_by_unlock
    == min(@paid / @plan.daily_price, @plan.days) + @advanced

  // An advance never reaches the end of the plan, so a paid-off account has none.
  claim @advanced == 0 or @paid / @plan.daily_price + @advanced < @plan.days

  // There's always a kit in the house, and it isn't retired.
  claim 0 <= index_in_house(@kits, @returned) < @kits.size
  claim not @kits[index_in_house(@kits, @returned)].is_retired

  // A household that has paid in full has an unlock for that kit. These claims spell out the price,
  // so that they check `is_paid_off` and don't rest on it.
  claim if @paid >= @plan.daily_price * @plan.days {
    @kits[index_in_house(@kits, @returned)].ends_with_unlock()
  }

  // Nobody else has one.
  claim if @paid < @plan.daily_price * @plan.days {
    @covered_by_unlock == 0 and every kit in @kits {
      every code in kit.codes { code.grant != :unlock }
    }
  }

pub Account is store.Row
Account is Equal

pub fn Account.new(plan: Plan, serial: Str) -> Account { Account { plan, kits: [Kit(serial)] } }

// The kit in the house is the one that the last swap put back, or else the newest. `returned` is
// optional because accounts that were saved before kits could be put back don't have it. The newest
// kit can be put back too, so saved accounts have it in the house both with `returned` and without,
// and those mean the same. This takes fields and not an account, so that the claims above can be
// tested on each one that's read.
fn index_in_house(kits: [Kit], returned: Size?) -> Int { returned else kits.size - 1 }

pub fn Account.in_house(self) -> Size { index_in_house(@kits, @returned) }

pub fn Account.installed(self) -> read Kit { @kits[@in_house()] }

pub fn Account.find_kit(self, serial: Str) -> Size? {
  @kits.find_where(kit => kit.serial == serial)
}

pub fn Account.index_of(self, serial: Str) -> Size {
  @find_kit(serial) else panic("the kit is another account's")
}

pub fn Account.is_paid_off(self) -> Bool { @plan.is_paid_by(@paid) }

// The numbers of the waiting codes that lead up to the unlock, each a window from the next.
// Wherever the kit in the house has got to, one of these or the unlock is within its reach.
pub fn Account.before_unlock(self) -> List<Int> {
  (settled, unlock) = (@installed().settled(), @installed().codes.size)
  if not @is_paid_off() or settled == unlock { return [] }
  count = (unlock - settled - 1) / window
  List.filled_by(count, i => unlock - (count - i) * window)
}

// There's no code if the payment makes up no whole day, or if all of its days repay advanced ones.
pub data Purchase { days_repaid: Days, code: CodeId? }

// Shillings that don't make up a whole day count toward the next.
pub fn Account.pay(edit self, amount: Shillings) -> Purchase {
  spec bought = (old @plan).days_for(old @paid + amount) - (old @plan).days_for(old @paid)
  claim @paid == old @paid + amount and @plan == old @plan and @returned == old @returned
  claim @kits.size == old @kits.size and every at, kit in old @kits { @leaves_alone(at, kit) }
  claim result.days_repaid == min(bought, old @advanced)
  claim @advanced == old @advanced - result.days_repaid
  claim if result.code is none { @kits == old @kits }
  claim (result.code is none) == (bought <= old @advanced)
  claim if result.code is not none {
    @has_issued(old self, result.code, Code {
      grant: if @is_paid_off() { :unlock } else { :days(bought - old @advanced) },
      reason: :payment,
    })
  }

  in_house = @in_house()
  pays_off = @plan.is_paid_by(@paid + amount)
  days = @plan.days_for(@paid + amount) - @plan.days_for(@paid)
  days_repaid = min(days, @advanced)
  rest = days - days_repaid
  @paid += amount
  @advanced -= days_repaid
  if rest == 0 { return Purchase { days_repaid, code: none } }

  if pays_off { @covered_by_unlock += rest }
  grant: Grant = if pays_off { :unlock } else { :days(rest) }
  Purchase { days_repaid, code: issue(edit @kits, in_house, Code { grant, reason: :payment }) }
}

// Takes back money that was paid. A code can't be taken back, so its days become an advance.
pub fn Account.reverse(edit self, amount: Shillings) {
  require amount <= @paid
  claim fails == (old @paid >= @plan.price() and old @paid - amount < @plan.price())
  claim if fails { identical(self, old self) }
  claim @kits == old @kits and @plan == old @plan and @returned == old @returned
  claim if succeeds {
    @paid == old @paid - amount
      and @advanced == old @advanced + @plan.days_for(old @paid) - @plan.days_for(@paid)
  }

  left = @paid - amount
  if @is_paid_off() and not @plan.is_paid_by(left) { fail Refusal.unlock_issued }
  @advanced += @plan.days_for(@paid) - @plan.days_for(left)
  @paid = left
}

// `days_cancelled` of the `days` cancel advanced ones, and the code has the rest. There's no code
// if none are left, or if the unlock covers them.
pub data Replacement { days: Days, days_cancelled: Days, code: CodeId? }

// Takes in a reading of the kit at `index`, and replaces the days that it skipped.
pub fn Account.record_reading(edit self, index: Size, display: Display) -> Replacement {
  require index < @kits.size
  claim never panics except [total_replaced]
  claim succeeds == (old @kits[index]).could_show(display)
  claim if fails { identical(self, old self) }
  claim @paid == old @paid and @plan == old @plan
  claim @changes_only(old self, index)
  claim if succeeds { @has_replaced(old self, index, result) }

  // The kit ends up as its display shows.
  claim if succeeds {
    @kits[index].settled() == display.last_code
      and @kits[index].used == display.total_days
      and not @kits[index].is_retired
  }

  @settle_and_replace(index, :reading(display))
}

// Puts new hardware in the house. The old kit's days stay waiting, since it may still accept them.
pub fn Account.swap(edit self, serial: Str) {
  claim @in_house() == @kits.size - 1
  claim @installed().serial == serial and @kits[..@kits.size - 1] == old @kits
  claim @has_books_of(old self)
  claim @installed().fates.is_empty()
  claim @installed().codes
    == if @is_paid_off() { [Code { grant: :unlock, reason: :swap }] } else { [] }

  var kit = Kit(serial)
  if @is_paid_off() { kit.issue(Code { grant: :unlock, reason: :swap }) }
  @kits.push(kit)
  @returned = none
}

// Swaps the earlier kit at `index` back into the house, where it carries on with its own codes. A
// retired kit stays out, since it could still accept codes whose days have been replaced.
pub fn Account.put_back(edit self, index: Size) {
  require index < @kits.size
  claim succeeds == (index != (old self).in_house() and not old @kits[index].is_retired)
  claim if fails { identical(self, old self) }
  claim if succeeds { @in_house() == index }
  claim @has_books_of(old self)
  claim @kits.size == old @kits.size and every at, kit in old @kits { @leaves_alone(at, kit) }

  // Its only new code is the unlock, if the household has paid in full and it has none.
  claim if succeeds and @is_paid_off() and not (old @kits[index]).ends_with_unlock() {
    @installed().codes == old @kits[index].codes + [Code { grant: :unlock, reason: :swap }]
  } else {
    @kits == old @kits
  }

  if index == @in_house() or @kits[index].is_retired { fail Refusal.cannot_put_back }
  if @is_paid_off() and not @kits[index].ends_with_unlock() {
    @kits[index].issue(Code { grant: :unlock, reason: :swap })
  }

  @returned = index
}

// Records that the swapped-out kit at `index` will never take another code, and replaces the days
// that it never got.
pub fn Account.retire(edit self, index: Size, last: LastState) -> Replacement {
  require index < @kits.size
  claim never panics except [total_replaced]
  claim succeeds == (index != (old self).in_house() and (old @kits[index]).could_end_as(last))
  claim if fails { identical(self, old self) }
  claim @paid == old @paid and @plan == old @plan
  claim @changes_only(old self, index)
  claim if succeeds {
    @kits[index].is_retired and @has_replaced(old self, index, result)
  }

  // The kit ends up as its display shows. If that's dead, the estimate is what's replaced.
  claim if succeeds and last is :display(display) { @kits[index].used == display.total_days }
  claim if succeeds and last is :unused_days(unused) { result.days == unused }

  if index == @in_house() { fail Refusal.still_installed }
  @settle_and_replace(index, :retirement(last))
}

type Settling = reading(Display) | retirement(LastState)

// Settles the codes of the kit at `index`, and makes good the days that it missed. That's one
// method because the books don't balance in between, and until they do, no other method can be
// called.
fn Account.settle_and_replace(edit self, index: Size, settling: Settling) -> Replacement {
  require index < @kits.size
  require settling is :reading(_) or index != @in_house()

  (in_house, is_paid_off) = (@in_house(), @is_paid_off())
  days = match settling {
    :reading(display) => @kits[index].settle(display)
    :retirement(last) => @kits[index].retire(last)
  }

  days_cancelled = min(days, @advanced)
  rest = days - days_cancelled
  @advanced -= days_cancelled
  if rest == 0 or is_paid_off {
    @covered_by_unlock += rest
    return Replacement { days, days_cancelled, code: none }
  }

  code = issue(edit @kits, in_house, Code { grant: :days(rest), reason: :replacement })
  Replacement { days, days_cancelled, code }
}

// A new code is always for the kit in the house. This takes an account's fields, since its books
// don't balance until the code is issued.
fn issue(edit kits: List<Kit>, in_house: Size, code: Code) -> CodeId {
  kits[in_house].issue(code)
  CodeId { kit: in_house, number: kits[in_house].codes.size }
}

pub spec fn Account.has_had(self, serial: Str) -> Bool {
  any kit in @kits { kit.serial == serial }
}

// Whether it has paid and owes the same as `before`, and has the same days in each kit's books.
pub spec fn Account.has_books_of(self, before: Account) -> Bool {
  @plan == before.plan
    and @paid == before.paid
    and @advanced == before.advanced
    and @covered_by_unlock == before.covered_by_unlock
    and every at, was in before.kits {
      @kits.get(at) is some(kit)
        and kit.used == was.used
        and kit.waiting == was.waiting
        and kit.replaced == was.replaced
    }
}

// Whether the kit in the house has got just one more code since `before`, which `id` names.
spec fn Account.has_issued(self, before: Account, id: CodeId?, code: Code) -> Bool {
  @installed().codes == before.installed().codes + [code]
    and id is some(named)
    and named.kit == @in_house()
    and named.number == @installed().codes.size
}

spec fn Account.has_replaced(self, before: Account, index: Size, made: Replacement) -> Bool {
  made.days == @kits[index].replaced - before.kits[index].replaced
    and made.days_cancelled == min(made.days, before.advanced)
    and @advanced == before.advanced - made.days_cancelled
    and if made.days > before.advanced and not @is_paid_off() {
      rest = made.days - before.advanced
      @has_issued(before, made.code, Code { grant: :days(rest), reason: :replacement })
    } else {
      made.code is none and @installed().codes == before.installed().codes
    }
}

// Whether the kit at `at` is as it `was`, but for any new codes if it's the one in the house.
spec fn Account.leaves_alone(self, at: Int, was: Kit) -> Bool {
  kit = @kits.get(at) else return false
  if at != @in_house() { return kit == was }
  kit.serial == was.serial
    and kit.fates == was.fates
    and kit.used == was.used
    and kit.replaced == was.replaced
}

// Whether no kit has been added or swapped, none but the one at `index` has been settled any
// further, and none but the one in the house has new codes.
spec fn Account.changes_only(self, before: Account, index: Int) -> Bool {
  @kits.size == before.kits.size and @returned == before.returned and every at, was in before.kits {
    if at == index {
      @kits[at].serial == was.serial and (at == @in_house() or @kits[at].codes == was.codes)
    } else {
      @leaves_alone(at, was)
    }
  }
}
