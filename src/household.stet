// A household's real kits beside the service's account of them, through any history of payments,
// reversals, typing, readings, swaps and retirements. The server never calls this. It's here to be
// proved.
part household_proofs

import ./account { Account, Plan, Shillings }
import ./keypad { Days, Display }
import ./kit { Code, Kit, LastState, total_replaced }
import ./possible { can_reach }

// What's in a real kit's memory.
pub data Memory { last_code: Size, total_days: Size, is_unlocked: Bool }

// `history` has every state that the kit has been in, and `reported` is the index of the latest one
// that the service has heard of.
pub data RealKit { history: List<Memory>, reported: Size } where reported < history.size

fn RealKit.new() -> RealKit {
  RealKit { history: [Memory { last_code: 0, total_days: 0, is_unlocked: false }], reported: 0 }
}

pub fn RealKit.now(self) -> Memory { @history[@history.size - 1] }

// The firmware, as README.md describes it. It shares no rule or constant with the service.
fn RealKit.enter(edit self, number: Size, code: Code) {
  var memory = @now()
  if number <= memory.last_code or number > memory.last_code + 5 { return }
  memory.last_code = number
  match code.grant {
    :days(days) => memory.total_days += days
    :unlock => memory.is_unlocked = true
  }

  @history.push(memory)
}

fn Memory.display(self) -> Display { Display { last_code: @last_code, total_days: @total_days } }

// Every method has to keep these claims, so they hold after any history.
pub type Household {
  pub readonly account: Account,
  pub readonly kits: List<RealKit>,
  pub readonly in_house: Size = 0,   // The index of the kit that's really in the house.
  pub readonly most_paid: Size = 0,  // The most that its account has ever stood at.
}
  claim @account.paid <= @most_paid
  claim @account.paid / @account.plan.daily_price + @account.advanced
    <= @most_paid / @account.plan.daily_price
  claim @kits.size == @account.kits.size and @in_house == @account.in_house()
  claim every at in 0..@kits.size { is_tracked(@kits[at], @account.kits[at]) }

pub fn Household.new(plan: Plan, serial: Str) -> Household {
  Household { account: Account(plan, serial), kits: [RealKit()] }
}

pub fn Household.pays(edit self, amount: Shillings) {
  _ = @account.pay(amount)
  @most_paid = max(@most_paid, @account.paid)
}

pub fn Household.has_money_reversed(edit self, amount: Shillings) {
  require amount <= @account.paid

  @account.reverse(amount)
}

pub fn Household.gets_new_kit(edit self, serial: Str) {
  @account.swap(serial)
  @kits.push(RealKit())
  @in_house = @kits.size - 1
}

// An earlier kit comes back, with all that was in its memory.
pub fn Household.gets_kit_back(edit self, index: Size) {
  require index < @kits.size
  claim succeeds == (index != old @in_house and not old @account.kits[index].is_retired)

  @account.put_back(index)
  @in_house = index
}

// Types any code that has been issued into its kit, even one that's settled or was typed before.
pub fn Household.types(edit self, index: Size, number: Size) {
  require index < @kits.size and not @account.kits[index].is_retired
  require 1 <= number <= @account.kits[index].codes.size

  @kits[index].enter(number, @account.kits[index].codes[number - 1])
}

// An agent reports what the kit showed at any `moment` of its history, however long ago.
pub fn Household.has_kit_read(edit self, index: Size, moment: Size) {
  require index < @kits.size and not @account.kits[index].is_retired
  require moment < @kits[index].history.size

  // A true display is believed, unless a later one already has been.
  claim never panics except [total_replaced]
  claim succeeds == (moment >= old @kits[index].reported)

  proof history_is_believed(@kits[index], @account.kits[index], moment)
  _ = @account.record_reading(index, @kits[index].history[moment].display())
  @kits[index].reported = moment
}

// The office retires an old kit, with its final display or the right estimate.
pub fn Household.hands_back(edit self, index: Size, is_display_dead: Bool) {
  require index < @kits.size and index != @in_house and not @account.kits[index].is_retired
  claim never panics except [total_replaced]
  claim succeeds and @account.kits[index].is_retired

  proof history_is_believed(@kits[index], @account.kits[index], @kits[index].history.size - 1)
  (memory, record) = (@kits[index].now(), @account.kits[index])
  last: LastState = if is_display_dead {
    :unused_days(record.used + record.waiting - memory.total_days)
  } else {
    :display(memory.display())
  }

  _ = @account.retire(index, last)
}

// No household ever has more days than it has paid for or been advanced, or an unlock before it has
// paid in full. However often it pays and is reversed, it can't pile up more days than its account
// once held the money for.
pub proof fn nothing_is_free(home: Household) {
  spec plan = home.account.plan
  spec days = home.kits.sum(kit => kit.now().total_days)
  claim (days - home.account.advanced) * plan.daily_price <= home.account.paid
  claim days * plan.daily_price <= home.most_paid
  claim every kit in home.kits {
    if kit.now().is_unlocked { home.account.paid >= plan.daily_price * plan.days }
  }

  prove every at in 0..home.kits.size {
    home.kits[at].now().total_days <= home.account.kits[at].used + home.account.kits[at].waiting
  } by {
    days_are_on_the_books(home.kits[at], home.account.kits[at])
  }
}

// A household that has paid in full needs no visit. Whichever codes it had typed or lost, the ones
// that its account shows unlock the kit in the house.
pub fn Household.types_unlock(edit self) {
  require @account.paid >= @account.plan.daily_price * @account.plan.days
  claim @kits[@in_house].now().is_unlocked

  (index, record) = (@in_house, @account.installed())
  steps = @account.before_unlock()
  proof never_goes_back(
    @kits[index].history,
    record.codes,
    @kits[index].reported,
    @kits[index].history.size - 1,
  )
  for done, number in steps {
    invariant is_tracked(@kits[index], record)
    invariant @kits[index].now().last_code + 5 >= (steps.get(done) else record.codes.size)

    @kits[index].enter(number, record.codes[number - 1])
  }

  @types(index, record.codes.size)
}

// Whatever went before, one visit makes it all good once the other kits are retired. The agent
// reads the kit in the house, and types its waiting codes in order.
pub fn Household.catches_up(edit self) {
  require every at in 0..@kits.size { at == @in_house or @account.kits[at].is_retired }
  claim never panics except [total_replaced]
  claim succeeds and @account.paid == old @account.paid
  claim @account.advanced <= old @account.advanced
  claim if @account.paid >= @account.plan.daily_price * @account.plan.days {
    @kits[@in_house].now().is_unlocked
  } else {
    @kits.sum(kit => kit.now().total_days)
      == @account.paid / @account.plan.daily_price + @account.advanced
  }

  index = @in_house
  @has_kit_read(index, @kits[index].history.size - 1)
  @kits[index].enter_waiting_codes(@account.kits[index])
  prove every at in 0..@kits.size {
    @kits[at].now().total_days == @account.kits[at].used + @account.kits[at].waiting
  }
}

fn RealKit.enter_waiting_codes(edit self, record: Kit) {
  proved require is_tracked(self, record) and not record.is_retired
  proved require @reported == @history.size - 1
  claim is_tracked(self, record)
  claim @now().total_days == record.used + record.waiting
  claim if record.ends_with_unlock() { @now().is_unlocked }

  for done in record.settled()..record.codes.size {
    invariant is_tracked(self, record) and @now().last_code == done
    invariant @now().total_days
      == record.used + record.codes[record.settled()..done].sum(code => code.grant.days_added())

    @enter(done + 1, record.codes[done])
  }
}
