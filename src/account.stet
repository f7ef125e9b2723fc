// One household's purchase: what they've paid, and the codes that they got for it.
import server/store
import ./keypad { Days, max_days }
import ./kit { Code, Kit }

pub type Shillings = Int where 1 <= it <= 100_000_000
pub type PlanDays = Int where 1 <= it <= max_days

// A kit is paid off once the household has bought `days` days.
pub data Plan { daily_price: Shillings, days: PlanDays }

pub fn Plan.price(self) -> Int { @daily_price * @days }

pub fn Plan.days_for(self, paid: Size) -> Days { min(paid / @daily_price, @days) }

// Names one of an account's codes. `kit` is an index into its kits.
pub data CodeId { kit: Size, number: Size }

pub type Account {
  pub readonly plan: Plan,
  pub readonly kits: List<Kit>,  // The last one is in the house.
  pub readonly paid: Size = 0,
  pub readonly covered_by_unlock: Days = 0,  // Days that need no code, since the kit is paid off.
}
  // The days add up to exactly what was paid for.
  claim @kits.sum(kit => kit.waiting) + @covered_by_unlock
    == min(@paid / @plan.daily_price, @plan.days)

  // A household that has paid in full has an unlock for the kit in their house.
  claim @kits.size > 0
  claim if @paid >= @plan.daily_price * @plan.days { @kits[@kits.size - 1].ends_with_unlock() }

  // Nobody else has one.
  claim if @paid < @plan.daily_price * @plan.days {
    @covered_by_unlock == 0 and every kit in @kits {
      every code in kit.codes { code.grant != :unlock }
    }
  }

pub Account is store.Row
Account is Equal

pub fn Account.new(plan: Plan, serial: Str) -> Account { Account { plan, kits: [Kit(serial)] } }

pub fn Account.installed(self) -> read Kit { @kits[@kits.size - 1] }

pub fn Account.index_of(self, serial: Str) -> Size {
  @kits.find_where(kit => kit.serial == serial) else panic("the kit is another account's")
}

fn Account.newest_code(self) -> CodeId {
  CodeId { kit: @kits.size - 1, number: @installed().codes.size }
}

pub fn Account.is_paid_off(self) -> Bool { @paid >= @plan.price() }

// Returns the code that the payment buys. Shillings that don't make up a whole day
// count toward the next.
pub fn Account.pay(edit self, amount: Shillings) -> CodeId? {
  spec bought = (old @paid + amount) / old @plan.daily_price - old @paid / old @plan.daily_price
  claim @paid == old @paid + amount and @plan == old @plan
  claim if not @is_paid_off() and bought > 0 {
    result == @newest_code()
      and @installed().codes.last()?.grant is some(:days(days))
      and days == bought
  }

  days = @plan.days_for(@paid + amount) - @plan.days_for(@paid)
  @paid += amount
  if days == 0 { return none }
  edit kit = @kits[@kits.size - 1]
  if @paid >= @plan.price() {
    @covered_by_unlock += days
    kit.issue(Code { grant: :unlock, reason: :payment })
  } else {
    kit.issue(Code { grant: :days(days), reason: :payment })
  }

  @newest_code()
}
