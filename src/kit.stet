// The service's record of one piece of hardware: the codes issued for it, and what became of them.
// A code is *waiting* while the kit may still accept it, and *settled* once it's known not to.
import json { Json }
import server/store
import ./fates { Fate }
import ./keypad { Days, Display, Grant, max_days }
import ./possible { States, can_reach }
import ./refusal { Refusal }

// Why a code was issued.
pub type Reason = payment | replacement | swap
pub Reason is Json

pub data Code { grant: Grant, reason: Reason }

// What's known of a kit as it's retired. If its display is dead, that's only the office's estimate
// of how many of its waiting days it never got.
pub type LastState = display(Display) | unused_days(Days)

pub type Kit {
  pub readonly serial: Text,
  pub readonly codes: List<Code> = [],  // Code number n is at index n - 1.
  pub readonly fates: List<Fate> = [],  // One for each settled code. Those are the first ones.
  pub readonly used: Days = 0,
  pub readonly waiting: Days = 0,
  pub readonly replaced: Size = 0,
  pub readonly is_retired: Bool = false,  // The hardware has been taken back or destroyed.
}
  claim @fates.size <= @codes.size
  claim if @is_retired { @fates.size == @codes.size }

  // Only a settled code's days are ever replaced, and only those that weren't used.
  claim @used + @replaced == @codes[..@fates.size].sum(code => code.grant.days_added())
  claim @waiting == @codes[@fates.size..].sum(code => code.grant.days_added())

pub Kit is store.Row
Kit is Equal

pub fn Kit.new(serial: Str) -> Kit { Kit { serial } }

// The number of the last settled code.
pub fn Kit.settled(self) -> Size { @fates.size }

// The days on each waiting code.
pub fn Kit.waiting_days(self) -> List<Days> {
  @codes[@settled()..].map(code => code.grant.days_added())
}

// No later code can make a kit skip an unlock that's the last on its list.
pub fn Kit.ends_with_unlock(self) -> Bool { @codes.last()?.grant == :unlock }

pub fn Kit.issue(edit self, code: Code) {
  require not @is_retired

  @codes.push(code)
  @waiting += code.grant.days_added()
}

pub spec fn Kit.could_show(self, display: Display) -> Bool {
  not @is_retired
    and can_reach(
      @codes[@fates.size..].map(code => code.grant.days_added()),
      display.last_code - @fates.size,
      display.total_days - @used,
    )
}

pub spec fn Kit.could_end_as(self, last: LastState) -> Bool {
  match last {
    :display(display) => @could_show(display)
    :unused_days(unused) => not @is_retired and unused <= @waiting
  }
}

// Settles the codes that the kit has passed, and returns the days on those that it skipped. The kit
// may have moved on since it was read, but it never goes back.
pub fn Kit.settle(edit self, display: Display) -> Days {
  require @used + @waiting <= max_days
  claim succeeds == (old self).could_show(display)
  claim if fails { identical(self, old self) }
  claim @codes == old @codes and @serial == old @serial and @is_retired == old @is_retired
  claim if succeeds {
    @settled() == display.last_code
      and @used == display.total_days
      and @replaced == old @replaced + result
      and @used + @waiting + result == old @used + old @waiting
  }

  if @is_retired { fail Refusal.kit_retired }
  passed = display.last_code - @settled()
  gained = display.total_days - @used
  if passed < 0 { fail Refusal.stale_reading }
  days = @waiting_days()
  states = States(days)
  if not states.has(passed, gained) { fail Refusal.impossible_reading }

  // A kit gains no more than the days that it has passed, so `skipped` is never negative.
  proof possible.gain_is_limited(days, passed, gained)
  days_passed = days[..passed].sum()
  skipped = days_passed - gained
  @fates.append(fates.explain(states, days[..passed], gained))
  @waiting -= days_passed
  @used += gained
  @replaced = total_replaced(@replaced, skipped)
  skipped
}

// Settles every code, and returns the days on them that the kit never got.
pub fn Kit.retire(edit self, last: LastState) -> Days {
  require @used + @waiting <= max_days
  claim succeeds == (old self).could_end_as(last)
  claim if fails { identical(self, old self) }
  claim @codes == old @codes and @serial == old @serial
  claim if succeeds {
    @is_retired
      and @replaced == old @replaced + result
      and @used + @waiting + result == old @used + old @waiting
  }

  claim if succeeds and last is :display(display) { @used == display.total_days }
  claim if succeeds and last is :unused_days(unused) { result == unused }

  if @is_retired { fail Refusal.kit_retired }
  match last {
    :display(display) => {
      skipped = @settle(display)
      unused = @waiting
      @close(unused, :skipped)
      skipped + unused
    }
    :unused_days(unused) => {
      if unused > @waiting { fail Refusal.too_many_days }
      @close(unused, :uncertain)
      unused
    }
  }
}

fn Kit.close(edit self, unused: Days, fate: Fate) {
  require unused <= @waiting and @used + @waiting <= max_days

  @fates.grow_to(@codes.size, fate)
  @used += @waiting - unused
  @replaced = total_replaced(@replaced, unused)
  @waiting = 0
  @is_retired = true
}

// It would take trillions of codes to overflow this, so the claims against panics leave it out.
pub fn total_replaced(so_far: Size, more: Days) -> Size { so_far + more }
