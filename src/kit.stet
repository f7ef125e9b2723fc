// The service's record of one piece of hardware: the codes issued for it, and what became of them.
import json { Json }
import server/store
import ./keypad { Days, Grant }

// Why a code was issued.
pub type Reason = payment
pub Reason is Json

pub data Code { grant: Grant, reason: Reason }

pub type Kit {
  pub readonly serial: Text,
  pub readonly codes: List<Code> = [],  // Code number n is at index n - 1.
  pub readonly waiting: Days = 0,
}
  claim @waiting == @codes.sum(code => code.grant.days_added())

pub Kit is store.Row
Kit is Equal

pub fn Kit.new(serial: Str) -> Kit { Kit { serial } }

pub fn Kit.issue(edit self, code: Code) {
  @codes.push(code)
  @waiting += code.grant.days_added()
}

// No later code can make a kit skip an unlock that's the last on its list.
pub fn Kit.ends_with_unlock(self) -> Bool { @codes.last()?.grant == :unlock }
