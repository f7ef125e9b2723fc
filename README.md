# Solar Unlock Codes

Households buy solar kits in installments, and type a code into the kit to get the days of light that
they've paid for. This HTTP service turns their payments into those codes. The kits are offline, so it
can't see whether a text was lost or a code was typed out of order. When a field agent reads a kit's
display, the service works out which days were skipped, and replaces them.

The service has two kinds of caller. The *office* sells kits and reports payments, and *agents* send
readings and may look up any account or payment. The service returns the codes, and leaves texting
them to its caller.

## A kit and its codes

Each kit has its own secret, and its codes are numbered from 1. A code looks like
`0002 0003 3799 5934`, which is code number 2, for 3 days, followed by an eight-digit signature. A code
for 9999 days is the *unlock*, which turns the kit on for good.

A kit accepts a code only if its number is one to five above that of the last code that it accepted.
So if a household types code 2 without having typed code 1, the kit *skips* code 1 and will never take
it. If it misses five codes in a row, the kit refuses the next until one of those is typed.

The kit's display shows the number of its last code, the total of the days that it has accepted, and
eight *check digits*. Those three make a *reading*.

A code is *waiting* while the kit may still accept it. It's *settled* once a reading shows that the kit
has reached or passed it, or the kit is retired. A reply has a code's digits only while it's waiting.
The days on a settled code are *used* if the kit accepted them, and *replaced* if it didn't, so
`issued = used + waiting + replaced`.

A code's signature is that of the text `code NNNN DDDD`, with its number and its days. The check digits
are the signature of `display NNNN DDDD`, with the last number and the total. A signature is the first
eight bytes of the HMAC-SHA-256 under the kit's secret, big-endian, modulo 10^8.

## Running it

Build the service and start it, with a token for one clerk in the office and one for an agent:

    stet build
    OFFICE_TOKENS=olive:[REDACTED] AGENT_TOKENS=amos:[REDACTED] tmp/main

Each setting is a comma-separated list of `name:token`, or `{}` for nobody. Use long random tokens of
your own. If a token or a name is in both, the service exits with an error before it touches its data.
It listens on `HOST`:`PORT` (127.0.0.1:8080), and saves in `DATA` (data/), which holds the kits'
secrets.

### From a sale to a reading

In another shell, define a command for each caller. The replies below are cut down to the fields that
matter.

    office() { curl -H 'authorization: Bearer [REDACTED]' "127.0.0.1:8080$1" --json "$2"; }
    agent() { curl -H 'authorization: Bearer [REDACTED]' "127.0.0.1:8080$1" --json "$2"; }

The office registers a kit with its factory secret, and sells it for 365 days at 50 shillings a day.

    office /kits '{"serial":"SK-1","secret":"000102030405060708090a0b0c0d0e0f"}'
    # {"serial":"SK-1"}
    office /accounts '{"id":"A1","kit":"SK-1","daily_price":50,"days":365}'
    # {"id":"A1","shillings":{"price":18250,"paid":0,"owed":18250},"installed":"SK-1"}

The household pays twice. Each reply has a code, whose `digits` the office texts to the household.

    office /payments '{"receipt":"R1","account":"A1","amount":350}'
    # {"code":{"number":1,"days":7,"status":"waiting","digits":"0001 0007 8055 2572"}}
    office /payments '{"receipt":"R2","account":"A1","amount":150}'
    # {"code":{"number":2,"days":3,"status":"waiting","digits":"0002 0003 3799 5934"}}

The first text is lost, so the household types only the second. An agent visits, and sends what the
display shows.

    agent /kits/SK-1/readings '{"last_code":2,"total_days":3,"check":"16635291"}'
    # {"settled":[{"number":1,"status":"skipped"},{"number":2,"status":"accepted"}],
    #  "days_replaced":7,
    #  "to_type":[{"number":3,"days":7,"reason":"replacement","digits":"0003 0007 0342 7607"}],
    #  "account":{"days_bought":10,"days":{"issued":17,"used":3,"waiting":7,"replaced":7}}}

The kit skipped code 1, so code 3 replaces its seven days. The agent types the codes in `to_type`, in
order, and the household then has all ten days that it paid for.

### Routes

| Route | Who | What it does |
|-|-|-|
| `POST /kits` | office | Registers hardware and its factory secret |
| `POST /accounts` | office | Sells a kit, for `days` times `daily_price` shillings |
| `POST /payments` | office | Returns the code that a payment buys. A repeated receipt gets the same code |
| `POST /payments/:receipt/reversal` | office | Takes a payment back with `{}`, or moves it with `{"to_account":"A2","new_receipt":"R1-M"}` |
| `POST /accounts/:id/swaps` | office | Installs `{"kit":"SK-2"}`, or puts back one of the account's earlier kits, with an unlock if it's paid off |
| `POST /kits/:serial/retirement` | office | Moves an old kit's unused days to the new one. Send its final `{"reading":{…}}`, or `{"unused_days":3}` if its display is dead |
| `POST /kits/:serial/readings` | agents too | Replaces skipped days, and lists the codes `to_type`, in order |
| `GET /accounts/:id` | agents too | Shows the money, the days, the kits, which one is `installed`, and any unlock |
| `GET /payments/:receipt` | agents too | Gives a payment's reply as things stand |
| `GET /kits/:serial/codes` | agents too | Lists codes, to send lost ones again |
| `GET /kits/:serial/states` | agents too | Lists all that the display could show |

Both lists take `from` (a code's number) and `limit` (1 to 200), and return the `next` page's `from`.
A refusal has a code in `error` and a sentence in `message`. src/refusal.stet lists the service's own.

## When a reading is refused

A refused reading changes no account.

| Refusal | What it means | What the agent should do |
|-|-|-|
| 422 `misread` | The check digits don't match the two numbers, for this kit. | Check the serial, read the display again and send that. If a careful copy still fails, tell the office, which may have registered the wrong secret. |
| 409 `stale_reading` | A later reading of this kit is already recorded. | Drop this one. To get the codes to type, send a fresh reading or list the kit's codes. |
| 409 `impossible_reading` | The check digits are right, but the codes on record can't lead to that display. | Tell the office, since reading it again won't help. The service may have lost data (see Known limits). |
| 409 `kit_retired` | The office has recorded this kit as out of use for good. | Type nothing into it, and tell the office if a household still has it. |
| 429 `too_many` | This caller has sent too many wrong check digits. | Wait for the seconds in the `retry-after` header, and send it again. |
| 404 | No kit with that serial has been sold or swapped in. | Check the serial. |
| 400 | A field is missing or malformed. | Correct the field that the reply names. |

## The unlock

The payment that reaches the price gets only the unlock, which covers its days that don't repay
advanced ones (see Reversals). They're counted in `days_covered_by_unlock`, which is 0 until then.

A kit refuses its unlock if it's over five codes behind. So wherever an account is shown,
`before_unlock` has the codes numbered 5, 10, 15 and so on below its `unlock` that are still waiting on
the kit in the house, lowest first. It's empty if there are none, or there's no unlock.

If the unlock is refused, text the household those codes, to type in order and then the unlock again.
The kit refuses any that it has already passed, which does no harm.

## Swaps and retirements

A *swap* changes the kit in the house, as when one breaks. It takes a kit that nobody has had, or
*puts back* one that the same account had earlier and hasn't retired.

A kit that's put back keeps its codes and their digits, and its next code takes its next number. The
kit that comes out keeps its waiting days until it's retired or put back. An account's `kits` lists
each kit once, in the order that they were first installed, and `installed` names the one in the house.

If the account is paid off, the kit that goes in gets the unlock as its next code, unless it already
has one. The reply's `unlock` has no digits if a reading has shown that the kit accepted it.

A *retirement* is the office's word that a swapped-out kit is out of use for good. The days that it
never got are then replaced on the kit in the house. They're worked out from its final reading, or if
its display is dead, the office says how many there are.

## Reversals

A *reversal* takes a payment back, or *moves* it to another account, as when a stranger has paid the
wrong one. An offline kit can't be told to refuse a code, so a reversal leaves every code as it was.
The days that it takes off `days_bought` are *advanced*, which means that the household has them but
hasn't paid for them. So `days_bought + days_advanced = used + waiting + days_covered_by_unlock`.

A later payment repays advanced days first (`days_repaid`), and days that a reading or a retirement
would replace cancel them first (`days_cancelled`). The code has only the rest, and there's none if no
days are left. The payment that reaches the price still gets the unlock.

If a payment repaid any days, text the household its `resend` codes, in order, before its own. They're
the codes of reversed payments that are still waiting on the kit in the house, and may have gone to a
stranger. If five of those are numbered in a row, the kit may have refused the household's own later
codes, so `resend` also has every waiting code after them. It always stops before the payment's own
code, if that's on the kit in the house. A reversed payment keeps its `days_repaid`, but its `resend`
is empty.

A reversal answers with the payment's reply, which has `reversed` and, for a move, `moved_to`. A move
adds the new payment's reply as `moved`. That's an ordinary payment, which can be looked up and
reversed in turn. But it was never reported, so `POST /payments` with its receipt gets 409
`receipt_reused`, whatever the account and amount, and even once it's reversed. So give a move a new
receipt that mobile money can't issue, such as `R1-M` if its own never have a hyphen.

## Known limits

### Days that need a reading or a lookup after a reversal
In each of these, a household has paid for days, but isn't sent a code that gives them.
- A household whose kit has already passed a resent code needs a reading to get those days.
- A payment that repays nothing has an empty `resend`, even behind five reversed codes. Suppose that
  codes 1 to 5 are reversed, and a repayment resends them with the household's own code 6. If the
  household types only 1 to 5, its next payment's code 7 skips code 6, and it needs a reading to get
  those days.
- Its `resend` is also empty if a stranger got one of the household's codes. At 50 a day, the
  household pays 30, a stranger's 30 buys code 1, the household pays 30 more, and the stranger's
  payment is reversed. That day is still paid for, so nothing is advanced or repaid, and the household
  only gets the code from a reading or the kit's list of codes.
- A reversed code's replacement isn't resent. If a stranger's code was skipped and replaced before their
  payment was reversed, the household only gets the days that it repays from a reading or the kit's
  list of codes.
- If an advance is repaid while a kit is out, that reply doesn't resend the kit's reversed codes, and
  nor does the swap that puts it back. Look the payment up again then, or list the kit's codes.

### Days that a household can get without paying
- A reversed code is listed whole before it's repaid, in `to_type` and in the `resend` of a payment that
  repays only part of it. So 50 shillings can get a household a 29-day code.
- An earlier true reading passes as a retirement's final one, and then days that the kit accepted
  since are given again. An estimate needn't match any set of the waiting codes.
- At one wrong guess a minute, a year of guessing at check digits has about one chance in 200 of
  passing an invented reading, which would get a household free days. That's for each caller, and their
  100 guesses start afresh on a restart.

### Mistakes that can't be undone or traced
- An unlock is for good. So a reversal gets 409 `unlock_issued` if the account is paid in full and
  would no longer be, even if it was a stranger's payment that paid it off.
- A mistyped sale or secret can't be corrected, even before any payment. A kit with the wrong secret has
  to be registered again under a made-up serial, and swapped to.
- A spare stays with its household for good, even if the swap was a mistake.
- A retired kit can't be put back, since it could still accept codes whose days were replaced. So don't
  retire a kit that's expected back from the workshop.
- There's no record of who reversed what. The log has the clerk and the time but not the receipt, and no
  reply names the clerk. Swaps and retirements are the same.

### Kits that are swapped out
- A stolen kit's days wait for good, since it's never handed back. Until a swapped-out kit is retired,
  agents still see its waiting codes, even its unlock.
- Days count as used once a kit accepts them, so light that's left on a broken kit isn't carried over.
  Those days still count toward paying it off.
- A swap that's sent again after a later one is carried out again, unless the same caller repeats its
  `idempotency-key` within a day.

### Lost data
- After a restore from an older backup, code numbers are issued again. A kit that took the lost ones
  refuses the new ones, and its true display may be refused. Sending the lost payments and reversals
  again, in order and before any new ones, gives the same codes only if no replacement, cancelled day
  or swap was lost with them. Otherwise the kit has to be swapped.
- Damaged or replaced data can lose payments in the same way. After a kill, the service starts on a
  journal that was cut short, and it doesn't notice if its folder is replaced while it runs.

### The format of codes
- The format of codes and check digits is this service's own. Real kits have to match it, or
  src/keypad.stet has to change.
- A kit's code numbers go on past 9999, with five digits, which isn't that format.

## What's proved, and what's only tested

`stet prove --thorough` checks the proofs, which cover every input. `stet test --thorough --scripts`
runs the tests, which try some. Each promise below says which it rests on, and what it takes on trust.

These points apply to all of them:
- A proof about a reply leaves out the few lines that pass the request in, the JSON and the log. Any
  number in a reply that isn't named below is only tested.
- A proof about *any history* runs the service's own accounts beside a model kit, through any payments,
  reversals, typing, readings, swaps and retirements (src/household.stet). The model is handed each
  code's number and days, so the digits, the routes and the store are outside that proof. It assumes
  that readings are true, that a retirement gives the kit's real final state, and that nobody types a
  code into a retired kit.
- The rules on saved data (`State.rules` in src/state.stet) are proved of every route, and are also
  checked on each change.
- The proofs don't rule out a panic, except in an account's own work on a reading or a retirement
  (short of trillions of codes). Tests search for a request that gets a 500.
- Which refusal a request gets, idempotency keys, races, crashes, data from earlier releases and the
  largest plan are only tested.
- It's taken on trust that real kits behave as described above, and that no saved change is lost. So
  the proofs don't hold across a restore from an older backup.

### Every shilling counts once
**Proved:**
- An account's total is the sum of its payments that aren't reversed, and a payment only changes by
  being reversed, once.
- A repeated receipt changes nothing, even if it's reversed. It's answered as a repeat exactly if it
  has the same account and amount, and no move made it.
- A reversal is accepted exactly if none of its 404s or 409s applies, and is saved as it was asked
  for. One that's refused or repeated changes nothing.
- A payment is only saved as moved along with a new one for its whole amount, on the account and under
  the receipt that the move names.

**Only tested:** A sale is saved as it was asked for.

### A household's days match what it paid for
**Proved:**
- An account's days add up to exactly what it paid for plus what's advanced, and it has none advanced
  once it's paid off.
- A payment repays advanced days first, and its code has the rest of the days that it bought, unless
  it's the unlock. No code is issued by a change that leaves days advanced.
- A reversal changes no kit or code, and advances exactly the days that are no longer bought.
- In any history, a household's kits never get more days than it paid for plus what's advanced, nor
  more than its highest total paid would buy. So reversals can't pile up free days.
- After any history, once its other kits are retired, one reading and typing the waiting codes in order
  gives it exactly the days that it paid for plus any that are still advanced. If it has paid in full,
  that unlocks its kit.

**Only tested:** The same holds of the digits that the routes send. Random households type those into
model kits, have payments reversed and kits put back, and have to end up with just the days that they
paid for once they've repaid their advance.

### A code never changes, and its receipt names it
**Proved:**
- No secret changes, and an account keeps its plan, kits and codes.
- A payment is saved with the days that it repaid and the code that it bought, which no earlier
  receipt has.
- A payment's reply shows its saved amount, days repaid and code, and whether it's reversed. The code
  has its digits exactly while it's waiting.

**Only tested:** The digits are worked out as a kit expects, and a kit's list of codes shows the saved
ones.

### A true reading is believed, and skipped days are replaced once
**Proved:**
- The states worked out from the waiting codes are exactly those that some order of typing leads to.
  Until a kit is retired, a reading with the right check digits is accepted exactly if it's one of them.
- In any history, a kit's true display is believed, however late it's reported, unless a later one
  already has been or the kit is retired.
- A reading leaves the kit settled as its display shows, and only days on settled codes are replaced.
  They cancel advanced days first, and the rest get a code, unless the account is paid off.
- A settled code stays settled, with the same fate, and a kit's used and replaced days never go down.
- Neither a reading nor a retirement changes another kit, except to give the one in the house its
  replacement code.

**Only tested:** The service finds a kit by its serial, names the right codes as skipped, and lets a kit
jump no more than five codes. A reply's `replacement` and `to_type`, and the list of states, pass on
what's saved.

### A repayment resends the reversed codes that are waiting
**Proved:**
- A payment's `resend` has only codes that are waiting on the kit in the house, in order and with their
  digits, and stops before its own.
- It's empty if the payment is reversed or repaid nothing. Otherwise, up to there, it has every reversed
  code that's waiting, and every code after five of those in a row.

**Only tested:** The service finds which codes are reversed, `resend` has no more codes than it needs,
and typing it into a kit skips none that were held up.

### A kit is unlocked once it's paid for, and no sooner
**Proved:**
- The payment that reaches the price gets the unlock. From then on, the last code of the kit in the
  house is an unlock, through any swaps, and the account stays paid in full.
- Until then, none of the account's kits has an unlock, and in any history none is unlocked.
- After any history, typing `before_unlock` in order and then the unlock unlocks the kit in the house,
  whichever codes it had typed or lost. An account is shown with just those codes, which have their
  digits exactly while they're waiting.

**Only tested:** `before_unlock` has no more codes than it needs.

### A swap changes nothing that's paid or owed, and a kit has only one household
**Proved:**
- An account can swap to any registered kit that nobody has had, or to one of its own that's neither
  in the house nor retired, and to no other. That kit is then saved and shown as installed.
- A swap changes no payment or other account, nor its own account's plan, total paid or counts of days.
  One that's refused changes nothing.
- Putting a kit back changes no code. It only adds one, the unlock, if the account is paid in full and
  that kit has none.
- A swapped-out kit can be retired on a reading that it could show, with the right check digits, or on
  any estimate up to its waiting days. The estimate is then the number of days replaced. A retired kit
  never changes.
- No route lists a kit on two accounts, or twice on one. The proof assumes that of data from earlier
  releases, and each change also checks that no kit is on two accounts.

**Taken on trust:** A retired kit is really out of use, and its last reading or estimate is right. Check
digits show that a kit once had that display, and not that it still does.

### Nobody can invent a code or a reading
**Proved:**
- A reply or a refusal depends on a secret only through the digits of waiting codes, and whether the
  check digits that were sent are right (src/privacy.stet). That covers every route but `POST /kits`,
  which tells the office if a secret is taken. It says nothing about timing.
- A reading or a final reading is taken only if its check digits pass under that kit's secret.
- No route checks a reading's digits without first charging a try to a rate limit. The try is given
  back only if they were right.

**Only checked on each change:** No two kits have the same secret.

**Only tested:** Check digits are worked out and compared correctly, and each caller gets the stated
number of wrong ones. No whole response or log line has a secret or the right check digits.

**Taken on trust:** HMAC-SHA-256 can't be forged.

### Only the office records money and hardware
**Proved:** Every route but the health check needs a caller who's signed in, and a reading is the only
write that isn't kept for the office.

**Only tested:** The right tokens sign in and count as the office's, and no token or name is in both
settings.
