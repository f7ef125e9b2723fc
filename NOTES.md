# Notes

## Rules that must always hold
These are in a household's words.

1. My account has paid exactly the sum of its payments that aren't reversed, and only a payment or a
   reversal changes what I owe. A payment counts once, and is only answered as a repeat if it was
   reported before. A move happens whole or not at all.
2. Every whole day that I pay for repays an advanced day or gets me a code. No code is issued for days
   while any remain advanced, and a paid-off account has none advanced.
3. My days always add up to exactly what I paid for, plus what's advanced:
   `days_bought + days_advanced = used + waiting + days_covered_by_unlock`.
4. Nobody gets the same day twice. Skipped days are replaced only when my kit can no longer accept the
   original code, and once any advance is repaid, I've been given exactly the days that I paid for.
5. Whichever messages I lost, and in whatever order I typed the rest, the service believes my kit's
   display and makes good every day that I skipped, by cancelling an advanced day or with a code.
6. When five reversed codes in a row are waiting, typing my repayment's `resend` and then its own code
   skips none of my codes after them. This covers only a payment that repays advanced days.
7. Once I've paid in full, and no sooner, the kit in my house has a permanent unlock, even if it's
   not the kit that I started with. Typing `before_unlock` in order and then the unlock unlocks it,
   whichever codes I had typed or lost.
8. A code that I was sent never changes, and my receipt always names the code that it bought.
9. Once one of my codes is settled or a kit of mine is retired, that's final.
10. A kit only ever belongs to one household.
11. Nobody outside the office can make up a code, and no reply gives away my kit's secret or the right
    check digits for a reading.
12. Nobody can get an invented reading believed by trying check digits in bulk.
13. No agent has a clerk's token or name.

## Other rules

### Kits and sales
- Serials, account ids and receipts are 1 to 40 capital letters, digits or hyphens.
- Prices and payments are whole shillings, from 1 to 100,000,000, and a plan has 1 to 3,650 days.
- A sale or a swap gets 409 `kit_taken` if another account has or had the kit, and so does a swap to the
  kit in the house or to a retired one. A secret that another kit has is refused. So hardware that's
  refurbished for another household needs a new serial and a new secret.

### Payments and reversals
- Shillings that don't make up a whole day count toward the next, so a small payment may get no code.
- Money beyond the price is recorded and shown as overpaid, and refunding it is left to the office.
- A receipt that's sent again with another account or amount is refused, even once it's reversed.
- A payment's `days_repaid` never changes, but its `resend` is worked out each time that it's shown.
- A reversal takes the whole amount, and is final. The same one again gets 200 and changes nothing.
  If money that was moved is then pulled back, it's the new receipt that has to be reversed.
- A reversal's refusals change nothing, and the first that applies is given: 400 if only one of
  `to_account` and `new_receipt` is sent, or one is malformed or null; 404 for an unknown receipt or
  account; then 409 `already_reversed`, `same_account`, `receipt_reused` and `unlock_issued`.

### Readings and retirements
- The same reading again changes nothing.
- If a reading can't tell which codes were skipped, they're shown as `uncertain`. The number of days
  that it replaces is still exact.
- Days that a fully paid kit skipped get no code, since typing that first would skip the unlock.
  They're counted as covered by the unlock.
- Each caller may send 100 wrong check digits, in readings and retirements together, and gets one
  try back each minute. With none left, even a true reading gets 429 `too_many`, with a `retry-after`.
  Right digits use up nothing. Agents who share a name share the limit, so each should have their own.

### Repeated requests
- A reply with a code's digits is never replayed, since the code may be settled by then.
- Payments, reversals and readings ignore an `idempotency-key` header, since they're safe to repeat.
- A swap or a retirement gets 409 `already_done` if the same caller repeats its `idempotency-key`
  within a day. From another caller, or after that, it's taken as a new request.
