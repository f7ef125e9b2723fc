# Notes

## Open questions
- **Should a payment that repays nothing also resend codes that five reversed ones held up?** The
  ticket asks that no new code skip them, but its case 3 gives such a payment an empty `resend`, so
  rule 16 only covers repayments. A household that typed just part of its repayment's `resend` can
  still skip the rest with a later code, and then needs a reading, as after any lost text.

## Rules that must always hold
1. Every whole day that I pay for repays an advanced day or gets me a code. A payment counts once,
   however often it's reported, and never again once it's reversed.
2. My days always add up to exactly what I paid for, plus what's advanced:
   `days_bought + days_advanced = used + waiting + days_covered_by_unlock`.
3. Skipped days are replaced only when my kit can no longer accept the original code, so nobody
   gets the same day twice.
4. Whichever messages I lost, and in whatever order I typed the rest, the service believes my kit's
   display and makes good every day that I skipped, by cancelling an advanced day or with a code.
5. Once I've paid in full, and no sooner, the kit in my house has a permanent unlock, even if it's
   not the kit that I started with. Typing `before_unlock` in order and then the unlock unlocks it,
   whichever codes I had typed or lost.
6. A code that I was sent never changes, and nobody outside the office can make one up.
7. Once one of my codes is settled or a kit of mine is retired, that's final.
8. My receipt always names the code that it bought.
9. No reply gives away my kit's secret, or the right check digits for a reading.
10. Nobody can get an invented reading believed by trying check digits in bulk.
11. My account has paid exactly the sum of its payments that aren't reversed. A move happens whole or
    not at all, so no shilling is lost or counted twice.
12. No code is issued for days while any remain advanced, and a paid-off account has none advanced.
13. Once my advance is repaid, I've been given exactly the days that I paid for, and no day twice.
14. A kit only ever belongs to one household.
15. Putting my kit back changes nothing that I've paid or owe.
16. When five reversed codes in a row are waiting, typing my repayment's `resend` and then my new code
    skips none of my codes after them.
17. A reported payment is only answered as a repeat if it was reported before.
18. No agent has a clerk's token or name.

## Other rules
- Amounts are whole shillings, up to 100,000,000, and a plan has at most 3,650 days.
- Shillings that don't make up a whole day count toward the next, so a small payment may get no code.
- The payment that reaches the price gets only the unlock, which covers its days that don't repay
  advanced ones. Money beyond the price is recorded and shown as overpaid, and refunding it is left to
  the office.
- Days that a fully paid kit skipped get no code, since typing that first would skip the unlock.
  They're counted as covered by the unlock.
- Serials, account ids and receipts are 1 to 40 capital letters, digits or hyphens.
- A receipt that's sent again with another account or amount is refused, even once it's reversed.
- A reversal takes the whole amount, and is final. The same one again gets 200 and changes nothing.
  If money that was moved is then pulled back, it's the new receipt that has to be reversed.
- A reversal's refusals change nothing, and the first that applies is given: 400 if only one of
  `to_account` and `new_receipt` is sent, or one is malformed or null; 404 for an unknown receipt or
  account; then 409 `already_reversed`, `same_account`, `receipt_reused` and `unlock_issued`.
- A payment's `days_repaid` never changes, but its `resend` is worked out each time that it's shown.
- A swapped-out kit's days stay waiting until the office retires it, which is the office's word that
  the hardware is out of use for good. If its display is dead, the office says how many to replace.
- A swap may put back a kit that the account had earlier and hasn't retired, any number of times. It
  carries on with its own codes and numbers. `kits` lists it once, where it was first installed.
- A kit that's put back in a paid-off house gets an unlock as its next code, unless it already has one.
- A swap to the kit in the house or to a retired one gets 409 `kit_taken`, as does a swap or a sale with
  a kit that another account has or had. A secret that another kit has is refused too. So hardware
  that's refurbished for another household needs a new serial and a new secret.
- A reading that's older than the last one is refused, and the same one again changes nothing.
- Each caller may send 100 wrong check digits, in readings and retirements together, and gets one
  try back each minute. With none left, even a true reading gets 429 `too_many`, with a `retry-after`.
  Right digits use up nothing. A restart gives everyone their 100 again. Agents who share a name
  share the limit, so each should have their own.
- If a reading can't tell which codes were skipped, they're shown as `uncertain`. The number of days
  that it replaces is still exact.
- A code's digits are shown only while it's waiting, so a reply with digits is never replayed.
  Payments, reversals and readings ignore an `idempotency-key` header, since they're safe to repeat.
  A swap or a retirement that repeats one gets 409 `already_done`.
- Any agent may see any account or payment.
