# Notes

## Open questions
- **What does the firmware really do?** SPEC.md gives no format, so this service defines one. A kit
  accepts the five codes after its last. Its display shows that last number, the total of the days
  that it has ever accepted, and check digits. Real kits have to match, or src/keypad.stet has to
  change.
- **When can a swapped-out kit no longer accept a code?** It's offline, so the service can't switch
  it off. Its days stay waiting until the office retires it, which is the office's word that the
  hardware is back or destroyed. A stolen kit's days therefore wait for good.
- **What if a retired kit's display is dead?** Nobody can know what it accepted. The office says how
  many of its waiting days to replace.
- **What about light that's left on a kit when it breaks?** Days count as used once a kit accepts
  them, so a swap doesn't carry those over. They still count toward paying it off.
- **Should days that a fully paid kit skipped get a code?** They don't, since typing that code first
  would skip the unlock. They're counted as covered by the unlock, so the books still balance.
- **Can a payment be reversed?** Not here, since a code can't be taken back. Money beyond the price
  is recorded and shown as overpaid, and refunding it is left to the office.
- **Should a retirement be checked more closely?** An earlier true reading passes as the final one,
  and then days that the kit accepted since are given again. An estimate needn't match any set of
  the waiting codes. The service could refuse such estimates, but only the kit could date a reading.
- **Should agents still see a swapped-out kit's waiting codes?** They do until it's retired, even its
  unlock, so they could light a stolen kit. Those digits could be kept for the office.
- **Can a mistaken swap be undone?** No. The first kit can't go back on the account, so the household
  needs other hardware. Taking back an account's own unretired kit could be allowed.
- **What happens after a restore from an older backup?** Code numbers are issued again, so a kit that
  took the lost ones refuses the new ones, and its true display may be refused. Sending the lost
  payments again, in order and before any new ones, gives the same codes only if no replacement or
  swap was lost with them. Otherwise the kit has to be swapped.
- **Is the limit on wrong check digits the right one?** SPEC.md gives none. At one a minute, a year
  of guessing has about one chance in 200 of passing an invented reading, which would get a household
  free days. Agents who share a name share the limit, so each should have their own.

## Rules that must always hold
1. Every whole day that I pay for gets me a code, and a payment counts once, however often it's
   reported.
2. My days always add up to exactly what I paid for.
3. Skipped days are replaced only when my kit can no longer accept the original code, so nobody
   gets the same day twice.
4. Whichever messages I lost, and in whatever order I typed the rest, the service believes my kit's
   display and makes good every day that I skipped.
5. Once I've paid in full, and no sooner, the kit in my house has a permanent unlock, even if it's
   not the kit that I started with.
6. A code that I was sent never changes, and nobody outside the office can make one up.
7. Once one of my codes is settled or a kit of mine is retired, that's final.
8. My receipt always names the code that it bought.
9. No reply gives away my kit's secret, or the right check digits for a reading.
10. Nobody can get an invented reading believed by trying check digits in bulk.

## Other rules
- Amounts are whole shillings, up to 100,000,000, and a plan has at most 3,650 days.
- Shillings that don't make up a whole day count toward the next, so a small payment may get no code.
- The payment that reaches the price gets only the unlock, which covers its days.
- The unlock obeys the window too, so a kit that's over five codes behind needs earlier ones first.
- Serials, account ids and receipts are 1 to 40 capital letters, digits or hyphens.
- A receipt that's sent again with another account or amount is refused.
- A serial is installed only once, and a secret that another kit has is refused. So refurbished
  hardware needs a new serial and a new secret.
- A reading that's older than the last one is refused, and the same one again changes nothing.
- Each caller may send 100 wrong check digits, in readings and retirements together, and gets one
  try back each minute. With none left, even a true reading gets 429 `too_many`, with a `retry-after`.
  Right digits use up nothing. A restart gives everyone their 100 again.
- If a reading can't tell which codes were skipped, they're shown as `uncertain`. The number of days
  that it replaces is still exact.
- A code's digits are shown only while it's waiting, so a reply with digits is never replayed.
  Payments and readings ignore an `idempotency-key` header, since they're safe to repeat. A swap or
  a retirement that repeats one gets 409 `already_done`.
- Any agent may see any account.
