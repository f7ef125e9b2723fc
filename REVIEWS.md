# Reviews

## 2027-01-09, of 7df8efc

**No bug found.** The questions for the owner are below.

### What I tried
All of it ran against the built server, but for the wait of a day in question 3, which was simulated.
- 1,000 random histories of two accounts, with 120 steps each: payments, repeats, reversals, moves,
  lost and late codes, late readings, swaps, swaps back and retirements. The replies' money, days,
  digits, `resend`, `to_type` and states matched a separate model, and no code's fate was named
  wrongly. Every household ended with just its days or its unlock, and a restart changed no account.
- Strangers and agents on the office's routes. Odd numbers, ids, secrets and pages, and misspelled,
  repeated and null fields. Repeated idempotency keys, across a restart.
- Eight callers racing for one kit, 30 times. Fifteen kills during racing payments and moves, which
  lost no answered payment and split no move. Of 400 guesses at check digits from 16 threads, 100
  were answered.
- Ten-year plans with up to 3,649 codes waiting. A reading or a page of states took under 0.1 s.
- Data from the build at 04e7f09, with swapped, retired and paid-off kits. A second server on the
  same data, data through a link, and files that were cut short, damaged, removed or replaced.

### For the owner to decide
These are gaps that README.md or NOTES.md names, or cases next to them. I saw each one, and each could
hurt a household or the seller. The worst are first. Plans are 50 a day for 30 days.

1. **Should the service notice that it has lost payments?** Pay 50, back up, pay 350 and type code 2,
   then restore. The next payment gets another code 2, which the kit refuses, and its true display gets
   409 `impossible_reading`. README.md gives that limit for a restore, but it can happen in two other
   ways. With the journal cut in half after a kill, the server started with 28 of 50 payments, and only
   logged that it had dropped 171 bytes. (After a clean stop, it refuses to start.) And with the data
   folder replaced by a copy while it ran, it answered 201 to a payment that was 404 after a restart.
2. **Should a mistaken retirement have a remedy?** Pay 1000, type the code, swap, and retire the old kit
   on its earlier reading of 0 and 0. The 20 days are given again, the true reading then gets 409
   `kit_retired`, and the kit can't be put back (the open question in NOTES.md). An estimate of 3 days
   was also taken for a kit whose only code had 7.
3. **Is a day long enough for a swap's idempotency key?** Swap to SK-2 with a key, put SK-1 back, and
   send the first swap again. It's refused after 23 hours, but carried out after 25, or at once under
   another clerk's token, or with no key. Codes then go to a kit that isn't in the house. NOTES.md
   says that a repeated key gets 409 `already_done`, and gives neither limit.
4. **Should `resend` cover more cases?** In each of these, a household pays for days and isn't sent a
   code that gives them. A reading finds them, but nothing tells the office that one is needed.
   - Pay 200 and reverse it, swap to a spare, pay 200, and put the first kit back. Neither reply has
     code 1. The next payment's reply has only code 2, and typing that skips the four days.
   - I pay 30, a stranger's 30 buys code 1, I pay 30, and theirs is reversed. Nothing is resent.
   - A stranger's 350 buys code 1, I type my own code 2, theirs is reversed, and I pay 350. I'm resent
     code 1, which my kit refuses.
   - The same, but a reading replaces code 1 with code 3 before the reversal. My 350 gets no code and
     an empty `resend`, so I have those days only if I was given code 3. README.md doesn't list this.
5. **Should a payment that unlocks a kit be final at once?** A payment of 1500 to the wrong account
   can't be reversed (409 `unlock_issued`), so its payer can't have it moved to their own.
6. **Should light that's left on a broken kit carry over?** Pay 1000, type the code, and swap and
   retire the kit that day. The new kit gets none of the 20 days.
7. **Should an unlock come with the codes that it needs first?** Lose five codes, and then pay off. The
   kit refuses the unlock, and neither that reply nor a swap back lists the earlier codes.
8. **Should agents see a swapped-out kit's unlock?** They do until it's retired, so a paid-off account
   can light each kit that it has had, even a stolen one.
9. **Should a spare that was never used go back into stock?** After a mistaken swap is undone, selling
   the spare gets 409 `kit_taken`, though it has no code.
10. **Should the limit on wrong check digits outlast a restart?** An agent who had used all 100 got 100
    more. README.md's one chance in 200 a year leaves that out, and is for each caller.
