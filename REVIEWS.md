# Reviews

The owner has settled questions 1 to 17 below. Those numbered 7, 12, 14 and 15 led to fixes, as did the
reversed payment's `resend` in 13. All else stands, and is in README.md's known limits.

## 2027-01-09, of 7df8efc

**No bug found.** The questions for the owner are below.

### What I tried
All of it ran against the built server, but for the wait of a day in question 3, which was simulated.
- 1,000 random histories of two accounts, with 120 steps each: payments, repeats, reversals, moves,
  lost and late codes, late readings, swaps, swaps back and retirements. The replies' money, days,
  digits, `resend`, `to_type` and states matched a separate model, and no code's fate was named
  wrongly. Every household ended with just its days or its unlock, and a restart changed no account.
- Strangers and agents on the office's routes. Odd numbers, ids, secrets and pages, and misspelled,
  repeated and null fields. Repeated idempotency keys, across a restart.
- Eight callers racing for one kit, 30 times. Fifteen kills during racing payments and moves, which
  lost no answered payment and split no move. Of 400 guesses at check digits from 16 threads, 100
  were answered.
- Ten-year plans with up to 3,649 codes waiting. A reading or a page of states took under 0.1 s.
- Data from the build at 04e7f09, with swapped, retired and paid-off kits. A second server on the
  same data, data through a link, and files that were cut short, damaged, removed or replaced.

### For the owner to decide
These are gaps that README.md or NOTES.md names, or cases next to them. I saw each one, and each could
hurt a household or the seller. The worst are first. Plans are 50 a day for 30 days.

1. **Should the service notice that it has lost payments?** Pay 50, back up, pay 350 and type code 2,
   then restore. The next payment gets another code 2, which the kit refuses, and its true display gets
   409 `impossible_reading`. README.md gives that limit for a restore, but it can happen in two other
   ways. With the journal cut in half after a kill, the server started with 28 of 50 payments, and only
   logged that it had dropped 171 bytes. (After a clean stop, it refuses to start.) And with the data
   folder replaced by a copy while it ran, it answered 201 to a payment that was 404 after a restart.
2. **Should a mistaken retirement have a remedy?** Pay 1000, type the code, swap, and retire the old kit
   on its earlier reading of 0 and 0. The 20 days are given again, the true reading then gets 409
   `kit_retired`, and the kit can't be put back (the open question in NOTES.md). An estimate of 3 days
   was also taken for a kit whose only code had 7.
3. **Is a day long enough for a swap's idempotency key?** Swap to SK-2 with a key, put SK-1 back, and
   send the first swap again. It's refused after 23 hours, but carried out after 25, or at once under
   another clerk's token, or with no key. Codes then go to a kit that isn't in the house. NOTES.md
   says that a repeated key gets 409 `already_done`, and gives neither limit.
4. **Should `resend` cover more cases?** In each of these, a household pays for days and isn't sent a
   code that gives them. A reading finds them, but nothing tells the office that one is needed.
   - Pay 200 and reverse it, swap to a spare, pay 200, and put the first kit back. Neither reply has
     code 1. The next payment's reply has only code 2, and typing that skips the four days.
   - I pay 30, a stranger's 30 buys code 1, I pay 30, and theirs is reversed. Nothing is resent.
   - A stranger's 350 buys code 1, I type my own code 2, theirs is reversed, and I pay 350. I'm resent
     code 1, which my kit refuses.
   - The same, but a reading replaces code 1 with code 3 before the reversal. My 350 gets no code and
     an empty `resend`, so I have those days only if I was given code 3. README.md doesn't list this.
5. **Should a payment that unlocks a kit be final at once?** A payment of 1500 to the wrong account
   can't be reversed (409 `unlock_issued`), so its payer can't have it moved to their own.
6. **Should light that's left on a broken kit carry over?** Pay 1000, type the code, and swap and
   retire the kit that day. The new kit gets none of the 20 days.
7. **Should an unlock come with the codes that it needs first?** Lose five codes, and then pay off. The
   kit refuses the unlock, and neither that reply nor a swap back lists the earlier codes.
8. **Should agents see a swapped-out kit's unlock?** They do until it's retired, so a paid-off account
   can light each kit that it has had, even a stolen one.
9. **Should a spare that was never used go back into stock?** After a mistaken swap is undone, selling
   the spare gets 409 `kit_taken`, though it has no code.
10. **Should the limit on wrong check digits outlast a restart?** An agent who had used all 100 got 100
    more. README.md's one chance in 200 a year leaves that out, and is for each caller.

## 2027-01-09, a second review, of 7612d8f

**No bug found.** The code is the same as above, so I looked where that review didn't.

### What I tried
All of it ran against the built server.
- Many households: 30,000 accounts with 300,000 payments, and 240 that paid daily for three years.
  No payment took over 0.03 s, and a restart took under a second. One account had 2,000 swaps.
- 88 readings and pages of states at once, on ten-year plans, beside payments. All were answered within
  5 s. With `STET_MEMORY` at 256M or 128M, some got 503 or 507, and the server stayed up.
- Repeats and lookups of a receipt racing its first report, through 20 stops and kills, and with writes
  failing at a limit on file size. Every code that anyone was shown was kept, with the same digits.
  Another 25 kills, all but one while the journal was being compacted, lost no answered payment.
- Random data taken from 454f2a7 through 40acf09 to this build, with a kill before each upgrade. No
  field of a reply changed. Both older builds then refused the data, and it still read the same here.
- 4,000 small kits against a list of every order of typing. The states matched, and so did each fate
  in a reading or a retirement, so none was called `uncertain` that could have been told.
- Reversals whose body was empty, cut short, chunked, compressed, a form or not an object. No damaged
  move was taken for a plain reversal. Huge page and code numbers, and badly set tokens.
- Right and wrong check digits mixed for 130 s, from 12 threads. Just 102 wrong ones were answered.

### For the owner to decide
These carry on from the ten above. I saw each one, and none is in README.md's known limits. The worst
are first, and plans are again 50 a day for 30 days.

11. **Should a mistyped sale or secret have a remedy?** Sell a kit at 5 a day in place of 50. Even
    before any payment, it can't be sold again (409 `id_taken` or `kit_taken`) or registered under
    another serial (409 `secret_taken`), and 150 shillings unlock it. A kit that's registered with the
    wrong secret refuses every code, and its readings get 422 `misread`. The only way out that I found
    is to register it under a made-up serial, swap to that, and retire the real one on an estimate.
12. **Should a token that's in both settings be refused?** With the same token for `olive` in
    `OFFICE_TOKENS` and `amos` in `AGENT_TOKENS`, the server starts with no warning, and that agent can
    record payments. An agent who only shares a clerk's name can use up that clerk's tries at check digits.
13. **Should codes for reversed money be handed out before they're paid for?** Pay 1450 and reverse it.
    The next reading's `to_type` has the 29-day code, with nothing to say that it's unpaid. So does the
    `resend` of a payment of 50, even in the reply that reverses that 50. That's as the ticket on
    reversals has it, but it gives 29 days to a household that may never have had the code, and has
    paid nothing.
14. **Should a repayment also resend the household's own waiting codes?** This adds a case to question
    4. Five payments by strangers buy codes 1 to 5, so my kit refuses my own code 6, for 7 days. Theirs
    are reversed, and I pay 300. I'm sent codes 1 to 5 and 7, and typing those in order skips code 6. I
    have 6 of my 13 days until there's a reading.
15. **Should a move's receipt be kept apart from mobile money's?** Move 350 to A2 as D2. If a real
    payment of 350 to A2 is then reported as D2, it gets 200 as a repeat, and isn't credited.
16. **Should the service record who reversed what?** A reversal's line in the log has the clerk and the
    time, but no receipt. No reply names the clerk or the time. Swaps and retirements are the same.
17. **Should a kit's code numbers stop at 9999?** They go on to `10010 0001 4716 5246`, which isn't the
    format in README.md. It took 10,000 payments on one kit, with 8,000 of them reversed, so I don't
    count it as something that a household could meet.
