// How the days that a reversal advanced are repaid or cancelled.
import server/scenarios
import /src/hardware { Hardware }
import ./steps {
  books, move, numbers, pay, refusal, report, retire_dead, reverse, swap_to, with_accounts,
}

with scenarios

test "payments repay the advance that a move left, and only the rest gets a code" {
  with_accounts(2, () => {
    _ = pay("R1", 350)
    _ = move("R1", "A2", "R1-M")
    part = pay("R2", 150)
    expect not part.contains(`"code":`) and part.int_at("days_repaid") == 3
    expect numbers(part, "resend") == [1] and part.int_at("account.days_advanced") == 4
    rest = pay("R3", 300)
    expect rest.int_at("days_repaid") == 4 and numbers(rest, "resend") == [1]
    expect rest.text_at("code.digits").starts_with("0002 0002 ") and books(rest) == [450, 9, 0, 9]
    again = pay("R2", 150)
    expect again.int_at("days_repaid") == 3 and not again.contains(`"code":`)
  })
}

test "a payment that repays an advance can buy the unlock, and the account then stays paid off" {
  with_accounts(1, () => {
    expect pay("R1", 1000).text_at("code.digits").starts_with("0001 0020 ")
    expect reverse("R1").int_at("account.days_advanced") == 20
    full = pay("R2", 1500)
    expect full.int_at("days_repaid") == 20 and numbers(full, "resend") == [1]
    expect full.text_at("code.digits").starts_with("0002 9999 ")
    expect full.int_at("account.days_covered_by_unlock") == 10 and books(full) == [1500, 30, 0, 20]
    _ = pay("R3", 1500)
    reversed = reverse("R2")
    expect reversed.status() == 201 and books(reversed) == [1500, 30, 0, 20]
    expect reversed.int_at("account.shillings.overpaid") == 0
    expect reversed.json_at("account.unlock") == full.json_at("code")
    expect refusal(reverse("R3")) == "409 unlock_issued"
  })
}

test "a reading's skipped days cancel an advance, and only the rest gets a code" {
  with_accounts(2, () => {
    // The kit skips the week that a move bought.
    _ = pay("R1", 350)
    _ = move("R1", "A2", "R1-M")
    var kit = Hardware { serial: "SK-2" }
    expect kit.enter(pay("R2", 100, "A2").text_at("code.digits"))
    expect kit.last_code == 2 and kit.total_days == 2
    expect pay("R3", 150, "A2").text_at("code.digits").starts_with("0003 0003 ")
    expect reverse("R3").int_at("account.days_advanced") == 3
    settlement = report(kit)
    expect settlement.int_at("days_replaced") == 7 and settlement.int_at("days_cancelled") == 3
    expect settlement.text_at("replacement.digits").starts_with("0004 0004 ")
    expect numbers(settlement, "to_type") == [3, 4] and books(settlement) == [450, 9, 0, 7]
    expect settlement.json_at("account.days") == `{"issued":16,"used":2,"waiting":7,"replaced":7}`
  })
}

test "a retirement whose days all cancel an advance issues no code" {
  with_accounts(1, () => {
    expect not pay("R1", 30).contains(`"code":`)
    expect pay("R2", 30).text_at("code.digits").starts_with("0001 0001 ")
    expect books(reverse("R1")) == [30, 0, 1, 1]
    expect swap_to("SK-2").status() == 201
    settlement = retire_dead("SK-1", 1)
    expect settlement.int_at("days_replaced") == 1 and settlement.int_at("days_cancelled") == 1
    expect not settlement.contains("replacement") and books(settlement) == [30, 0, 0, 0]
  })
}
