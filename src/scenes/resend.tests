// The codes that a repayment lists in `resend`. histories.tests tries it on random histories.
import server/scenarios
import /src/hardware { Hardware }
import ./steps {
  buy, digits_in, kit_that_skipped_a_week, look_up, numbers, open, pay, register, report, reverse,
  swap_to, with_accounts,
}

with scenarios

test "a repayment resends the reversed codes that are waiting on the kit in the house, in order" {
  with_accounts(1, () => {
    sent = buy([100, 100, 100, 100, 100])
    for receipt in ["B4", "B1", "B2"] { expect reverse(receipt).status() == 201 }

    // Another account's reversed code has the same number as one of this account's own.
    expect register("SK-3").status() == 201 and open("A2", "SK-3").status() == 201
    for i in 1..=3 { _ = pay("C{i}", 50, "A2") }
    expect reverse("C3").int_at("code.number") == 3

    expect numbers(pay("R1", 49), "resend") == []
    repaid = pay("R2", 1)
    expect numbers(repaid, "resend") == [1, 2, 4] and repaid.text_at("resend.2.digits") == sent[3]

    var kit = Hardware { serial: "SK-1" }
    expect kit.enter(sent[0]) and report(kit).status() == 200
    expect numbers(look_up("R2"), "resend") == [2, 4]

    _ = swap_to("SK-2")
    expect pay("R3", 300).int_at("code.number") == 1
    expect numbers(look_up("R2"), "resend") == []
    _ = reverse("R3")
    expect look_up("R2").text_at("resend.0.kit") == "SK-2"
  })
}

test "a repayment that's reversed no longer hands out the code that it repaid" {
  with_accounts(1, () => {
    expect pay("Z1", 1450).text_at("code.digits").starts_with("0001 0029 ")
    _ = reverse("Z1")
    repaid = pay("R6", 50)
    expect repaid.int_at("days_repaid") == 1 and numbers(repaid, "resend") == [1]

    reversed = reverse("R6")
    expect reversed.status() == 201 and reversed.int_at("days_repaid") == 1
    expect numbers(reversed, "resend") == [] and reversed.int_at("account.days_advanced") == 29
    for again in [look_up("R6"), reverse("R6"), pay("R6", 50)] {
      expect again.status() == 200 and again.body == reversed.body
    }
  })
}

test "a household whose kit has passed a resent code gets those days from a reading" {
  with_accounts(1, () => {
    var kit = kit_that_skipped_a_week()
    _ = reverse("B1")
    expect not kit.enter(pay("R1", 350).text_at("resend.0.digits"))
    settlement = report(kit)
    expect settlement.int_at("days_replaced") == 7 and settlement.int_at("days_cancelled") == 0
    for i in 0..2 { expect kit.enter(settlement.text_at("to_type.{i}.digits")) }
    expect kit.total_days == 15 and numbers(look_up("R1"), "resend") == []
  })
}

test "a repayment resends a kit's reversed code once that kit is back, and not before" {
  with_accounts(1, () => {
    reversed = pay("R1", 200).json_at("code")
    expect reverse("R1").text_at("code.digits").starts_with("0001 0004 ")
    expect swap_to("SK-2").status() == 201
    part = pay("R2", 50)
    expect part.int_at("days_repaid") == 1 and not part.contains(`"code":`)
    expect numbers(part, "resend") == []

    expect swap_to("SK-1").int_at("days_advanced") == 3
    rest = pay("R3", 250)
    expect rest.int_at("days_repaid") == 3 and rest.json_at("resend") == "[{reversed}]"
    expect rest.text_at("code.kit") == "SK-1"
    expect rest.text_at("code.digits").starts_with("0002 0002 ")
  })
}

test "an advance that's repaid on a spare has its codes to resend once the kit is put back" {
  with_accounts(1, () => {
    digits = buy([350])[0]
    _ = reverse("B1")
    _ = swap_to("SK-2")
    expect numbers(pay("R1", 350), "resend") == []
    expect not swap_to("SK-1").contains(digits)
    expect look_up("R1").text_at("resend.0.digits") == digits
  })
}

// A stranger buys a kit's first codes, the household buys a week, and the stranger's are reversed.
fn buy_week_behind_strangers(count: Size) {
  _ = buy(List.filled(count, 50))
  expect pay("R1", 350).int_at("code.number") == count + 1
  for n in 1..=count { expect reverse("B{n}").status() == 201 }
}

test "a household whose code was held up by five reversed ones is resent its own too" {
  with_accounts(1, () => {
    buy_week_behind_strangers(5)
    repaid = pay("R2", 300)
    expect repaid.int_at("days_repaid") == 5
    expect repaid.text_at("code.digits").starts_with("0007 0001 ")
    expect numbers(repaid, "resend") == [1, 2, 3, 4, 5, 6]

    var kit = Hardware { serial: "SK-1" }
    for digits in digits_in(repaid, "resend") { expect kit.enter(digits) }
    expect kit.enter(repaid.text_at("code.digits")) and kit.total_days == 13

    later = pay("R3", 50)
    expect later.int_at("code.number") == 8 and numbers(later, "resend") == []
    expect reverse("R3").status() == 201
    again = pay("R2", 300)
    expect again.status() == 200 and numbers(again, "resend") == [1, 2, 3, 4, 5, 6]
  })
}

test "behind four reversed codes, only those are resent, and never one after the payment's own" {
  with_accounts(1, () => {
    buy_week_behind_strangers(4)
    repaid = pay("R2", 250)
    expect repaid.int_at("days_repaid") == 4
    expect repaid.text_at("code.digits").starts_with("0006 0001 ")
    expect numbers(repaid, "resend") == [1, 2, 3, 4]

    _ = pay("R3", 50)
    expect reverse("R3").int_at("code.number") == 7
    expect numbers(pay("R2", 250), "resend") == [1, 2, 3, 4]
  })
}

test "a payment that repays nothing resends nothing, so its code can skip one that was held up" {
  with_accounts(2, () => {
    buy_week_behind_strangers(5)
    repaid = pay("R2", 250)
    expect not repaid.contains(`"code":`) and numbers(repaid, "resend") == [1, 2, 3, 4, 5, 6]
    later = pay("R3", 50)
    expect later.int_at("code.number") == 7 and numbers(later, "resend") == []

    var kit = Hardware { serial: "SK-1" }
    for digits in digits_in(repaid, "resend")[..5] { expect kit.enter(digits) }
    expect kit.enter(later.text_at("code.digits")) and kit.last_code == 7 and kit.total_days == 6
    settlement = report(kit)
    expect settlement.int_at("days_replaced") == 7
    expect settlement.text_at("replacement.digits").starts_with("0008 0007 ")
  })
}
