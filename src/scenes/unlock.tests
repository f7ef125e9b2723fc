// The unlock of a kit that's paid off, and what to type before it.
import tasks
import server/scenarios { kill, start }
import /src/hardware { Hardware }
import ./steps {
  agent, buy, digits_in, installed, kit_that_skipped_a_week, look_up, move, numbers, pay, refusal,
  report, reverse, shown, swap_to, with_accounts,
}

with scenarios

test "the payment that reaches the price gets the unlock, and the excess is shown" {
  with_accounts(1, () => {
    expect not pay("R1", 1499).contains(`"unlock"`)
    last = pay("R2", 21)
    expect last.text_at("code.digits").starts_with("0002 9999 ")
    expect last.json_at("account.unlock") == last.json_at("code")
    expect shown("shillings.owed") == 0 and shown("shillings.overpaid") == 20
  })
}

test "a household that lost five texts and then paid off is told what to type before its unlock" {
  with_accounts(1, () => {
    _ = buy([50; 5])
    expect numbers(look_up("B5"), "account.before_unlock") == []
    last = pay("R1", 1250)
    expect last.text_at("code.digits").starts_with("0006 9999 ")
    expect last.json_at("account.before_unlock") == "[{look_up("B1").json_at("code")}]"

    var kit = Hardware { serial: "SK-1" }
    expect not kit.enter(last.text_at("code.digits"))
    expect kit.enter(last.text_at("account.before_unlock.0.digits"))
    expect numbers(report(kit), "account.before_unlock") == []
    expect kit.enter(last.text_at("code.digits")) and kit.is_unlocked
  })
}

test "a move that pays an account off gets the unlock, and can't be reversed in turn" {
  with_accounts(2, () => {
    _ = buy([50; 6], "A2")
    _ = pay("M1", 1250)
    reply = move("M1", "A2", "M2")
    expect reply.text_at("moved.code.kit") == "SK-2"
    expect reply.text_at("moved.code.digits").starts_with("0007 9999 ")
    expect reply.int_at("moved.account.shillings.overpaid") == 50
    expect numbers(reply, "moved.account.before_unlock") == [2]
    expect shown("days_advanced") == 25
    expect refusal(reverse("M2")) == "409 unlock_issued"
  })
}

test "the new kit is unlocked, whether the last payment is before or after the swap" {
  pays_first = each(true, false)
  with_accounts(1, () => {
    if pays_first { _ = pay("R1", 1500) }
    expect swap_to("SK-2").contains(`"unlock"`) == pays_first
    if not pays_first { _ = pay("R1", 1500) }
    digits = agent().get("/accounts/A1").text_at("unlock.digits")
    var old_kit = Hardware { serial: "SK-1" }, new_kit = Hardware { serial: "SK-2" }
    expect not old_kit.enter(digits)
    expect new_kit.enter(digits) and new_kit.is_unlocked
  })
}

test "a kit that's put back in a paid-off house has one unlock, whenever it was paid for" {
  pays_first = each(true, false)
  with_accounts(1, () => {
    var kit = kit_that_skipped_a_week()
    if pays_first { _ = pay("R1", 750) }
    _ = swap_to("SK-2")
    if not pays_first { _ = pay("R1", 750) }
    back = swap_to("SK-1")
    expect back.int_at("unlock.number") == 4 and back.int_at("kits.0.codes_issued") == 4
    expect kit.enter(back.text_at("unlock.digits")) and kit.is_unlocked

    expect report(kit).status() == 200
    expect swap_to("SK-2").text_at("unlock.digits").starts_with("0001 9999 ")
    again = swap_to("SK-1")
    expect again.text_at("unlock.status") == "accepted" and again.int_at("unlock.number") == 4
  })
}

test "a kit that's put back ten codes behind comes with what to type before its unlock" {
  with_accounts(1, () => {
    _ = buy([50; 10])
    _ = swap_to("SK-2")
    last = pay("R1", 1000)
    expect last.text_at("code.kit") == "SK-2" and last.int_at("account.unlock.number") == 1
    expect numbers(last, "account.before_unlock") == []

    back = swap_to("SK-1")
    expect back.int_at("unlock.number") == 11 and numbers(back, "before_unlock") == [1, 6]
    var kit = Hardware { serial: "SK-1" }
    for digits in digits_in(back, "before_unlock") { expect kit.enter(digits) }
    expect kit.enter(back.text_at("unlock.digits")) and kit.is_unlocked

    kill()
    start([])
    expect agent().get("/accounts/A1").body == back.body
  })
}

test "when the last payment races a swap, the new kit gets the unlock" {
  with_accounts(1, () => {
    _ = simulate(only: [], () => tasks.map_index(2, i => if i == 0 {
      pay("R1", 1500)
    } else {
      swap_to("SK-2")
    }))

    expect agent().get("/accounts/A1").text_at("unlock.kit") == "SK-2"
  })
}

test "when the last payment races two swaps back, the kit comes back once and gets the unlock" {
  with_accounts(1, () => {
    _ = swap_to("SK-2")
    replies = simulate(only: [], () => tasks.map_index(3, i => if i == 0 {
      pay("R1", 1500)
    } else {
      swap_to("SK-1")
    }))

    expect replies.map(reply => reply.status()).sorted() == [201, 201, 409]
    expect agent().get("/accounts/A1").text_at("unlock.kit") == "SK-1"
    expect shown("kits.0.codes_issued") == 1
  })
}

test "whatever fails, a kit is put back with its unlock or not at all" {
  with_accounts(1, () => {
    _ = swap_to("SK-2")
    _ = pay("R1", 1500)
    first = simulate(() => swap_to("SK-1"))
    is_back = installed() == "SK-1"
    if first.end is :status(201) { expect is_back }
    expect shown("kits.0.codes_issued") == if is_back { 1 } else { 0 }
    expect swap_to("SK-1").status() == if is_back { 409 } else { 201 }
    expect shown("kits.0.codes_issued") == 1
  })
}
