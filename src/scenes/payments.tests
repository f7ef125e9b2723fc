// Payments, and the codes that they buy.
import tasks
import server/scenarios { wait }
import ./steps {
  agent, kit_that_skipped_a_week, look_up, open, pay, refusal, report, retire_dead, shown, swap_to,
  with_accounts,
}

with scenarios

test "a payment that's reported again gets the same code, even days later" {
  with_accounts(1, () => {
    first = pay("R1", 350)
    expect first.status() == 201 and first.int_at("code.days") == 7
    wait(72h)
    again = pay("R1", 350)
    expect again.status() == 200 and again.body == first.body
  })
}

test "a payment can be looked up by its receipt, as things stand" {
  with_accounts(1, () => {
    expect look_up("R1").status() == 404
    first = pay("R1", 350)
    expect first.text_at("receipt") == "R1" and first.int_at("amount") == 350
    expect look_up("R1").body == first.body
    _ = pay("R2", 50)
    expect look_up("R1").json_at("code") == first.json_at("code")
    expect look_up("R1").int_at("account.shillings.paid") == 400
  })
}

test "a repeated receipt names the same code once it's settled, but has no digits" {
  with_accounts(1, () => {
    kit = kit_that_skipped_a_week()
    expect report(kit).status() == 200
    _ = swap_to("SK-2")
    expect pay("B3", 250).text_at("code.digits").starts_with("0003 0005 ")
    expect retire_dead("SK-1", 12).status() == 200
    for i, (amount, status) in [(350, "skipped"), (150, "accepted"), (250, "uncertain")] {
      again = pay("B{i + 1}", amount)
      expect again.status() == 200 and again.text_at("code.status") == status
      expect again.text_at("code.kit") == "SK-1" and again.int_at("code.number") == i + 1
      expect not again.contains("digits")
    }

    expect shown("shillings.paid") == 750
  })
}

test "a bad payment changes nothing" {
  with_accounts(1, () => {
    _ = open("A2", "SK-2")
    _ = pay("R1", 350)
    expect refusal(pay("R1", 351)) == "409 receipt_reused"
    expect refusal(pay("R1", 350, "A2")) == "409 receipt_reused"
    expect pay("r1", 350).status() == 400
    expect pay("R2", 0).status() == 400
    expect pay("R2", 350, "A9").status() == 404
    expect shown("shillings.paid") == 350
  })
}

test "lost codes can be looked up, a page at a time" {
  with_accounts(1, () => {
    sent = [1, 2, 3].map(n => pay("R{n}", 50 * n).json_at("code"))
    expect agent().get("/kits/SK-1/codes?limit=2").body
      == "\{\"codes\":[{sent[0]},{sent[1]}],\"next\":3}"
    expect agent().get("/kits/SK-1/codes?from=3").body == "\{\"codes\":[{sent[2]}]}"
    expect agent().get("/kits/SK-1/codes?from=9").body == `{"codes":[]}`
    expect agent().get("/kits/SK-2/codes").status() == 404
  })
}

test "payments that arrive together each count once, and get different codes" {
  with_accounts(1, () => {
    replies = simulate(only: [], () => tasks.map_index(3, i => pay("R{i % 2}", 100)))
    expect replies.map(reply => reply.status()).sorted() == [200, 201, 201]
    numbers = replies.map(reply => reply.int_at("code.number"))
    expect numbers[0] == numbers[2] and numbers[0] != numbers[1]
    expect shown("days.waiting") == 4
  })
}

test "whatever fails, a code that was sent is kept, and a retry doesn't pay twice" {
  with_accounts(1, () => {
    first = simulate(() => pay("R1", 100))
    _ = pay("R2", 50)
    again = pay("R1", 100)
    if first.end is :status(201) { expect again.json_at("code") == first.json_at("code") }
    expect shown("days.waiting") == 3
  })
}
