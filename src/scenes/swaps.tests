// Swapping in a new kit, and putting an earlier one back. unlock.tests has swaps in a paid-off
// house.
import server/scenarios { kill, start }
import /src/hardware { Hardware }
import ./steps {
  agent, books, installed, kit_that_skipped_a_week, look_up, numbers, open, pay, refusal, register,
  report, retire_dead, reverse, shown, swap_to, with_accounts,
}

with scenarios

test "wherever an account is shown, it names the kit in the house" {
  with_accounts(1, () => {
    expect installed() == "SK-1" and pay("R1", 350).text_at("account.installed") == "SK-1"
    expect swap_to("SK-2").text_at("installed") == "SK-2" and installed() == "SK-2"
    for reply in [look_up("R1"), report(Hardware { serial: "SK-1" }), reverse("R1")] {
      expect reply.text_at("account.installed") == "SK-2"
    }
  })
}

test "a swap needs a registered kit that's out of the house, and that nobody else has had" {
  with_accounts(1, () => {
    expect refusal(swap_to("SK-9")) == "422 unknown_kit"
    expect swap_to("SK-2").status() == 201
    expect refusal(swap_to("SK-2")) == "409 kit_taken"
    expect register("SK-3").status() == 201 and open("A3", "SK-3").status() == 201
    for serial in ["SK-1", "SK-2"] {
      expect refusal(swap_to(serial, "A3")) == "409 kit_taken"
      expect refusal(open("A2", serial)) == "409 kit_taken"
    }

    expect swap_to("SK-1").status() == 201
  })
}

test "a swap replaces nothing, and what the old kit turns out to have skipped goes to the new one" {
  with_accounts(1, () => {
    old_kit = kit_that_skipped_a_week()
    expect swap_to("SK-2").int_at("kits.1.codes_issued") == 0
    var new_kit = Hardware { serial: "SK-2" }
    expect new_kit.enter(report(old_kit).text_at("replacement.digits"))
    expect new_kit.total_days == 7 and shown("kits.0.days.waiting") == 5
  })
}

test "a kit that's put back is listed once, and keeps its codes and its account's money" {
  with_accounts(1, () => {
    expect installed() == "SK-1"
    first = pay("R1", 350)
    expect first.text_at("code.digits").starts_with("0001 0007 ")
    expect swap_to("SK-2").text_at("installed") == "SK-2"
    spare = pay("R2", 150)
    expect spare.text_at("code.kit") == "SK-2"
    expect spare.text_at("code.digits").starts_with("0001 0003 ")

    back = swap_to("SK-1")
    expect back.status() == 201 and back.text_at("installed") == "SK-1"
    expect back.int_at("kits.size") == 2 and books(back, at: "") == [500, 10, 0, 10]
    for i, serial in ["SK-1", "SK-2"] {
      expect back.text_at("kits.{i}.serial") == serial and back.int_at("kits.{i}.codes_issued") == 1
    }

    expect back.json_at("shillings") == spare.json_at("account.shillings")
    expect look_up("R1").json_at("code") == first.json_at("code")
  })
}

test "a kit that's put back gets the next codes, and the spare stays with its household" {
  with_accounts(1, () => {
    _ = pay("R1", 350)
    _ = swap_to("SK-2")
    _ = pay("R2", 150)
    _ = swap_to("SK-1")
    expect register("SK-3").status() == 201 and open("A2", "SK-3").status() == 201

    var kit = Hardware { serial: "SK-1" }
    expect kit.enter(pay("R3", 100).text_at("code.digits"))
    expect kit.last_code == 2 and kit.total_days == 2

    for reply in [swap_to("SK-1"), swap_to("SK-2", "A2"), open("A3", "SK-2")] {
      expect refusal(reply) == "409 kit_taken"
    }

    expect refusal(retire_dead("SK-1", 0)) == "409 still_installed"

    settlement = report(kit)
    expect settlement.int_at("days_replaced") == 7 and numbers(settlement, "to_type") == [3]
    expect settlement.text_at("replacement.kit") == "SK-1"
    expect settlement.json_at("replacement") == settlement.json_at("to_type.0")
  })
}

test "the newest kit can be put back too, and a newer one can follow it" {
  with_accounts(2, () => {
    for serial in ["SK-3", "SK-1", "SK-3"] { expect swap_to(serial).status() == 201 }
    kill()
    start([])
    account = agent().get("/accounts/A1")
    expect account.text_at("installed") == "SK-3" and account.int_at("kits.size") == 2
    expect account.text_at("kits.0.serial") == "SK-1" and account.text_at("kits.1.serial") == "SK-3"
    paid = pay("R1", 100)
    expect paid.text_at("code.kit") == "SK-3" and paid.int_at("code.number") == 1

    expect register("SK-4").status() == 201 and swap_to("SK-4").status() == 201
    next = pay("R2", 50)
    expect next.text_at("code.kit") == "SK-4" and next.int_at("code.number") == 1
  })
}
