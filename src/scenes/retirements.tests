// Retiring a kit that was swapped out.
import tasks
import server/scenarios { kill, start }
import /src/hardware { Hardware }
import ./steps {
  agent, buy, installed, kit_that_skipped_a_week, misread, numbers, office, pay, refusal, report,
  retire, retire_dead, shown, swap_to, with_accounts,
}

with scenarios

test "retiring the old kit moves the days that it never got to the new one, once" {
  with_accounts(1, () => {
    old_kit = kit_that_skipped_a_week()
    expect refusal(retire(old_kit)) == "409 still_installed"
    _ = swap_to("SK-2")
    settlement = retire(old_kit)
    expect settlement.json_at("account.days") == `{"issued":27,"used":3,"waiting":12,"replaced":12}`
    var new_kit = Hardware { serial: "SK-2" }
    expect new_kit.enter(settlement.text_at("replacement.digits")) and new_kit.total_days == 12

    for reply in [
      retire(old_kit),
      retire_dead("SK-1", 0),
      report(old_kit),
      agent().get("/kits/SK-1/states"),
    ] {
      expect refusal(reply) == "409 kit_retired"
    }

    expect not agent().get("/kits/SK-1/codes").contains("digits")
  })
}

test "a kit with a dead display is retired on an estimate, of at most its waiting days" {
  with_accounts(1, () => {
    _ = buy([350, 150])
    _ = swap_to("SK-2")
    expect office().post("/kits/SK-1/retirement", `{}`).status() == 400
    expect refusal(retire_dead("SK-1", 11)) == "409 too_many_days"
    settlement = retire_dead("SK-1", 3)
    expect settlement.text_at("settled.1.status") == "uncertain"
    expect settlement.json_at("account.days") == `{"issued":13,"used":7,"waiting":3,"replaced":3}`
  })
}

test "a retirement's body and check digits are refused before a kit that's still installed is" {
  with_accounts(2, () => {
    (kit, path) = (Hardware { serial: "SK-1" }, "/kits/SK-1/retirement")
    expect office().post(path, "\{\"reading\":{kit.reading()},\"unused_days\":0}").status() == 400
    expect refusal(office().post(path, "\{\"reading\":{misread(kit)}}")) == "422 misread"
    expect refusal(retire_dead("SK-1", 99)) == "409 still_installed"
  })
}

test "a retired spare's days go to the kit that was put back, even after a restart" {
  with_accounts(1, () => {
    _ = pay("R1", 350)
    _ = swap_to("SK-2")
    _ = pay("R2", 150)
    _ = swap_to("SK-1")

    // The kit skips its first code, which is replaced by code 3.
    var kit = Hardware { serial: "SK-1" }
    expect kit.enter(pay("R3", 100).text_at("code.digits")) and report(kit).status() == 200

    for serial in ["SK-2", "SK-1"] {
      swapped = swap_to(serial)
      expect swapped.status() == 201 and swapped.int_at("kits.size") == 2
    }

    kill()
    start([])
    expect installed() == "SK-1"
    settlement = retire(Hardware { serial: "SK-2" })
    expect settlement.int_at("days_replaced") == 3 and numbers(settlement, "to_type") == [3, 4]
    expect settlement.text_at("replacement.kit") == "SK-1"
    expect settlement.json_at("replacement") == settlement.json_at("to_type.1")
    expect settlement.int_at("account.days_bought") == 12
    expect settlement.json_at("account.days") == `{"issued":22,"used":2,"waiting":10,"replaced":10}`
  })
}

test "a retired kit can't be put back, since it would take days that have been replaced" {
  with_accounts(1, () => {
    old_kit = kit_that_skipped_a_week()
    _ = swap_to("SK-2")
    retired = retire(old_kit)
    expect refusal(swap_to("SK-1")) == "409 kit_taken"
    expect agent().get("/accounts/A1").body == retired.json_at("account")
  })
}

test "when putting a kit back races its retirement, only one is carried out" {
  with_accounts(1, () => {
    _ = pay("R1", 350)
    _ = swap_to("SK-2")
    replies = simulate(only: [], () => tasks.map_index(2, i => if i == 0 {
      swap_to("SK-1")
    } else {
      retire_dead("SK-1", 7)
    }))

    if replies[0].status() == 201 {
      expect refusal(replies[1]) == "409 still_installed"
      expect installed() == "SK-1" and shown("days.replaced") == 0
    } else {
      expect refusal(replies[0]) == "409 kit_taken"
      expect installed() == "SK-2" and shown("days.replaced") == 7
    }
  })
}
