// Readings of a kit's display, and the states that it could be in.
import tasks
import server/scenarios { anonymous }
import /src/hardware { Hardware }
import /src/main { with_server }
import ./steps {
  agent, buy, digits_in, kit_that_skipped_a_week, open, pay, refusal, register_with, report,
  retire_dead, shown, with_accounts,
}

with scenarios

test "the example in README.md gets the replies that it shows" {
  with_server(() => {
    expect register_with("SK-1", "000102030405060708090a0b0c0d0e0f").status() == 201
    expect open("A1", "SK-1", days: 365).int_at("shillings.owed") == 18_250
    expect pay("R1", 350).text_at("code.digits") == "0001 0007 8055 2572"
    expect pay("R2", 150).text_at("code.digits") == "0002 0003 3799 5934"
    settlement =
      agent().post("/kits/SK-1/readings", `{"last_code":2,"total_days":3,"check":"16635291"}`)
    expect digits_in(settlement, "to_type") == ["0003 0007 0342 7607"]
    expect settlement.json_at("account.days") == `{"issued":17,"used":3,"waiting":7,"replaced":7}`
  })
}

test "a reading finds the skipped code, and the household gets every day" {
  with_accounts(1, () => {
    var kit = kit_that_skipped_a_week()
    settlement = report(kit)
    expect settlement.text_at("settled.0.status") == "skipped"
    expect settlement.text_at("settled.1.status") == "accepted"
    expect not settlement.json_at("settled").contains("digits")
    expect settlement.json_at("replacement") == settlement.json_at("to_type.1")
    expect settlement.json_at("account.days") == `{"issued":22,"used":3,"waiting":12,"replaced":7}`
    for i in 0..2 { expect kit.enter(settlement.text_at("to_type.{i}.digits")) }
    expect report(kit).json_at("account.days") == `{"issued":22,"used":15,"waiting":0,"replaced":7}`
  })
}

test "a reading narrows the states that a kit could be in" {
  with_accounts(1, () => {
    kit = kit_that_skipped_a_week()
    before = agent().get("/kits/SK-1/states")
    expect before.int_at("count") == 8
    expect before.json_at("states.3") == `{"last_code":3,"total_days":[5,8,12,15]}`
    _ = report(kit)
    after = agent().get("/kits/SK-1/states")
    expect after.int_at("count") == 4
    expect after.json_at("states.0") == `{"last_code":2,"total_days":[3]}`
    expect after.json_at("states.2") == `{"last_code":4,"total_days":[10,15]}`
  })
}

test "the states are listed a page at a time, and each page counts them all" {
  with_accounts(2, () => {
    _ = buy([350, 150, 250])
    first = agent().get("/kits/SK-1/states?limit=2")
    expect first.int_at("count") == 8 and first.int_at("next") == 2
    expect first.json_at("states")
      == `[{"last_code":0,"total_days":[0]},{"last_code":1,"total_days":[7]}]`

    last = agent().get("/kits/SK-1/states?from=2&limit=2")
    expect last.int_at("count") == 8 and not last.contains(`"next"`)
    expect last.json_at("states")
      == `[{"last_code":2,"total_days":[3,10]},{"last_code":3,"total_days":[5,8,12,15]}]`

    expect agent().get("/kits/SK-1/states?from=9").json_at("states") == "[]"
    for list in ["states", "codes"] {
      for limit in [0, 201] {
        expect agent().get("/kits/SK-1/{list}?limit={limit}").status() == 400
      }
    }
  })
}

test "a kit that isn't sold has no readings or states, and can't be retired" {
  with_accounts(2, () => {
    expect report(Hardware { serial: "SK-3" }).status() == 404
    expect agent().get("/kits/SK-3/states").status() == 404
    expect retire_dead("SK-3", 0).status() == 404
  })
}

test "a reading that's miscopied, impossible, old or a stranger's replaces nothing" {
  with_accounts(1, () => {
    var kit = Hardware { serial: "SK-1" }
    for digits in buy([350, 150]) { expect kit.enter(digits) }
    miscopied = kit.reading().replace(`"total_days":10`, `"total_days":3`)
    expect refusal(agent().post("/kits/SK-1/readings", miscopied)) == "422 misread"
    expect refusal(report(Hardware { ..kit, total_days: 9 })) == "409 impossible_reading"
    expect anonymous().post("/kits/SK-1/readings", kit.reading()).status() == 401
    expect report(kit).status() == 200
    expect refusal(report(Hardware { serial: "SK-1" })) == "409 stale_reading"
    expect shown("days.replaced") == 0
  })
}

test "two reports of one reading, beside a payment, replace the days once" {
  with_accounts(1, () => {
    kit = kit_that_skipped_a_week()
    replies = simulate(only: [], () => tasks.map_index(3, i => if i < 2 {
      report(kit)
    } else {
      pay("R1", 50)
    }))

    expect replies[..2].map(reply => reply.int_at("days_replaced")).sorted() == [0, 7]
    expect replies[2].status() == 201 and shown("days.waiting") == 13
  })
}

test "whatever fails, a reading that's sent again replaces the days once" {
  with_accounts(1, () => {
    kit = kit_that_skipped_a_week()
    _ = simulate(() => report(kit))
    expect report(kit).int_at("to_type.1.days") == 7
    expect shown("days.replaced") == 7
  })
}
