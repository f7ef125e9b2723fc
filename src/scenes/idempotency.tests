// Requests that repeat an idempotency key.
import server/scenarios { Reply, wait }
import /src/hardware { Hardware }
import ./steps {
  installed, kit_that_skipped_a_week, refusal, report, signed_in, swap_to, with_accounts,
}

with scenarios

// Sends this the same way each time, as a client does that retries.
fn post_with_key(path: Str, body: Str, clerk: Str = "olive") -> Reply {
  signed_in(clerk).with_header("idempotency-key", "key{path.replace("/", "-")}").post(path, body)
}

test "a request that repeats an idempotency key doesn't get a settled code's digits" {
  with_accounts(1, () => {
    kit = kit_that_skipped_a_week()
    payment = ("/payments", `{"receipt":"R1","account":"A1","amount":750}`)
    reading = ("/kits/SK-1/readings", kit.reading()[..])
    swap = ("/accounts/A1/swaps", `{"kit":"SK-2"}`)
    retirement = ("/kits/SK-1/retirement", `{"unused_days":0}`)
    for (path, body) in [payment, reading, swap] {
      expect post_with_key(path, body).contains("digits")
    }

    var new_kit = Hardware { serial: "SK-2" }
    expect new_kit.enter(post_with_key(retirement.0, retirement.1).text_at("to_type.0.digits"))
    expect report(new_kit).status() == 200

    paid_again = post_with_key(payment.0, payment.1)
    expect paid_again.int_at("code.number") == 4 and not paid_again.contains("digits")
    expect refusal(post_with_key(reading.0, reading.1)) == "409 kit_retired"
    for (path, body) in [swap, retirement] {
      expect refusal(post_with_key(path, body)) == "409 already_done"
    }
  })
}

test "a swap that repeats an idempotency key doesn't take out a kit that was put back since" {
  with_accounts(1, () => {
    expect post_with_key("/accounts/A1/swaps", `{"kit":"SK-2"}`).status() == 201
    expect swap_to("SK-1").status() == 201
    expect refusal(post_with_key("/accounts/A1/swaps", `{"kit":"SK-2"}`)) == "409 already_done"
    expect installed() == "SK-1"
  })
}

test "a swap's idempotency key only stops the same clerk, and only for a day" {
  (clerk, later, is_stopped) =
    each(("olive", 0h, true), ("olive", 23h, true), ("olive", 25h, false), ("omar", 0h, false))
  with_accounts(2, () => {
    (path, body) = ("/accounts/A1/swaps", `{"kit":"SK-3"}`)
    expect post_with_key(path, body).status() == 201 and swap_to("SK-1").status() == 201
    wait(later)
    again = post_with_key(path, body, clerk)
    if is_stopped {
      expect refusal(again) == "409 already_done" and installed() == "SK-1"
    } else {
      expect again.status() == 201 and installed() == "SK-3"
    }
  })
}

test "a reversal that repeats an idempotency key is shown as things stand" {
  with_accounts(1, () => {
    kit = kit_that_skipped_a_week()
    expect post_with_key("/payments/B1/reversal", `{}`).contains("digits")
    expect report(kit).int_at("days_cancelled") == 7
    again = post_with_key("/payments/B1/reversal", `{}`)
    expect again.status() == 200 and not again.contains("digits")
  })
}
