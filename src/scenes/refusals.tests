// The exact words of each refusal that the service makes itself.
import codec
import server/scenarios { Reply }
import /src/hardware { Hardware, secret_of }
import ./steps {
  agent, buy, kit_that_skipped_a_week, misread, move, office, open, pay, refusal, register,
  register_with, report, retire, retire_dead, reverse, swap_to, with_accounts,
}

with scenarios

// Returns a refusal's status, code and sentence.
fn in_full(reply: Reply) -> Text { "{refusal(reply)}: {reply.text_at("message")}" }

test "what a refused registration, sale or swap says" {
  with_accounts(2, () => {
    expect in_full(register("SK-1")) == "409 serial_taken: That serial is already registered."
    expect in_full(register_with("SK-9", codec.hex(secret_of("SK-1"))))
      == "409 secret_taken: Another kit has that secret."
    expect in_full(open("A1", "SK-3")) == "409 id_taken: That account already exists."
    expect in_full(open("A3", "SK-9")) == "422 unknown_kit: That kit isn't registered."
    expect in_full(swap_to("SK-1"))
      == "409 kit_taken: That kit is already in the house, or is retired."
    expect in_full(swap_to("SK-2")) == "409 kit_taken: That kit has already been installed."
    expect swap_to("SK-9", "A9").status() == 404
  })
}

test "what a refused payment or reversal says" {
  with_accounts(2, () => {
    _ = buy([100, 1500])
    _ = reverse("B1")
    for reply in [pay("B1", 99), move("B2", "A2", "B1")] {
      expect in_full(reply) == "409 receipt_reused: That receipt was for another payment."
    }

    expect in_full(office().post("/payments/B2/reversal", `{"to_account":"A2"}`))
      == "400 bad_request: Send both to_account and new_receipt, or neither."
    expect in_full(move("B1", "A2", "M1"))
      == "409 already_reversed: That payment was reversed in another way."
    expect in_full(move("B2", "A1", "M1"))
      == "409 same_account: The payment is already on that account."
    expect in_full(reverse("B2"))
      == "409 unlock_issued: That account has its unlock, so it has to stay paid in full."
  })
}

test "what a refused reading or retirement says" {
  with_accounts(1, () => {
    kit = kit_that_skipped_a_week()
    expect report(kit).status() == 200
    expect in_full(agent().post("/kits/SK-1/readings", misread(kit)))
      == "422 misread: The check digits don't match. Read the display again."
    expect in_full(report(Hardware { serial: "SK-1" }))
      == "409 stale_reading: A later reading is already recorded."
    expect in_full(report(Hardware { ..kit, total_days: 4 }))
      == "409 impossible_reading: The issued codes can't lead to that display."
    expect in_full(retire(kit)) == "409 still_installed: Swap that kit out first."

    _ = swap_to("SK-2")
    expect in_full(office().post("/kits/SK-1/retirement", `{}`))
      == "400 bad_request: Send either reading or unused_days."
    expect in_full(retire_dead("SK-1", 13))
      == "409 too_many_days: That's more days than are waiting on the kit."
    expect retire(kit).status() == 200
    expect in_full(report(kit)) == "409 kit_retired: That kit is retired."
  })
}
