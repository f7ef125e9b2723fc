// Taking a payment back, and moving it to another account.
import tasks
import server/scenarios { kill, start }
import ./steps {
  agent, books, books_of, look_up, move, numbers, office, pay, refusal, reverse, shown,
  with_accounts,
}

with scenarios

test "a reversed payment keeps its code, and is never credited or reversed again" {
  with_accounts(1, () => {
    expect reverse("R1").status() == 404
    paid = pay("R1", 350)
    expect paid.json_at("reversed") == "false" and paid.int_at("days_repaid") == 0
    first = reverse("R1")
    expect first.status() == 201 and first.json_at("reversed") == "true"
    expect first.json_at("code") == paid.json_at("code") and books(first) == [0, 0, 7, 7]
    for again in [reverse("R1"), pay("R1", 350), look_up("R1")] {
      expect again.status() == 200 and again.body == first.body
    }

    expect refusal(pay("R1", 351)) == "409 receipt_reused"
  })
}

test "a move buys the right account its own code, and leaves the wrong one's as an advance" {
  with_accounts(2, () => {
    digits = pay("R1", 350).text_at("code.digits")
    moved = move("R1", "A2", "R1-M")
    expect moved.status() == 201 and moved.json_at("reversed") == "true"
    expect moved.text_at("moved_to") == "R1-M" and moved.text_at("code.digits") == digits
    expect digits.starts_with("0001 0007 ") and moved.text_at("moved.code.kit") == "SK-2"
    expect books(moved) == [0, 0, 7, 7] and moved.int_at("account.shillings.owed") == 1500
    expect moved.text_at("moved.code.digits").starts_with("0001 0007 ")
    expect books(moved, at: "moved.account.") == [350, 7, 0, 7]

    again = move("R1", "A2", "R1-M")
    expect again.status() == 200 and again.body == moved.body
    expect refusal(reverse("R1")) == "409 already_reversed"
    reported = pay("R1", 350)
    expect reported.status() == 200 and reported.json_at("reversed") == "true"
    expect reported.text_at("code.digits") == digits and books(reported) == [0, 0, 7, 7]
    expect look_up("R1").body == reported.body
  })
}

test "a moved payment can be moved back or reversed, and the first move still repeats" {
  with_accounts(4, () => {
    _ = pay("R1", 350)
    expect move("R1", "A2", "R2").json_at("moved") == look_up("R2").body
    expect refusal(pay("R2", 350, "A2")) == "409 receipt_reused"
    back = move("R2", "A1", "R3")
    expect back.int_at("moved.days_repaid") == 7 and numbers(back, "moved.resend") == [1]
    expect books_of("A1") == [350, 7, 0, 7] and books_of("A2") == [0, 0, 7, 7]
    expect not reverse("R3").contains("moved")

    again = move("R1", "A2", "R2")
    expect again.status() == 200 and again.text_at("moved.moved_to") == "R3"
    expect books_of("A1") == [0, 0, 7, 7] and books_of("A2") == [0, 0, 7, 7]
  })
}

test "a reversal gets the first refusal that applies, and changes nothing" {
  with_accounts(4, () => {
    for receipt in ["GONE", "MOVED"] { _ = pay(receipt, 100) }
    _ = reverse("GONE")
    _ = move("MOVED", "A2", "NEW")
    _ = pay("FULL", 1500)
    receipts = ["GONE", "MOVED", "NEW", "FULL"]
    before = receipts.map(receipt => look_up(receipt).body)

    for receipt in ["FULL", "GONE", "UNKNOWN", "malformed"] {
      for body in [
        `{"to_account":"A9"}`,
        `{"new_receipt":"FREE"}`,
        `{"to_account":"a2","new_receipt":"FREE"}`,
        `{"to_account":"A2","new_receipt":""}`,
        `{"to_account":null,"new_receipt":null}`,
        `{"account":"A2","receipt":"FREE"}`,
      ] {
        expect office().post("/payments/{receipt}/reversal", body).status() == 400
      }
    }

    for receipt in ["UNKNOWN", "full", "R".repeat(4_000)] {
      expect reverse(receipt).status() == 404
    }

    expect move("GONE", "A9", "NEW").status() == 404
    expect refusal(move("GONE", "A1", "NEW")) == "409 already_reversed"
    expect refusal(move("MOVED", "A3", "NEW")) == "409 already_reversed"
    expect refusal(move("MOVED", "A2", "FREE")) == "409 already_reversed"
    expect refusal(move("FULL", "A1", "NEW")) == "409 same_account"
    for used in receipts {
      expect refusal(move("FULL", "A2", used)) == "409 receipt_reused"
    }

    expect refusal(move("FULL", "A2", "FREE")) == "409 unlock_issued"
    expect receipts.map(receipt => look_up(receipt).body) == before
    expect look_up("FREE").status() == 404
  })
}

test "after a restart, a move still repeats, and refused ones have left no trace" {
  with_accounts(2, () => {
    _ = pay("R1", 350)
    _ = move("R1", "A2", "R1-M")
    _ = pay("R2", 150)
    _ = pay("R3", 300)

    expect office().post("/payments/R2/reversal", `{"to_account":"A2"}`).status() == 400
    expect move("R2", "A9", "R2-M").status() == 404
    expect refusal(move("R2", "A1", "R2-M")) == "409 same_account"
    expect refusal(move("R2", "A2", "R1-M")) == "409 receipt_reused"
    expect agent().post("/payments/R2/reversal", `{}`).status() == 403

    kill()
    start([])
    expect look_up("R2").json_at("reversed") == "false" and numbers(look_up("R2"), "resend") == [1]
    expect look_up("R2-M").status() == 404 and shown("shillings.paid") == 450
    expect move("R1", "A2", "R1-M").status() == 200
  })
}

test "when different reversals of one payment arrive together, only one is carried out" {
  with_accounts(4, () => {
    _ = pay("R1", 350)
    replies = simulate(only: [], () => tasks.map_index(3, i => if i == 0 {
      reverse("R1")
    } else {
      move("R1", "A{i + 1}", "M{i}")
    }))

    expect replies.map(reply => reply.status()).sorted() == [201, 409, 409]
    expect books_of("A1") == [0, 0, 7, 7]
    for i in 1..3 {
      expect books_of("A{i + 1}")[0] == if replies[i].status() == 201 { 350 } else { 0 }
    }
  })
}

test "a move that races a payment for its new receipt happens whole or not at all" {
  with_accounts(4, () => {
    _ = pay("R1", 350)
    replies = simulate(only: [], () => tasks.map_index(2, i => if i == 0 {
      move("R1", "A2", "R2")
    } else {
      pay("R2", 100, "A3")
    }))

    expect replies.map(reply => reply.status()).sorted() == [201, 409]
    expect ["A1", "A2", "A3"].map(id => books_of(id)[0])
      == if replies[0].status() == 201 { [0, 350, 0] } else { [350, 0, 100] }
  })
}

test "whatever fails, a move is saved whole or not at all, and a retry doesn't move it twice" {
  with_accounts(4, () => {
    _ = pay("R1", 350)
    first = simulate(() => move("R1", "A2", "R2"))
    expect books_of("A1")[0] + books_of("A2")[0] == 350
    again = move("R1", "A2", "R2")
    if first.end is :status(201) { expect again.status() == 200 and again.body == first.body }
    expect books_of("A1") == [0, 0, 7, 7] and books_of("A2") == [350, 7, 0, 7]
  })
}
