// Receipts that a reported payment and a move both use.
import server/scenarios { start }
import ./steps { books_of, look_up, move, pay, refusal, reverse, with_accounts }

with scenarios

test "a real payment isn't taken for a repeat of a move that has its receipt" {
  with_accounts(2, () => {
    _ = pay("D1", 350, "A1")
    expect move("D1", "A2", "D2").status() == 201
    expect refusal(pay("D2", 350, "A2")) == "409 receipt_reused" and books_of("A2")[0] == 350
    for reply in [look_up("D2"), move("D1", "A2", "D2"), pay("D1", 350, "A1")] {
      expect reply.status() == 200
    }

    expect reverse("D2").status() == 201
    for (amount, id) in [(350, "A2"), (351, "A2"), (350, "A1"), (350, "A9")] {
      expect refusal(pay("D2", amount, id)) == "409 receipt_reused"
    }
  })
}

// There are few of each, so that mobile money and the office often pick the same ones.
type FewReceipts = Int where 1 <= it <= 6
type FewAccounts = Int where 1 <= it <= 2
type FewShillings = Int where 50 <= it <= 51

data Report { receipt: FewReceipts, account: FewAccounts, amount: FewShillings }

type Pick = Int where 0 <= it <= 7

type Bookkeeping =
  | reports(Report)
  | moves(payment: Pick, new_receipt: FewReceipts)
  | takes_back(payment: Pick)
  | restarts

// `saved` has the reported payments and the ones that moves made.
type Receipts { reported: List<Report> = [], saved: List<Report> = [] }

fn Receipts.report(edit self, sent: Report) {
  id = "A{sent.account}"
  had = books_of(id)[0]
  reply = pay("R{sent.receipt}", sent.amount, id)
  if not @saved.any(payment => payment.receipt == sent.receipt) {
    expect reply.status() == 201 and books_of(id)[0] == had + sent.amount
    @reported.push(sent)
    @saved.push(sent)
    return
  }

  expect books_of(id)[0] == had and (reply.status() == 200) == @reported.has(sent)
  if not @reported.has(sent) { expect refusal(reply) == "409 receipt_reused" }
}

fn Receipts.live_through(edit self, step: Bookkeeping) {
  match step {
    :reports(sent) => @report(sent)
    :moves(pick, receipt) => {
      from = @saved[pick % @saved.size]
      made = Report { receipt, account: 3 - from.account, amount: from.amount }
      reply = move("R{from.receipt}", "A{made.account}", "R{receipt}")
      if reply.status() == 201 { @saved.push(made) }
    }
    :takes_back(pick) => { _ = reverse("R{@saved[pick % @saved.size].receipt}") }
    :restarts => start([])
  }
}

test "however receipts collide, a payment is credited, refused or a repeat of its own report" (
  steps: List<Bookkeeping>,
) {
  set_time_limit(120s)
  with_accounts(4, () => {
    var receipts = Receipts {}
    for account in 1..=2 {
      receipts.report(Report { receipt: 2 + account, account, amount: 50 })
    }

    for step in steps { receipts.live_through(step) }
    for payment in copy receipts.saved { receipts.report(payment) }
  })
}
