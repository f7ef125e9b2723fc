// Random histories of one account, played through the routes and into model kits.
import server/scenarios { Reply }
import /src/hardware { Hardware }
import ./steps {
  agent, books_of, digits_in, installed, look_up, numbers, pay, refusal, register, report, retire,
  reverse, shown, swap_to, with_accounts,
}

with scenarios

// Account A1, as its buyer sees it. This has only what the routes sent them, and shares no code
// with the service or with the proved model in src/household.stet.
type Buyer {
  kits: List<Hardware> = [Hardware { serial: "SK-1" }],
  in_house: Size = 0,
  swapped_out: List<Size> = [],  // The other kits that haven't been handed back.
  messages: List<Text> = [],
  paid: Int = 0,
  advanced: Int = 0,
  payments: List<Sent> = [],
  read_at: List<Int> = [0],  // Each kit's last code, when it was last read.
}

// `code` is the number of the code that it bought, for the `kit` that was then in the house.
data Sent { amount: Int, kit: Size, code: Int?, days_repaid: Int, is_reversed: Bool = false }

type Installment = Int where 1 <= it <= 400
type Pick = Int where 0 <= it <= 7

type Event =
  | pays(Installment)
  | is_reversed(Pick)
  | types(Pick)
  | has_kit_read(Pick)
  | gets_new_kit
  | gets_kit_back(Pick)
  | hands_back_kit(Pick)

fn Buyer.receive(edit self, reply: Reply, field: Str) {
  expect reply.status() is 200 | 201
  if reply.body.contains("\"{field}\":") { @messages.push(reply.text_at("{field}.digits")) }
}

fn Buyer.days_bought(self) -> Int { min(@paid / 50, 30) }

fn Buyer.make_payment(edit self, amount: Int) {
  had = @days_bought()
  @paid += amount
  repaid = min(@days_bought() - had, @advanced)
  @advanced -= repaid
  reply = pay("R{@payments.size}", amount)
  @receive(reply, "code")
  expect reply.int_at("days_repaid") == repaid
  has_code = @days_bought() - had > repaid
  expect reply.contains(`"code":`) == has_code

  code = if has_code { reply.int_at("code.number") } else { none }
  sent = Sent { amount, kit: @in_house, code, days_repaid: repaid }
  @payments.push(sent)
  @check_resend(sent, reply)
}

// The numbers of the reversed codes that are waiting on the kit in the house.
fn Buyer.reversed_codes(self) -> List<Int> {
  reversed = @payments.filter(sent => sent.is_reversed and sent.kit == @in_house)
  reversed.filter_map(sent => sent.code).filter(number => number > @read_at[@in_house])
}

// The last of the first five of those that are numbered in a row.
fn Buyer.fifth_in_a_row(self) -> Int? {
  reversed = @reversed_codes()
  reversed.first_where(last => [1, 2, 3, 4].all(back => reversed.has(last - back)))
}

fn Buyer.check_resend(self, sent: Sent, reply: Reply) {
  var expected = if sent.days_repaid > 0 and not sent.is_reversed { @reversed_codes() } else { [] }
  if not expected.is_empty() and @fifth_in_a_row() is some(fifth) {
    issued = reply.int_at("account.kits.{@in_house}.codes_issued")
    for number in fifth + 1..=issued { expected.push_unique(number) }
  }

  if sent.kit == @in_house and sent.code is some(own) { expected.retain(number => number < own) }
  expect numbers(reply, "resend") == expected.sorted()
}

fn Buyer.lose_payment(edit self, index: Int) {
  sent = @payments.get(index) else return
  reply = reverse("R{index}")
  if sent.is_reversed {
    expect reply.status() == 200
  } else if @paid >= 1500 and @paid - sent.amount < 1500 {
    expect refusal(reply) == "409 unlock_issued"
  } else {
    expect reply.status() == 201
    had = @days_bought()
    @paid -= sent.amount
    @advanced += had - @days_bought()
    @payments[index].is_reversed = true
    @check_resend(@payments[index], reply)
  }
}

fn Buyer.receive_replacement(edit self, reply: Reply) {
  @receive(reply, "replacement")
  cancelled = min(reply.int_at("days_replaced"), @advanced)
  expect reply.int_at("days_cancelled") == cancelled
  @advanced -= cancelled
}

fn Buyer.kits_in_use(self) -> List<Size> { [@in_house] + @swapped_out }

fn Buyer.have_installed(edit self, index: Size) {
  reply = swap_to(@kits[index].serial)
  expect reply.status() == 201 and reply.int_at("kits.size") == @kits.size

  // A kit that comes back may have been read since it took its unlock, which then has no digits.
  if reply.contains("digits") { @receive(reply, "unlock") }
  @swapped_out = @kits_in_use().filter(at => at != index)
  @in_house = index
}

fn Buyer.live_through(edit self, event: Event) {
  match event {
    :pays(amount) => @make_payment(amount)
    :is_reversed(age) => @lose_payment(@payments.size - 1 - age)
    :types(age) => {
      digits = @messages.get(@messages.size - 1 - age) else return
      for at in @kits_in_use() { _ = @kits[at].enter(digits) }
    }
    :has_kit_read(pick) => {
      index = @kits_in_use()[pick % @kits_in_use().size]
      @receive_replacement(report(@kits[index]))
      @read_at[index] = @kits[index].last_code
    }
    :gets_new_kit => {
      serial = "NEW-{@kits.size}"
      expect register(serial).status() == 201
      @kits.push(Hardware { serial })
      @read_at.push(0)
      @have_installed(@kits.size - 1)
    }
    :gets_kit_back(pick) => {
      index = pick % @kits.size
      if @swapped_out.has(index) {
        @have_installed(index)
      } else {
        expect refusal(swap_to(@kits[index].serial)) == "409 kit_taken"
      }
    }
    :hands_back_kit(pick) => if not @swapped_out.is_empty() {
      index = @swapped_out.remove(pick % @swapped_out.size)
      @receive_replacement(retire(@kits[index]))
    }
  }
}

// The kits as they'd be if every message were typed, oldest first, into each one that's still here.
fn Buyer.after_typing_everything(self) -> List<Hardware> {
  var kits = @kits
  for at in @kits_in_use() {
    for digits in @messages { _ = kits[at].enter(digits) }
  }

  kits
}

test "whatever a household does, it gets what it paid for and no more" (events: List<Event>) {
  set_time_limit(120s)
  with_accounts(1, () => {
    var buyer = Buyer {}

    // More codes than the window holds, so that there's something to skip from the start.
    for amount in [50, 100, 50, 150, 100, 50, 200] { buyer.live_through(:pays(amount)) }
    for event in events {
      buyer.live_through(event)
      kits = buyer.after_typing_everything()
      expect kits.sum(kit => kit.total_days) <= buyer.paid / 50 + buyer.advanced
      expect kits.any(kit => kit.is_unlocked) == (buyer.paid >= 1500)
      expect kits[buyer.in_house].is_unlocked == (buyer.paid >= 1500)
      expect installed() == kits[buyer.in_house].serial
      expect books_of("A1")[..3] == [buyer.paid, buyer.days_bought(), buyer.advanced]
    }

    if buyer.advanced > 0 { buyer.make_payment(50 * buyer.advanced) }
    while not buyer.swapped_out.is_empty() { buyer.live_through(:hands_back_kit(0)) }
    buyer.live_through(:has_kit_read(0))
    kits = buyer.after_typing_everything()
    if buyer.paid >= 1500 {
      expect kits[buyer.in_house].is_unlocked
    } else {
      expect kits.sum(kit => kit.total_days) == buyer.paid / 50
    }

    expect shown("days.used") == buyer.kits.sum(kit => kit.total_days)
    expect shown("days.used") + shown("days.waiting") + shown("days_covered_by_unlock")
      == min(buyer.paid / 50, 30)
  })
}

test "whatever a household typed or lost, what its paid-off account shows unlocks its kit" (
  events: List<Event>,
) {
  set_time_limit(120s)
  with_accounts(1, () => {
    var buyer = Buyer {}
    for _ in 0..9 { buyer.live_through(:pays(50)) }
    for event in events { buyer.live_through(event) }
    buyer.make_payment(1500)

    account = agent().get("/accounts/A1")
    (read_at, unlock) = (buyer.read_at[buyer.in_house], account.int_at("unlock.number"))
    for last_code in read_at..unlock {
      var kit = Hardware { serial: buyer.kits[buyer.in_house].serial, last_code }
      for digits in digits_in(account, "before_unlock") { _ = kit.enter(digits) }
      expect kit.enter(account.text_at("unlock.digits")) and kit.is_unlocked
    }

    waiting = List.filled_by(unlock, number => number).filter(number => number > read_at)
    expect numbers(account, "before_unlock") == waiting.filter(number => (unlock - number) % 5 == 0)
  })
}

// Wherever the kit in the house has got to, typing a repayment's `resend` and then its own code
// doesn't skip that code, or any that five reversed ones were holding up.
fn Buyer.check_typing(self, sent: Sent, reply: Reply) {
  own = if sent.kit == @in_house { sent.code } else { none }
  var messages = digits_in(reply, "resend")
  if own is some(number) and number > @read_at[@in_house] {
    messages.push(reply.text_at("code.digits"))
  }

  fifth = @fifth_in_a_row()
  for last_code in @read_at[@in_house]..reply.int_at("account.kits.{@in_house}.codes_issued") {
    var kit = Hardware { serial: @kits[@in_house].serial, last_code }
    for digits in messages {
      was = kit.last_code
      _ = kit.enter(digits)
      for skipped in was + 1..kit.last_code {
        expect own != skipped and not (fifth is some(last) and skipped > last)
      }
    }
  }
}

type RunLength = Int where 1 <= it <= 6
data Run { length: RunLength, is_reversed: Bool }

test "whichever codes are reversed, typing what a repayment shows skips none that they held up" (
  runs: List<Run>,
  events: List<Event>,
) {
  set_time_limit(120s)
  with_accounts(1, () => {
    var buyer = Buyer {}
    are_reversed = runs.first_items(4).flat_map(run => List.filled(run.length, run.is_reversed))
    for _ in are_reversed { buyer.make_payment(50) }
    for index, is_reversed in are_reversed {
      if is_reversed { buyer.lose_payment(index) }
    }

    buyer.make_payment(50 * buyer.advanced + 50)
    for event in events { buyer.live_through(event) }
    for index, sent in buyer.payments {
      reply = look_up("R{index}")
      if sent.days_repaid > 0 and not sent.is_reversed { buyer.check_typing(sent, reply) }
      buyer.check_resend(sent, reply)
    }
  })
}
