// The steps that scenes share. The set-ups come first, then the callers, a request for each route,
// and last the ways to read a reply.
import codec
import json
import server/scenarios { Reply, TestClient, as_user }
import /src/hardware { Hardware, secret_of }
import /src/main { with_server }

// Runs a scene in which accounts A1, A2 and so on have kits SK-1, SK-2 and so on, each for thirty
// days at 50 shillings. One more kit is in stock.
pub fn with_accounts(count: Int, scene: fn()) {
  with_server(() => {
    for n in 1..=count + 1 { expect register("SK-{n}").status() == 201 }
    for n in 1..=count { expect open("A{n}", "SK-{n}").status() == 201 }
    scene()
  })
}

// Buys a kit's first codes, and returns their digits. Receipt B1 buys code 1, B2 code 2, and so on.
pub fn buy(amounts: [Int], account: Str = "A1") -> List<Text> {
  var digits = List<Text>()
  for i, amount in amounts {
    paid = pay("B{i + 1}", amount, account)
    expect paid.int_at("code.number") == i + 1
    digits.push(paid.text_at("code.digits"))
  }

  digits
}

// Buys codes for 7, 3 and 5 days, and returns a kit that has had only the second.
pub fn kit_that_skipped_a_week() -> Hardware {
  var kit = Hardware { serial: "SK-1" }
  expect kit.enter(buy([350, 150, 250])[1])
  kit
}

// Callers

pub fn signed_in(name: Str) -> TestClient {
  as_user(name).with_header("authorization", "Bearer {name}-0123456789abcdef")
}

pub fn office() -> TestClient { signed_in("olive") }
pub fn agent() -> TestClient { signed_in("amos") }

// Requests

pub fn register_with(serial: Str, secret: Str) -> Reply {
  office().post("/kits", json.object().put("serial", serial).put("secret", secret).finish())
}

pub fn register(serial: Str) -> Reply { register_with(serial, codec.hex(secret_of(serial))) }

pub fn open(id: Str, serial: Str, daily_price: Int = 50, days: Int = 30) -> Reply {
  body = json.object().put("id", id).put("kit", serial).put("daily_price", daily_price)
  office().post("/accounts", body.put("days", days).finish())
}

pub fn pay(receipt: Str, amount: Int, account: Str = "A1") -> Reply {
  body = json.object().put("receipt", receipt).put("account", account).put("amount", amount)
  office().post("/payments", body.finish())
}

pub fn look_up(receipt: Str) -> Reply { agent().get("/payments/{receipt}") }

pub fn reverse(receipt: Str) -> Reply { office().post("/payments/{receipt}/reversal", `{}`) }

pub fn move(receipt: Str, to_account: Str, new_receipt: Str) -> Reply {
  body = json.object().put("to_account", to_account).put("new_receipt", new_receipt)
  office().post("/payments/{receipt}/reversal", body.finish())
}

pub fn swap_to(serial: Str, account: Str = "A1") -> Reply {
  office().post("/accounts/{account}/swaps", json.object().put("kit", serial).finish())
}

pub fn report(kit: Hardware) -> Reply { agent().post("/kits/{kit.serial}/readings", kit.reading()) }

// This display's reading, with the wrong check digits.
pub fn misread(kit: Hardware) -> Text { kit.reading().replace(kit.check_digits(), "00000000") }

pub fn retire(kit: Hardware) -> Reply {
  office().post("/kits/{kit.serial}/retirement", "\{\"reading\":{kit.reading()}}")
}

pub fn retire_dead(serial: Str, unused_days: Int) -> Reply {
  office().post("/kits/{serial}/retirement", json.object().put("unused_days", unused_days).finish())
}

// Replies

// Returns a refusal's status and code, such as "409 serial_taken".
pub fn refusal(reply: Reply) -> Text { "{reply.status()} {reply.text_at("error")}" }

// The numbers of the codes in one of a reply's lists.
pub fn numbers(reply: Reply, list: Str) -> List<Int> {
  List.filled_by(reply.int_at("{list}.size"), i => reply.int_at("{list}.{i}.number"))
}

// The digits of the codes in one of a reply's lists.
pub fn digits_in(reply: Reply, list: Str) -> List<Text> {
  List.filled_by(reply.int_at("{list}.size"), i => reply.text_at("{list}.{i}.digits"))
}

// What the account in a reply has paid, and its days that are bought, advanced and waiting.
pub fn books(reply: Reply, at: Str = "account.") -> List<Int> {
  ["shillings.paid", "days_bought", "days_advanced", "days.waiting"].map(
    path => reply.int_at(at + path)
  )
}

pub fn books_of(id: Str) -> List<Int> { books(agent().get("/accounts/{id}"), at: "") }

pub fn shown(path: Str) -> Int { agent().get("/accounts/A1").int_at(path) }

pub fn installed() -> Text { agent().get("/accounts/A1").text_at("installed") }
