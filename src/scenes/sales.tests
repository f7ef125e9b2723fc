// Registering a kit, and selling it.
import server/scenarios { kill, start }
import /src/main { with_server }
import ./steps { agent, open, pay, refusal, register, register_with, with_accounts }

with scenarios

test "a kit is registered once, even across a crash" {
  with_server(() => {
    registered = register("SK-1")
    expect registered.status() == 201 and registered.body == `{"serial":"SK-1"}`
    kill()
    start([])
    expect refusal(register("SK-1")) == "409 serial_taken"
  })
}

test "a kit needs a well-formed serial and a long secret" {
  with_server(() => {
    expect register("sk-1").text_at("field") == "serial"
    for secret in ["ab".repeat(15), "ab".repeat(65), "zz".repeat(16)] {
      expect register_with("SK-1", secret).text_at("field") == "secret"
    }
  })
}

test "no two kits have the same secret, however it's written" {
  with_server(() => {
    secret = "ab".repeat(16)
    expect register_with("SK-1", secret).status() == 201

    // HMAC pads its key with zeros, so the last of these gives the same codes too.
    for same in [secret, secret.upper_ascii(), secret + "00"] {
      reply = register_with("SK-2", same)
      expect reply.status() == 409 and reply.text_at("error") == "secret_taken"
    }

    expect register_with("SK-2", secret + "01").status() == 201
  })
}

test "an account needs a new id, and a registered kit that nobody has had" {
  with_accounts(1, () => {
    expect refusal(open("A1", "SK-2")) == "409 id_taken"
    expect refusal(open("A2", "SK-1")) == "409 kit_taken"
    expect refusal(open("A2", "SK-9")) == "422 unknown_kit"
    expect agent().get("/accounts/A2").status() == 404
    expect open("A2", "SK-2").status() == 201
    expect agent().get("/accounts/A2").int_at("shillings.owed") == 1500
  })
}

test "a plan has 1 to 3,650 days, and a day or a payment is at most 100,000,000 shillings" {
  with_accounts(2, () => {
    for days in [0, 3_651] { expect open("A3", "SK-3", days: days).status() == 400 }
    for price in [0, 100_000_001] { expect open("A3", "SK-3", price).status() == 400 }
    expect open("A3", "SK-3", 100_000_000, days: 1).status() == 201

    expect pay("R1", 100_000_001, "A3").status() == 400
    nearly = pay("R1", 99_999_999, "A3")
    expect nearly.status() == 201 and not nearly.contains(`"code":`)
    last = pay("R2", 1, "A3")
    expect last.text_at("code.digits").starts_with("0001 9999 ")
    expect last.int_at("account.days_covered_by_unlock") == 1
  })
}
