// These tests run the real server on a simulated network, disk and clock.
import codec
import json
import server/scenarios { Reply, TestClient, anonymous, as_user, kill, start }

with scenarios

fn with_server(scene: fn()) {
  tokens = ["OFFICE_TOKENS=olive:olive-0123456789abcdef", "AGENT_TOKENS=amos:amos-0123456789abcdef"]
  scenarios.run(main, settings: tokens, scene)
}

fn signed_in(name: Str) -> TestClient {
  as_user(name).with_header("authorization", "Bearer {name}-0123456789abcdef")
}

fn office() -> TestClient { signed_in("olive") }
fn agent() -> TestClient { signed_in("amos") }

// Returns a refusal's status and code, such as "409 serial_taken".
fn refusal(reply: Reply) -> Text { "{reply.status()} {reply.text_at("error")}" }

fn secret_of(serial: Str) -> Text { codec.hex(serial.pad_end(16, '.')) }

fn register(serial: Str) -> Reply {
  office()
    .post("/kits", json.object().put("serial", serial).put("secret", secret_of(serial)).finish())
}

test "a kit is registered once, even across a crash" {
  with_server(() => {
    registered = register("SK-1")
    expect registered.status() == 201 and registered.body == `{"serial":"SK-1"}`
    kill()
    start([])
    expect refusal(register("SK-1")) == "409 serial_taken"
  })
}

test "a kit needs a well-formed serial and a long secret" {
  with_server(() => {
    expect register("sk-1").text_at("field") == "serial"
    for secret in ["ab".repeat(15), "ab".repeat(65), "zz".repeat(16)] {
      body = json.object().put("serial", "SK-1").put("secret", secret).finish()
      expect office().post("/kits", body).text_at("field") == "secret"
    }
  })
}

test "the office's routes refuse agents and strangers" {
  with_server(() => {
    for path in ["/kits", "/accounts"] {
      expect agent().post(path, `{}`).status() == 403
      expect anonymous().post(path, `{}`).status() == 401
      expect signed_in("mallory").post(path, `{}`).status() == 401
    }
  })
}

// Opens an account for thirty days at 50 shillings.
fn open(id: Str, serial: Str) -> Reply {
  body = json.object().put("id", id).put("kit", serial).put("daily_price", 50).put("days", 30)
  office().post("/accounts", body.finish())
}

// Runs a scene in which account A1 has kit SK-1, and SK-2 is in stock.
fn with_account(scene: fn()) {
  with_server(() => {
    for serial in ["SK-1", "SK-2"] { expect register(serial).status() == 201 }
    expect open("A1", "SK-1").status() == 201
    scene()
  })
}

test "an account needs a new id, and a registered kit that nobody has had" {
  with_account(() => {
    expect refusal(open("A1", "SK-2")) == "409 id_taken"
    expect refusal(open("A2", "SK-1")) == "409 kit_taken"
    expect refusal(open("A2", "SK-9")) == "422 unknown_kit"
    expect agent().get("/accounts/A2").status() == 404
    expect open("A2", "SK-2").status() == 201
    expect agent().get("/accounts/A2").int_at("shillings.owed") == 1500
  })
}

test "strangers can't read anything" {
  with_account(() => {
    for path in ["/accounts/A1"] { expect anonymous().get(path).status() == 401 }
  })
}
