// These tests run the real server on a simulated network, disk and clock.
import codec
import json
import server/scenarios { Reply, TestClient, anonymous, as_user, kill, start }

with scenarios

fn with_server(scene: fn()) {
  tokens = ["OFFICE_TOKENS=olive:olive-0123456789abcdef", "AGENT_TOKENS=amos:amos-0123456789abcdef"]
  scenarios.run(main, settings: tokens, scene)
}

fn signed_in(name: Str) -> TestClient {
  as_user(name).with_header("authorization", "Bearer {name}-0123456789abcdef")
}

fn office() -> TestClient { signed_in("olive") }
fn agent() -> TestClient { signed_in("amos") }

// Returns a refusal's status and code, such as "409 serial_taken".
fn refusal(reply: Reply) -> Text { "{reply.status()} {reply.text_at("error")}" }

fn secret_of(serial: Str) -> Text { codec.hex(serial.pad_end(16, '.')) }

fn register(serial: Str) -> Reply {
  office()
    .post("/kits", json.object().put("serial", serial).put("secret", secret_of(serial)).finish())
}

test "a kit is registered once, even across a crash" {
  with_server(() => {
    registered = register("SK-1")
    expect registered.status() == 201 and registered.body == `{"serial":"SK-1"}`
    kill()
    start([])
    expect refusal(register("SK-1")) == "409 serial_taken"
  })
}

test "a kit needs a well-formed serial and a long secret" {
  with_server(() => {
    expect register("sk-1").text_at("field") == "serial"
    for secret in ["ab".repeat(15), "ab".repeat(65), "zz".repeat(16)] {
      body = json.object().put("serial", "SK-1").put("secret", secret).finish()
      expect office().post("/kits", body).text_at("field") == "secret"
    }
  })
}

test "the office's routes refuse agents and strangers" {
  with_server(() => {
    for path in ["/kits"] {
      expect agent().post(path, `{}`).status() == 403
      expect anonymous().post(path, `{}`).status() == 401
      expect signed_in("mallory").post(path, `{}`).status() == 401
    }
  })
}
