// What replies and the log give away of a kit's secret.
import codec
import json
import server/scenarios { Reply, anonymous, checkpoint }
import server/two_worlds
import /src/hardware { Hardware, secret_of }
import /src/main { with_server }
import ./steps {
  agent, buy, look_up, office, open, pay, refusal, register, register_with, retire_dead, reverse,
  swap_to,
}

with scenarios

// Sells SK-1 with the secret of the hardware that's called `name`, and has its one code settled.
fn sell_with_secret_of(name: Str) -> Reply {
  expect register_with("SK-1", codec.hex(secret_of(name))).status() == 201
  expect open("A1", "SK-1").status() == 201
  var kit = Hardware { serial: name }
  expect kit.enter(buy([350])[0])
  office().post("/kits/SK-1/readings", kit.reading())
}

test "with no code waiting, an agent can't tell which secret a kit has" {
  set_time_limit(120s)

  // A true reading is meant to tell, and the search would copy one. So the scene sends wrong ones.
  two_worlds.run(with_server, except: ["POST /kits/:serial/readings"], scene: worlds => {
    _ = worlds.secretly_either(
      owner: office(),
      outsiders: [agent(), anonymous()],
      () => sell_with_secret_of("FIRST"),
      () => sell_with_secret_of("SECOND"),
    )

    // The office knows one of the secrets, and so can tell.
    _ = office().post("/kits/SK-1/readings", Hardware { serial: "FIRST" }.reading())

    for guess in ["", "0", "00000000", "99999999", "000000000"] {
      reading = json.object().put("last_code", 1).put("total_days", 7).put("check", guess)
      expect refusal(agent().post("/kits/SK-1/readings", reading.finish())) == "422 misread"
    }

    for (outsider, status) in [(agent(), 403), (anonymous(), 401)] {
      expect outsider.post("/accounts/A1/swaps", `{"kit":"SK-1"}`).status() == status
      expect outsider.post("/kits/SK-1/retirement", `{"unused_days":0}`).status() == status
    }
  })
}

test "no reply, refusal or log line has a secret, or the check digits of a wrong reading" {
  with_server(() => {
    since = checkpoint()
    secret = secret_of("SK-1")
    hex = codec.hex(secret)
    claimed = Hardware { serial: "SK-1", last_code: 2, total_days: 3 }
    forged = claimed.reading().replace(claimed.check_digits(), "00000000")
    replies = [
      (201, register("SK-1")),
      (409, register("SK-1")),
      (409, register_with("SK-2", hex)),
      (400, register_with("SK-2", hex + "z")),
      (400, register_with("sk-2", hex)),
      (400, office().post("/kits", "\{\"serial\":\"SK-2\",\"secret\":\"{hex}\"")),
      (400, office().post("/kits", "\{\"serial\":\"SK-2\",\"secret\":[\"{hex}\"]}")),
      (400, office().post("/kits", "\{\"serial\":\"SK-2\",\"key\":\"{hex}\"}")),
      (201, register("SK-2")),
      (201, open("A1", "SK-1")),
      (201, pay("R1", 350)),
      (201, pay("R2", 150)),
      (422, agent().post("/kits/SK-1/readings", forged)),
      (200, agent().get("/accounts/A1")),
      (200, look_up("R1")),
      (200, agent().get("/kits/SK-1/codes")),
      (200, agent().get("/kits/SK-1/states")),
      (201, swap_to("SK-2")),
      (422, office().post("/kits/SK-1/retirement", "\{\"reading\":{forged}}")),
      (200, retire_dead("SK-1", 7)),
      (201, reverse("R1")),
    ]

    for (status, reply) in replies { expect reply.status() == status }
    for hidden in [secret, hex, codec.base64(secret), claimed.check_digits()] {
      expect not replies.any(((_, reply)) => reply.contains(hidden))
      expect since.places_reached(hidden).is_empty()
    }
  })
}
