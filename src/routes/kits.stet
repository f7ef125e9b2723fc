// The routes for one piece of hardware.
import error
import json { Json }
import server/http { Created, Reply, Request, Response, Staff }
import server/verbs { Verbs }
import /src/ids { Serial }
import /src/keypad { Secret }
import /src/state { database }

pub fn add_routes(edit router: http.Router<Text>) { router.write("POST /kits", register) }

data NewKit is Json { serial: Serial, secret: Text }
data Registered is Json { serial: Text }

fn register(caller: Staff<Text>, request: Request, new: NewKit) -> Response {
  secret = error.check_field("secret", Secret.from_hex(new.secret), "must be 16 to 64 bytes in hex")
  database.write(request, caller, (state, _) => {
    if state.secrets.has(new.serial) {
      fail error.conflict("That serial is already registered.", code: "serial_taken")
    }

    state.secrets.insert(new.serial, secret)
    Created(Registered { serial: new.serial }).respond()
  })
}
