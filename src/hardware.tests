// A kit as README.md describes it. It shares no code with the service.
import json
import sha256

pub data Hardware {
  serial: Text,
  last_code: Int = 0,
  total_days: Int = 0,
  is_unlocked: Bool = false,
}

pub fn secret_of(serial: Str) -> Text { serial.pad_end(16, '.') }

fn Hardware.signature(self, message: Str) -> Text {
  mac = sha256.hmac(secret_of(@serial), message).to_send()
  var number = 0
  for byte in mac[..8] { number = (number * 256 + byte) % 100_000_000 }
  number.zero_pad(8)
}

// Returns whether the kit accepts these digits.
pub fn Hardware.enter(edit self, digits: Str) -> Bool {
  [number_text, value, high, low] = digits.words().list() else return false
  number = number_text.to_int() else return false
  if number <= @last_code or number > @last_code + 5 { return false }
  if high + low != @signature("code {number_text} {value}") { return false }
  days = value.to_int() else return false
  @last_code = number
  if days == 9999 { @is_unlocked = true } else { @total_days += days }
  true
}

pub fn Hardware.check_digits(self) -> Text {
  @signature("display {@last_code.zero_pad(4)} {@total_days.zero_pad(4)}")
}

// What the display shows, as the body of a reading.
pub fn Hardware.reading(self) -> Text {
  json.object()
    .put("last_code", @last_code)
    .put("total_days", @total_days)
    .put("check", @check_digits())
    .finish()
}
