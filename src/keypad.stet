// What a kit's firmware does. The service and the kits have to agree on all of this.
import codec
import json { Json }
import sha256
import server/store

// How far ahead of its last code a kit looks.
pub const window = 5

// The longest plan, which is ten years.
pub const max_days = 3_650

pub type Days = Int where 0 <= it <= max_days

// What a code does to the kit that accepts it.
pub type Grant = days(Days) | unlock

// What the display's total of days goes up by.
pub fn Grant.days_added(self) -> Days {
  match self {
    :days(days) => days
    :unlock => 0
  }
}

// The number of the last code that a kit accepted, and the total of the days on all that it has
// accepted. Codes are numbered from 1, and a new kit shows two zeros.
pub data Display is Json { last_code: Size, total_days: Days }

// What someone copies from a display. The check digits catch a slip, or an invented reading.
pub data Reading is Json { last_code: Size, total_days: Days, check: Text }

// The key that the factory puts in one kit. It's private, so no other module can print or send it.
pub type Secret { key: List<u8> } where 16 <= key.size <= 64
pub Secret is store.Row
Secret is Equal

pub fn Secret.from_hex(hex: Str) -> Secret? {
  key = try codec.from_hex(hex)
  if 16 <= key.size <= 64 { Secret { key } } else { none }
}

// Secrets that give the same codes have the same fingerprint, even if their bytes differ, as when
// one has an extra zero at its end.
pub fn Secret.fingerprint(self) -> [u8; 32] { sha256.hmac(@key, "fingerprint").to_send() }

// What the household types. The code's number comes first, so that they can see which is next, and
// so that a skipped code can never happen to match a later one.
pub fn Secret.code_digits(self, number: Int, grant: Grant) -> Text {
  value = match grant {
    :days(days) => days.zero_pad(4)
    :unlock => "9999"
  }

  head = "{number.zero_pad(4)} {value}"
  signature = @sign("code {head}")
  "{head} {signature[..4]} {signature[4..]}"
}

// Returns none unless this secret's kit would show those check digits.
pub fn Secret.verify(self, reading: Reading) -> Display? {
  claim if result is some(display) {
    display.last_code == reading.last_code and display.total_days == reading.total_days
  }

  Reading { last_code, total_days, check } = reading
  expected = @sign("display {last_code.zero_pad(4)} {total_days.zero_pad(4)}")
  if sha256.constant_time_eq(check, expected) { Display { last_code, total_days } } else { none }
}

// Returns eight digits.
fn Secret.sign(self, message: Str) -> Text {
  number = sha256.hmac(@key, message).to_send().be64(0) else panic("an HMAC has 32 bytes")
  (number % 100_000_000).zero_pad(8)
}
