// The names that the outside world gives to things. Each has one spelling, in capitals, so that the
// same thing can't be entered twice.

pub type Id = Text where is_id(it), "must be 1 to 40 capital letters, digits or hyphens"
pub type Serial = Id
pub type AccountId = Id
pub type Receipt = Id

fn is_id(text: Str) -> Bool {
  1 <= text.size <= 40 and text.bytes.all(byte => byte is 'A'..='Z' | '0'..='9' | '-')
}

test is_id {
  "SK-100"       => true
  "A".repeat(40) => true
  "A".repeat(41) => false
  ""             => false
  "sk-100"       => false
  "SK 100"       => false
}
