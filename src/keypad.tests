// The expected digits were worked out with Python's hmac module.

fn sample() -> Secret {
  Secret.from_hex("000102030405060708090a0b0c0d0e0f") else panic("it isn't hex")
}

test "a code has its number, its value and a signature of both" {
  expect sample().code_digits(1, :days(7)) == "0001 0007 8055 2572"
  expect sample().code_digits(2, :days(7)) == "0002 0007 0862 4572"
  expect sample().code_digits(2, :days(3650)) == "0002 3650 0498 4000"
  expect sample().code_digits(2, :unlock) == "0002 9999 4500 5575"
}

test "a reading is believed only with its own check digits" {
  reading = Reading { last_code: 3, total_days: 10, check: "34312915" }
  expect sample().verify(reading) == Display { last_code: 3, total_days: 10 }
  expect sample().verify(Reading { ..reading, last_code: 4 }) is none
  expect sample().verify(Reading { ..reading, total_days: 3 }) is none
  expect sample().verify(Reading { ..reading, check: "" }) is none
  expect Secret { key: List.filled(16, u8(1)) }.verify(reading) is none
}
