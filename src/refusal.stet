// Every refusal that has a code of its own. A malformed request, an unknown id, a caller who isn't
// allowed, a rate limit and a repeated idempotency key get the server library's codes.
import error { Sentence }

// Callers' programs rely on the status and the code. Two refusals may share a code.
pub table Refusal    | status: u16 | code: Sentence       | sentence: Sentence {
  // Registering a kit, selling it and swapping it
  serial_taken       | 409         | "serial_taken"       | "That serial is already registered."
  secret_taken       | 409         | "secret_taken"       | "Another kit has that secret."
  id_taken           | 409         | "id_taken"           | "That account already exists."
  unknown_kit        | 422         | "unknown_kit"        | "That kit isn't registered."
  not_in_stock       | 409         | "kit_taken"          | "That kit has already been installed."
  cannot_put_back    | 409         | "kit_taken"          | "That kit is already in the house, or is retired."

  // Payments and reversals
  receipt_reused     | 409         | "receipt_reused"     | "That receipt was for another payment."
  already_reversed   | 409         | "already_reversed"   | "That payment was reversed in another way."
  same_account       | 409         | "same_account"       | "The payment is already on that account."
  unlock_issued      | 409         | "unlock_issued"      | "That account has its unlock, so it has to stay paid in full."

  // Readings and retirements
  misread            | 422         | "misread"            | "The check digits don't match. Read the display again."
  stale_reading      | 409         | "stale_reading"      | "A later reading is already recorded."
  impossible_reading | 409         | "impossible_reading" | "The issued codes can't lead to that display."
  kit_retired        | 409         | "kit_retired"        | "That kit is retired."
  still_installed    | 409         | "still_installed"    | "Swap that kit out first."
  too_many_days      | 409         | "too_many_days"      | "That's more days than are waiting on the kit."
}

// What a route fails with.
pub fn refused(refusal: Refusal) -> error.Error {
  error.new(refusal.status, refusal.sentence, code: refusal.code)
}
