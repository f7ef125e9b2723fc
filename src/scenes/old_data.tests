// The server on data that earlier releases saved.
import server/scenarios
import /src/main { with_server_on }
import ./steps { books, books_of, installed, look_up, pay, refusal, reverse, swap_to }

with scenarios

// Each folder has what a release from just before or after some change saved. The zeros at the end
// of its journal are left out.
const old_data = embed "../../test/old_data/"

fn with_data_from(folder: Str, scene: fn()) {
  files = old_data.filter(((path, _)) => path.starts_with("{folder}/"))
  paths = files.map(((path, _)) => path.replace(folder, "data"))
  with_server_on(List.filled_by(files.size, i => (paths[i][..], files[i].1)), scene)
}

test "a payment from before there were reversals can be reversed" {
  // R1 had paid 350 to A1.
  with_data_from("before_reversals", () => {
    old_payment = look_up("R1")
    expect old_payment.int_at("days_repaid") == 0 and books(old_payment) == [350, 7, 0, 7]
    expect old_payment.text_at("code.digits") == "0001 0007 2877 6916"
    expect books(reverse("R1")) == [0, 0, 7, 7]
  })
}

test "a kit that was swapped out before kits could be put back can be put back" {
  // R1 had paid 350 to A1, which was then swapped from SK-1 to SK-2.
  with_data_from("before_put_back", () => {
    expect installed() == "SK-2" and books_of("A1") == [350, 7, 0, 7]
    back = swap_to("SK-1")
    expect back.status() == 201 and back.text_at("installed") == "SK-1"
    expect look_up("R1").text_at("code.digits") == "0001 0007 2877 6916"
  })
}

test "the newest kit is in the house, whether an earlier release swapped it in or put it back" {
  // A1 was swapped from SK-1 to SK-3, back to SK-1 and to SK-3 again. A2 went from SK-2 to SK-4.
  with_data_from("after_put_back", () => {
    for (id, first, newest) in [("A1", "SK-1", "SK-3"), ("A2", "SK-2", "SK-4")] {
      expect pay("R-{id}", 100, id).text_at("code.kit") == newest
      expect refusal(swap_to(newest, id)) == "409 kit_taken"
      expect swap_to(first, id).text_at("installed") == first
    }
  })
}

test "a real payment isn't taken for a repeat of a move that an earlier release saved" {
  // D1 had paid 350 to A5, and was moved to A6 as D2.
  with_data_from("before_refusing_moved", () => {
    expect look_up("D2").status() == 200 and pay("D1", 350, "A5").status() == 200
    expect refusal(pay("D2", 350, "A6")) == "409 receipt_reused"
  })
}
