// Guesses at a reading's check digits, and the limit on them.
import json
import tasks
import server/scenarios { wait }
import /src/hardware { Hardware }
import ./steps {
  agent, buy, kit_that_skipped_a_week, misread, office, refusal, report, shown, signed_in, swap_to,
  with_accounts,
}

with scenarios

test "an agent can't get free days by trying check digits until some pass" {
  with_accounts(1, () => {
    var kit = Hardware { serial: "SK-1" }
    for digits in buy([350, 150]) { expect kit.enter(digits) }
    invented = Hardware { ..kit, total_days: 3 }
    for _ in 0..200 { _ = agent().post("/kits/SK-1/readings", misread(invented)) }
    expect report(invented).status() == 429
    expect shown("days.replaced") == 0
  })
}

test "a code's signature isn't the check digits of a display with the same numbers" {
  with_accounts(1, () => {
    signature = buy([350])[0].trim_prefix("0001 0007 ").replace(" ", "")
    reading = json.object().put("last_code", 1).put("total_days", 7).put("check", signature)
    expect refusal(agent().post("/kits/SK-1/readings", reading.finish())) == "422 misread"
  })
}

test "an agent who's over the limit is told how long to wait, and is then believed" {
  with_accounts(1, () => {
    kit = kit_that_skipped_a_week()
    for _ in 0..100 { _ = agent().post("/kits/SK-1/readings", misread(kit)) }
    refused = report(kit)
    expect refusal(refused) == "429 too_many" and refused.header("retry-after") == "60"
    wait(1m)
    expect report(kit).int_at("days_replaced") == 7
  })
}

test "a large upload of true readings isn't held up, even if some are old" {
  with_accounts(1, () => {
    kit = kit_that_skipped_a_week()
    replies = tasks.map_index(300, _ => report(kit))
    expect replies.all(reply => reply.status() == 200)
    for _ in 0..150 {
      expect refusal(report(Hardware { serial: "SK-1" })) == "409 stale_reading"
    }

    expect shown("days.replaced") == 7
  })
}

test "guesses that arrive together don't get past the limit" {
  with_accounts(1, () => {
    guess = misread(Hardware { serial: "SK-1" })
    for _ in 0..98 {
      expect agent().post("/kits/SK-1/readings", guess).status() == 422
    }

    replies =
      simulate(only: [], () => tasks.map_index(4, _ => agent().post("/kits/SK-1/readings", guess)))
    expect replies.map(reply => reply.status()).sorted() == [422, 422, 429, 429]
  })
}

type Guesser = amos | beth | olive
type Tries = Int where 1 <= it <= 8
type Minutes = Int where 0 <= it <= 3

// After a pause, someone sends some readings of one kit. The office may send them as retirements.
data Round {
  pause: Minutes,
  by: Guesser,
  tries: Tries,
  of_old_kit: Bool,
  are_true: Bool,
  retires: Bool,
}

// Returns the status of one such reading's reply.
fn Round.send(self) -> Int {
  kit = Hardware { serial: if @of_old_kit { "SK-1" } else { "SK-2" } }
  if @are_true {
    return signed_in(@by.name).post("/kits/{kit.serial}/readings", kit.reading()).status()
  }

  if @by == :olive and @retires {
    return office().post("/kits/{kit.serial}/retirement", "\{\"reading\":{misread(kit)}}").status()
  }

  signed_in(@by.name).post("/kits/{kit.serial}/readings", misread(kit)).status()
}

test "however they guess, each caller gets 100 wrong answers and then one a minute" (
  rounds: List<Round>,
) {
  set_time_limit(120s)
  with_accounts(1, () => {
    expect swap_to("SK-2").status() == 201

    // Everyone starts just short of the limit, so that a few rounds cross it.
    var left = Map.of(Guesser.all, by => (by, 3))
    for by in Guesser.all {
      round = Round { pause: 0, by, tries: 1, of_old_kit: true, are_true: false, retires: false }
      for _ in 0..97 { expect round.send() == 422 }
    }

    for round in rounds.first_items(20) {
      wait(1m * round.pause)
      for by in Guesser.all { left[by] += round.pause }
      for _ in 0..round.tries {
        status = round.send()
        expect status == if left[round.by] == 0 { 429 } else if round.are_true { 200 } else { 422 }
        if status == 422 { left[round.by] -= 1 }
      }
    }
  })
}
