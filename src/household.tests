// These show that real histories meet the `require` lines in the proof, so that it covers them.

fn new_home() -> Household { Household(Plan { daily_price: 50, days: 30 }, "SK-1") }

test "a reading that arrives late is believed, and so is the next one" {
  var home = new_home()
  for amount in [350, 150, 250, 50] { home.pays(amount) }
  for number in [2, 1, 4] { home.types(0, number) }
  home.has_kit_read(0, 1)
  home.types(0, 5)
  home.has_kit_read(0, 3)
  expect home.has_kit_read(0, 2) fails :stale_reading
  expect home.kits[0].now().total_days == 11 and home.account.kits[0].replaced == 12
}

test "a household that lost eleven texts unlocks its kit without a visit" {
  var home = new_home()
  for _ in 0..11 { home.pays(50) }
  home.pays(950)
  home.types_unlock()
  expect home.kits[0].history.map(memory => memory.last_code) == [0, 2, 7, 12]
}

type Pick = Int where 0 <= it <= 7
type Installment = Int where 1 <= it <= 400

type Event =
  | pays(Installment)
  | has_money_reversed(Installment)
  | types(kit: Pick, age: Pick)
  | has_kit_read(kit: Pick, age: Pick)
  | gets_new_kit
  | gets_kit_back(kit: Pick)
  | hands_back(kit: Pick, is_display_dead: Bool)

fn Household.live_through(edit self, event: Event) {
  in_use = List.filled_by(@kits.size, at => at).filter(at => not @account.kits[at].is_retired)
  swapped_out = in_use.filter(at => at != @in_house)
  match event {
    :pays(amount) => @pays(amount)
    :has_money_reversed(amount) => if amount <= @account.paid {
      @has_money_reversed(amount) catch :unlock_issued {}
    }
    :types(pick, age) => {
      index = in_use[pick % in_use.size]
      number = @account.kits[index].codes.size - age
      if number >= 1 { @types(index, number) }
    }
    :has_kit_read(pick, age) => {
      index = in_use[pick % in_use.size]
      @has_kit_read(index, max(@kits[index].history.size - 1 - age, @kits[index].reported))
    }
    :gets_new_kit => @gets_new_kit("NEW-{@kits.size}")
    :gets_kit_back(pick) => if not swapped_out.is_empty() {
      @gets_kit_back(swapped_out[pick % swapped_out.size])
    }
    :hands_back(pick, is_display_dead) => if not swapped_out.is_empty() {
      @hands_back(swapped_out[pick % swapped_out.size], is_display_dead)
    }
  }
}

test "any history runs to its end" (events: List<Event>) {
  var home = new_home()
  for amount in [50, 100, 50, 150, 100, 50, 200] { home.pays(amount) }
  for event in events { home.live_through(event) }
  expect home.kits.sum(kit => kit.now().total_days)
    <= home.account.paid / 50 + home.account.advanced

  if home.account.advanced > 0 { home.pays(50 * home.account.advanced) }
  for _ in 1..home.kits.size { home.live_through(:hands_back(0, false)) }
  home.catches_up()
  if home.account.paid >= 1500 {
    expect home.kits[home.in_house].now().is_unlocked
  } else {
    expect home.kits.sum(kit => kit.now().total_days) == home.account.paid / 50
  }
}
