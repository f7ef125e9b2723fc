// How the service's record of a kit stays tied to the real one.
part of household

spec fn is_tracked(real: RealKit, record: Kit) -> Bool {
  is_history_of(real.history, record.codes)
    and if record.is_retired {
      record.used == real.now().total_days
    } else {
      record.fates.size == real.history[real.reported].last_code
        and record.used == real.history[real.reported].total_days
    }
}

// Whether a new kit goes through these states by accepting some of these codes.
spec fn is_history_of(history: [Memory], codes: [Code]) -> Bool {
  history.size > 0
    and history[0].last_code == 0
    and history[0].total_days == 0
    and not history[0].is_unlocked
    and every at in 1..history.size { is_step(history[at - 1], history[at], codes) }
}

spec fn is_step(was: Memory, now: Memory, codes: [Code]) -> Bool {
  was.last_code < now.last_code <= min(was.last_code + 5, codes.size)
    and now.total_days == was.total_days + codes[now.last_code - 1].grant.days_added()
    and now.is_unlocked == (was.is_unlocked or codes[now.last_code - 1].grant == :unlock)
}

spec fn waiting_days(record: Kit) -> [Days] {
  record.codes[record.fates.size..].map(code => code.grant.days_added())
}

proof fn never_goes_back(history: [Memory], codes: [Code], earlier: Int, later: Int) {
  require is_history_of(history, codes) and 0 <= earlier <= later < history.size
  claim history[earlier].last_code + (later - earlier) <= history[later].last_code <= codes.size
  claim history[earlier].total_days <= history[later].total_days
  decreases later

  if earlier < later { never_goes_back(history, codes, earlier, later - 1) }
}

proof fn history_is_believed(real: RealKit, record: Kit, moment: Int) {
  require is_tracked(real, record) and not record.is_retired and 0 <= moment < real.history.size
  claim (moment >= real.reported) == can_reach(
    waiting_days(record),
    real.history[moment].last_code - record.fates.size,
    real.history[moment].total_days - record.used,
  )
  claim real.history[moment].total_days <= record.used + record.waiting
  decreases moment

  if moment < real.reported {
    never_goes_back(real.history, record.codes, moment, real.reported)
  } else {
    if moment > real.reported { history_is_believed(real, record, moment - 1) }

    possible.gain_is_limited(
      waiting_days(record),
      real.history[moment].last_code - record.fates.size,
      real.history[moment].total_days - record.used,
    )
  }
}

proof fn days_are_on_the_books(real: RealKit, record: Kit) {
  require is_tracked(real, record)
  claim real.now().total_days <= record.used + record.waiting

  if not record.is_retired { history_is_believed(real, record, real.history.size - 1) }
}
