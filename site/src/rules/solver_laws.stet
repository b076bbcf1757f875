// Proves that the search keeps only real ways of standing, and loses none that leads to an answer.
import ./lag_laws {
  Turn, are_lags_of, ends_parade, first_turn, is_on_a_step, lags_await_pause, lags_pass_beat,
  lags_pass_group, lags_pass_parade, lags_take_pause, turn_after, turn_before,
}
import ./lags { Lags, is_held_up, shows_tangle }
import ./march_laws { costs_one_step_at_most }
import ./parade { Pause }
import ./solver { Ways, adds_pause, takes_pause }
import ./streets { Spot }
import ./tangles { Tangle, clears, is_tangle }
import ./town { Town, empties, is_clear_by, stands_on }

spec fn is_decided(pause: Pause, turn: Turn) -> Bool {
  (pause.beat, pause.parade, -pause.group) <= (turn.beat, turn.parade, -turn.from)
}

spec fn spent_by(pauses: [Pause], turn: Turn) -> Int { pauses.count(it => is_decided(it, turn)) }

spec fn clears_before(town: Town, pauses: [Pause], beat: Int) -> Bool {
  opaque

  every tangle: Tangle { tangle.beat >= beat or not is_tangle(town, pauses, tangle) }
}

// The added pauses do lead to these lags, with no tangle on the way.
spec fn is_real(
  town: Town,
  kept: [Pause],
  limit: Int,
  turn: Turn,
  lags: [Int],
  added: [Pause],
) -> Bool {
  added.size <= limit
    and every pause in added { is_decided(pause, turn) and is_on_a_step(town, pause) }
    and are_lags_of(town, lags, kept + added, turn)
    and clears_before(town, kept + added, turn.beat)
}

// Some way stands as a rival's answer does at this turn, and has spent no more on it.
spec fn keeps_up(town: Town, kept: [Pause], ways: Ways, turn: Turn, rival: [Pause]) -> Bool {
  any lags, added in ways {
    are_lags_of(town, lags, kept + rival, turn) and added.size <= spent_by(rival, turn)
  }
}

spec fn is_answer(town: Town, kept: [Pause], limit: Int, added: [Pause]) -> Bool {
  added.size <= limit and clears(town, kept + added)
}

// This is true of the ways all through the search.
pub spec fn is_on_track(town: Town, kept: [Pause], limit: Int, ways: Ways, turn: Turn) -> Bool {
  opaque

  every lags, added in ways { is_real(town, kept, limit, turn, lags, added) }
    and every rival: List<Pause> {
      if is_answer(town, kept, limit, rival) { keeps_up(town, kept, ways, turn, rival) }
    }
}

proof fn spending_grows(pauses: [Pause], earlier: Turn, later: Turn, pause: Pause) {
  require (earlier.beat, earlier.parade, -earlier.from) <= (later.beat, later.parade, -later.from)
  claim spent_by(pauses, earlier) <= spent_by(pauses, later)
  claim if pauses.has(pause) and is_decided(pause, later) and not is_decided(pause, earlier) {
    spent_by(pauses, earlier) < spent_by(pauses, later)
  }

  decreases pauses.size

  if not pauses.is_empty() {
    spending_grows(pauses[..pauses.size - 1], earlier, later, pause)
  }
}

proof fn past_stays_clear(town: Town, pauses: [Pause], extra: Pause) {
  require clears_before(town, pauses, extra.beat)
  claim clears_before(town, pauses + [extra], extra.beat)

  prove every spot: Spot {
    every group: Int {
      every beat: Int {
        beat >= extra.beat
          or stands_on(town, pauses + [extra], spot, group, beat)
            == stands_on(town, pauses, spot, group, beat)
      }
    }
  } by {
    if town.parades.get(spot.parade) is some(parade) {
      costs_one_step_at_most(parade, spot.parade, pauses, extra, group, beat)
    }
  }
}

pub proof fn search_starts(town: Town, kept: [Pause], limit: Size, ways: Ways) {
  require ways.size == 1
  require every lags, added in ways {
    added.is_empty() and every lag in lags { lag == 0 }
  }

  spec turn = first_turn(town, 0, 0)
  claim is_on_track(town, kept, limit, ways, turn)
}

pub proof fn search_takes_pause(
  town: Town,
  kept: [Pause],
  limit: Size,
  before: Ways,
  pause: Pause,
  after: Ways,
) {
  require is_on_a_step(town, pause) and kept.has(pause) and takes_pause(town, before, pause, after)
  require is_on_track(town, kept, limit, before, turn_before(pause))

  spec turn = turn_after(pause)
  claim is_on_track(town, kept, limit, after, turn)

  prove every lags, added in after { is_real(town, kept, limit, turn, lags, added) } by {
    prove every from, earlier in before {
      if is_held_up(town, from, pause, lags) and added == earlier {
        is_real(town, kept, limit, turn, lags, added)
      }
    } by {
      lags_take_pause(town, from, kept + added, pause, lags)
    }
  }

  prove every rival: List<Pause> {
    if is_answer(town, kept, limit, rival) { keeps_up(town, kept, after, turn, rival) }
  } by {
    spending_grows(rival, turn_before(pause), turn, pause)
    follows_pause(town, before, kept + rival, pause, after)
  }
}

proof fn follows_pause(town: Town, before: Ways, pauses: [Pause], pause: Pause, after: Ways) {
  require is_on_a_step(town, pause) and pauses.has(pause)
  claim every from, _ in before {
    every lags, _ in after {
      if are_lags_of(town, from, pauses, turn_before(pause))
          and is_held_up(town, from, pause, lags) {
        are_lags_of(town, lags, pauses, turn_after(pause))
      }
    }
  } by {
    lags_take_pause(town, from, pauses, pause, lags)
  }
}

pub proof fn search_tries_pause(
  town: Town,
  kept: [Pause],
  limit: Size,
  before: Ways,
  pause: Pause,
  after: Ways,
) {
  require is_on_a_step(town, pause)
    and not kept.has(pause)
    and adds_pause(town, before, pause, limit, after)
  require is_on_track(town, kept, limit, before, turn_before(pause))

  spec turn = turn_after(pause)
  claim is_on_track(town, kept, limit, after, turn)

  prove every lags, added in after { is_real(town, kept, limit, turn, lags, added) } by {
    if before.get(lags) == added {
      prove is_real(town, kept, limit, turn_before(pause), lags, added)
      lags_pass_group(town, lags, kept + added, pause)
    } else {
      prove every from, earlier in before {
        if is_held_up(town, from, pause, lags)
            and added == earlier + [pause]
            and earlier.size < limit {
          is_real(town, kept, limit, turn, lags, added)
        }
      } by {
        lags_await_pause(town, from, kept + earlier, pause)
        lags_take_pause(town, from, kept + added, pause, lags)
        past_stays_clear(town, kept + earlier, pause)
      }
    }
  }

  prove every rival: List<Pause> {
    if is_answer(town, kept, limit, rival) { keeps_up(town, kept, after, turn, rival) }
  } by {
    spending_grows(rival, turn_before(pause), turn, pause)

    // If the rival gives this pause, so does a branch. If not, the way that kept up still does.
    if rival.has(pause) { follows_pause(town, before, kept + rival, pause, after) }
  }
}

pub proof fn search_passes_parade(town: Town, kept: [Pause], limit: Size, ways: Ways, turn: Turn) {
  require ends_parade(town, turn) and is_on_track(town, kept, limit, ways, turn)

  spec next = first_turn(town, turn.beat, turn.parade + 1)
  claim is_on_track(town, kept, limit, ways, next)

  prove every lags, added in ways { is_real(town, kept, limit, next, lags, added) } by {
    lags_pass_parade(town, lags, kept + added, turn)
  }
}

pub proof fn search_passes_beat(
  town: Town,
  kept: [Pause],
  limit: Size,
  before: Ways,
  beat: Size,
  after: Ways,
) {
  spec turn = first_turn(town, beat, town.parades.size)

  require is_on_track(town, kept, limit, before, turn)
  require every lags, added in after {
    before.get(lags) == added and not shows_tangle(town, lags, beat)
  }

  require every lags, added in before { after.get(lags) == added or shows_tangle(town, lags, beat) }

  spec next = first_turn(town, beat + 1, 0)
  claim is_on_track(town, kept, limit, after, next)

  // The ways that are dropped have a tangle, so no answer stands as they do.
  prove every lags, added in after { is_real(town, kept, limit, next, lags, added) } by {
    lags_pass_beat(town, lags, kept + added, beat)
  }

  prove every rival: List<Pause> {
    if is_answer(town, kept, limit, rival) { keeps_up(town, kept, after, next, rival) }
  } by {
    prove every lags, added in before {
      if are_lags_of(town, lags, kept + rival, turn) {
        after.get(lags) == added and are_lags_of(town, lags, kept + rival, next)
      }
    } by {
      lags_pass_beat(town, lags, kept + rival, beat)
    }
  }
}

// Nobody reaches a crossing after the horizon, so every way that's left by then is an answer.
pub proof fn search_ends(town: Town, kept: [Pause], limit: Size, ways: Ways, horizon: Size) {
  spec turn = first_turn(town, horizon + 1, 0)

  require is_on_track(town, kept, limit, ways, turn)
  require every crossing in town.crossings {
    is_clear_by(town, crossing.first, kept.size + limit, horizon)
  }

  claim every _, added in ways {
    is_answer(town, kept, limit, added) and every pause in added { is_on_a_step(town, pause) }
  }

  claim every rival: List<Pause> {
    if is_answer(town, kept, limit, rival) {
      any _, added in ways { added.size <= rival.size }
    }
  }

  prove every lags, added in ways { clears(town, kept + added) } by {
    prove is_real(town, kept, limit, turn, lags, added)
    prove every tangle: Tangle { not is_tangle(town, kept + added, tangle) } by {
      if town.crossings.get(tangle.crossing) is some(crossing) {
        empties(town, kept + added, crossing.first, kept.size + limit, horizon)
      }
    }
  }
}
