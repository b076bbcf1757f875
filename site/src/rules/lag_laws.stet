// Proves that the solver's lags put every group just where the rule of marching does.
import ./lags { gap_ahead, is_held_up, lag_in, puts_on, shows_tangle }
import ./march { head_at }
import ./march_laws { costs_one_step_at_most, keeps_order }
import ./parade { Parade, Pause }
import ./tangles { Tangle, is_tangle }
import ./town { Town }

// The steps that a group has missed by some beat, under the rule of marching.
spec fn lag_at(parade: Parade, number: Int, pauses: [Pause], group: Int, beat: Int) -> Int {
  if beat <= 0 or group < 0 or group >= parade.groups.size { return 0 }
  parade.groups[group].start + beat / parade.tempo - head_at(parade, number, pauses, group, beat)
}

spec fn skips(parade: Parade, number: Int, pauses: [Pause], group: Int, beat: Int) -> Bool {
  beat > 0
    and beat % parade.tempo == 0
    and pauses.any(it => it.parade == number and it.group == group and it.beat == beat)
}

proof fn lags_keep_order(parade: Parade, number: Int, pauses: [Pause], group: Int, beat: Int) {
  require 1 <= group < parade.groups.size
  claim lag_at(parade, number, pauses, group, beat)
    >= lag_at(parade, number, pauses, group - 1, beat) - gap_ahead(parade, group)
}

// The same, counting this beat's pauses only for the groups from `from` to the back.
spec fn lag_so_far(
  parade: Parade,
  number: Int,
  pauses: [Pause],
  group: Int,
  beat: Int,
  from: Int,
) -> Int {
  decreases max(group, 0)

  before = lag_at(parade, number, pauses, group, beat - 1)
  if group < from { return before }
  own = if skips(parade, number, pauses, group, beat) { before + 1 } else { before }
  if group <= 0 { return own }
  max(own, lag_so_far(parade, number, pauses, group - 1, beat, from) - gap_ahead(parade, group))
}

proof fn counts_every_pause(parade: Parade, number: Int, pauses: [Pause], group: Int, beat: Int) {
  require 0 <= group < parade.groups.size and beat >= 0
  claim lag_so_far(parade, number, pauses, group, beat, 0)
    == lag_at(parade, number, pauses, group, beat)
  decreases group

  if group > 0 {
    counts_every_pause(parade, number, pauses, group - 1, beat)
    keeps_order(parade, number, pauses, group, beat - 1)
  }
}

// Counting more groups changes nothing if none of them pauses.
proof fn counts_no_pause(
  parade: Parade,
  number: Int,
  pauses: [Pause],
  group: Int,
  beat: Int,
  from: Int,
  until: Int,
) {
  require 0 <= group < parade.groups.size and 0 <= from <= until
  require every other in from..until { not skips(parade, number, pauses, other, beat) }
  claim lag_so_far(parade, number, pauses, group, beat, from)
    == lag_so_far(parade, number, pauses, group, beat, until)
  decreases group

  if group > 0 {
    counts_no_pause(parade, number, pauses, group - 1, beat, from, until)
    lags_keep_order(parade, number, pauses, group, beat - 1)
  }
}

proof fn counts_one_pause(
  parade: Parade,
  number: Int,
  pauses: [Pause],
  group: Int,
  beat: Int,
  from: Int,
) {
  require 0 <= group < parade.groups.size
    and 0 <= from
    and skips(parade, number, pauses, from, beat)

  spec was = lag_so_far(parade, number, pauses, group, beat, from + 1)
  claim lag_so_far(parade, number, pauses, group, beat, from)
    == if group < from {
      was
    } else if group == from {
      was + 1
    } else {
      max(was, lag_so_far(parade, number, pauses, group - 1, beat, from) - gap_ahead(parade, group))
    }

  decreases group

  if group > 0 {
    counts_one_pause(parade, number, pauses, group - 1, beat, from)
    lags_keep_order(parade, number, pauses, group, beat - 1)
  }
}

// A pause that hasn't been counted yet makes no difference.
proof fn ignores_later_pause(
  parade: Parade,
  number: Int,
  pauses: [Pause],
  extra: Pause,
  group: Int,
  from: Int,
) {
  require 0 <= group < parade.groups.size and (extra.parade != number or extra.group < from)
  claim lag_so_far(parade, number, pauses + [extra], group, extra.beat, from)
    == lag_so_far(parade, number, pauses, group, extra.beat, from)
  decreases group

  costs_one_step_at_most(parade, number, pauses, extra, group, extra.beat - 1)
  if group > 0 {
    ignores_later_pause(parade, number, pauses, extra, group - 1, from)
  }
}

// How far the solver has got. It has dealt with the earlier beats, with the earlier parades on this
// one, and with this parade's groups from `from` to the back.
pub spec data Turn { beat: Int, parade: Int, from: Int }

pub spec fn first_turn(town: Town, beat: Int, number: Int) -> Turn {
  Turn {
    beat,
    parade: number,
    from: if town.parades.get(number) is some(parade) { parade.groups.size } else { 0 },
  }
}

pub spec fn turn_before(pause: Pause) -> Turn {
  Turn { beat: pause.beat, parade: pause.parade, from: pause.group + 1 }
}

pub spec fn turn_after(pause: Pause) -> Turn {
  Turn { beat: pause.beat, parade: pause.parade, from: pause.group }
}

spec fn counted_from(turn: Turn, parade: Parade, number: Int) -> Int {
  if number < turn.parade {
    0
  } else if number == turn.parade {
    turn.from
  } else {
    parade.groups.size
  }
}

// Whether the lags are those that the pauses have led to by some turn.
pub spec fn are_lags_of(town: Town, lags: [Int], pauses: [Pause], turn: Turn) -> Bool {
  opaque

  every number, parade in town.parades {
    every group in 0..parade.groups.size {
      lag_in(town, lags, number, group)
        == lag_so_far(parade, number, pauses, group, turn.beat, counted_from(turn, parade, number))
    }
  }
}

pub spec fn is_on_a_step(town: Town, pause: Pause) -> Bool {
  parade = town.parades.get(pause.parade) else return false
  0 <= pause.group < parade.groups.size and pause.beat > 0 and pause.beat % parade.tempo == 0
}

pub proof fn lags_pass_group(town: Town, lags: [Int], pauses: [Pause], pause: Pause) {
  require is_on_a_step(town, pause) and not pauses.has(pause)
  require are_lags_of(town, lags, pauses, turn_before(pause))
  claim are_lags_of(town, lags, pauses, turn_after(pause))

  parade = town.parades[pause.parade]
  prove every group in 0..parade.groups.size {
    lag_in(town, lags, pause.parade, group)
      == lag_so_far(parade, pause.parade, pauses, group, pause.beat, pause.group)
  } by {
    counts_no_pause(parade, pause.parade, pauses, group, pause.beat, pause.group, pause.group + 1)
  }
}

proof fn holds_up_group(
  town: Town,
  lags: [Int],
  pauses: [Pause],
  pause: Pause,
  after: [Int],
  group: Int,
) {
  require is_on_a_step(town, pause) and pauses.has(pause) and is_held_up(town, lags, pause, after)
  require are_lags_of(town, lags, pauses, turn_before(pause))
  require 0 <= group < town.parades[pause.parade].groups.size

  spec parade = town.parades[pause.parade]
  claim lag_in(town, after, pause.parade, group)
    == lag_so_far(parade, pause.parade, pauses, group, pause.beat, pause.group)

  decreases group

  counts_one_pause(parade, pause.parade, pauses, group, pause.beat, pause.group)
  if group > 0 { holds_up_group(town, lags, pauses, pause, after, group - 1) }
}

pub proof fn lags_take_pause(town: Town, lags: [Int], pauses: [Pause], pause: Pause, after: [Int]) {
  require is_on_a_step(town, pause) and pauses.has(pause) and is_held_up(town, lags, pause, after)
  require are_lags_of(town, lags, pauses, turn_before(pause))
  claim are_lags_of(town, after, pauses, turn_after(pause))

  parade = town.parades[pause.parade]
  prove every group in 0..parade.groups.size {
    lag_in(town, after, pause.parade, group)
      == lag_so_far(parade, pause.parade, pauses, group, pause.beat, pause.group)
  } by {
    holds_up_group(town, lags, pauses, pause, after, group)
  }
}

pub proof fn lags_await_pause(town: Town, lags: [Int], pauses: [Pause], pause: Pause) {
  require are_lags_of(town, lags, pauses, turn_before(pause))
  claim are_lags_of(town, lags, pauses + [pause], turn_before(pause))

  prove every number, parade in town.parades {
    every group in 0..parade.groups.size {
      lag_in(town, lags, number, group) == lag_so_far(
        parade,
        number,
        pauses + [pause],
        group,
        pause.beat,
        counted_from(turn_before(pause), parade, number),
      )
    }
  } by {
    ignores_later_pause(
      parade,
      number,
      pauses,
      pause,
      group,
      counted_from(turn_before(pause), parade, number),
    )
  }
}

// A parade is over once its front has had its turn, or at once if the beat isn't one of its own.
pub spec fn ends_parade(town: Town, turn: Turn) -> Bool {
  parade = town.parades.get(turn.parade) else return false
  turn.from == 0 or (turn.from > 0 and (turn.beat <= 0 or turn.beat % parade.tempo != 0))
}

pub proof fn lags_pass_parade(town: Town, lags: [Int], pauses: [Pause], turn: Turn) {
  require ends_parade(town, turn) and are_lags_of(town, lags, pauses, turn)
  claim are_lags_of(town, lags, pauses, first_turn(town, turn.beat, turn.parade + 1))

  parade = town.parades[turn.parade]
  prove every group in 0..parade.groups.size {
    lag_in(town, lags, turn.parade, group)
      == lag_so_far(parade, turn.parade, pauses, group, turn.beat, 0)
  } by {
    counts_no_pause(parade, turn.parade, pauses, group, turn.beat, 0, turn.from)
  }
}

// At the end of a beat, the lags have everyone where the rule of marching does.
pub proof fn lags_pass_beat(town: Town, lags: [Int], pauses: [Pause], beat: Size) {
  require are_lags_of(town, lags, pauses, first_turn(town, beat, town.parades.size))
  claim are_lags_of(town, lags, pauses, first_turn(town, beat + 1, 0))
  claim shows_tangle(town, lags, beat)
    == any tangle: Tangle { tangle.beat == beat and is_tangle(town, pauses, tangle) }

  prove every number, parade in town.parades {
    every group in 0..parade.groups.size {
      lag_in(town, lags, number, group) == lag_at(parade, number, pauses, group, beat)
    }
  } by {
    counts_every_pause(parade, number, pauses, group, beat)
  }

  prove every index, crossing in town.crossings {
    every first: Int {
      every second: Int {
        is_tangle(town, pauses, Tangle { crossing: index, beat, first, second })
          == (puts_on(town, lags, crossing.first, first, beat)
            and puts_on(town, lags, crossing.second, second, beat))
      }
    }
  }
}
