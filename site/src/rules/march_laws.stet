// What the rule of marching promises, for any parade and any pauses. Each proof is an induction
// over the beats and the groups ahead.
import ./march { head_at }
import ./parade { Parade, Pause }

// A group never runs into the one ahead of it, so it never overtakes it either.
pub proof fn keeps_order(parade: Parade, number: Int, pauses: [Pause], group: Int, beat: Int) {
  require 1 <= group < parade.groups.size
  claim head_at(parade, number, pauses, group, beat)
    <= head_at(parade, number, pauses, group - 1, beat) - parade.groups[group - 1].act.length

  if beat > 0 { keeps_order(parade, number, pauses, group, beat - 1) }
}

// A group either stands still or goes one square forward, and only on one of its parade's beats.
pub proof fn moves_on_the_beat(
  parade: Parade,
  number: Int,
  pauses: [Pause],
  group: Int,
  beat: Int,
) {
  spec moved =
    head_at(parade, number, pauses, group, beat) - head_at(parade, number, pauses, group, beat - 1)
  claim moved == 0 or (moved == 1 and beat > 0 and beat % parade.tempo == 0)
}

// One more pause never brings a group forward, and never costs it more than one square.
pub proof fn costs_one_step_at_most(
  parade: Parade,
  number: Int,
  pauses: [Pause],
  extra: Pause,
  group: Int,
  beat: Int,
) {
  spec lost = head_at(parade, number, pauses, group, beat)
    - head_at(parade, number, pauses + [extra], group, beat)
  claim 0 <= lost <= 1

  // It doesn't touch other parades, the groups ahead, or the past.
  claim if extra.parade != number or group < extra.group or beat < extra.beat { lost == 0 }

  decreases max(group, 0) + max(beat, 0)

  if 0 <= group < parade.groups.size and beat > 0 {
    costs_one_step_at_most(parade, number, pauses, extra, group, beat - 1)
    if group > 0 {
      costs_one_step_at_most(parade, number, pauses, extra, group - 1, beat)
    }
  }
}

// Whether there's no empty square between a group and the one ahead of it.
spec fn is_closed_up(parade: Parade, number: Int, pauses: [Pause], group: Int, beat: Int) -> Bool {
  group > 0
    and head_at(parade, number, pauses, group, beat)
      == head_at(parade, number, pauses, group - 1, beat) - parade.groups[group - 1].act.length
}

// A group that wasn't told to pause only starts to fall behind when it has run out of room.
pub proof fn delays_only_when_out_of_room(
  parade: Parade,
  number: Int,
  pauses: [Pause],
  extra: Pause,
  group: Int,
  beat: Int,
) {
  require 0 <= group < parade.groups.size and group != extra.group
  require every earlier in 1..=beat {
    not is_closed_up(parade, number, pauses + [extra], group, earlier)
  }

  claim head_at(parade, number, pauses + [extra], group, beat)
    == head_at(parade, number, pauses, group, beat)

  if beat > 0 {
    delays_only_when_out_of_room(parade, number, pauses, extra, group, beat - 1)
    if group > 0 {
      costs_one_step_at_most(parade, number, pauses, extra, group - 1, beat)
    }
  }
}

// A group is behind every group that's listed before it, and not only the nearest.
pub proof fn stays_behind(
  parade: Parade,
  number: Int,
  pauses: [Pause],
  ahead: Int,
  group: Int,
  beat: Int,
) {
  require 0 <= ahead < group < parade.groups.size
  claim head_at(parade, number, pauses, group, beat)
    <= head_at(parade, number, pauses, ahead, beat) - parade.groups[ahead].act.length
  decreases group

  keeps_order(parade, number, pauses, group, beat)
  if ahead < group - 1 { stays_behind(parade, number, pauses, ahead, group - 1, beat) }
}

// With no pauses, every group takes every step.
proof fn marches_freely(parade: Parade, number: Int, pauses: [Pause], group: Int, beat: Int) {
  require pauses.is_empty() and 0 <= group < parade.groups.size and beat >= 0
  claim head_at(parade, number, pauses, group, beat)
    == parade.groups[group].start + beat / parade.tempo
  decreases group + beat

  if beat > 0 {
    marches_freely(parade, number, pauses, group, beat - 1)
    if group > 0 { marches_freely(parade, number, pauses, group - 1, beat) }
  }
}

// Nobody is stuck for good: a group misses no more steps than there are pauses.
pub proof fn keeps_going(parade: Parade, number: Int, pauses: [Pause], group: Int, beat: Int) {
  require 0 <= group < parade.groups.size and beat >= 0
  claim head_at(parade, number, pauses, group, beat)
    >= parade.groups[group].start + beat / parade.tempo - pauses.size
  decreases pauses.size

  if pauses.is_empty() {
    marches_freely(parade, number, pauses, group, beat)
  } else {
    earlier = pauses[..pauses.size - 1]
    keeps_going(parade, number, earlier, group, beat)
    costs_one_step_at_most(parade, number, earlier, pauses[pauses.size - 1], group, beat)
  }
}
