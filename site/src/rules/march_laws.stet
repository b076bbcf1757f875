// What the rule of marching promises, for any parade and any pauses. Each proof is an induction
// over the beats and the groups ahead.
import ./march { head_at }
import ./parade { Parade, Pause }

// A group never runs into the one ahead of it, so it never overtakes it either.
pub proof fn keeps_order(parade: Parade, number: Int, pauses: [Pause], group: Int, beat: Int) {
  require 1 <= group < parade.groups.size
  claim head_at(parade, number, pauses, group, beat)
    <= head_at(parade, number, pauses, group - 1, beat) - parade.groups[group - 1].act.length

  if beat > 0 { keeps_order(parade, number, pauses, group, beat - 1) }
}

// A group either stands still or goes one square forward, and only on one of its parade's beats.
pub proof fn moves_on_the_beat(
  parade: Parade,
  number: Int,
  pauses: [Pause],
  group: Int,
  beat: Int,
) {
  spec moved =
    head_at(parade, number, pauses, group, beat) - head_at(parade, number, pauses, group, beat - 1)
  claim moved == 0 or (moved == 1 and beat > 0 and beat % parade.tempo == 0)
}

// One more pause never brings a group forward, and never costs it more than one square.
pub proof fn costs_one_step_at_most(
  parade: Parade,
  number: Int,
  pauses: [Pause],
  extra: Pause,
  group: Int,
  beat: Int,
) {
  spec lost = head_at(parade, number, pauses, group, beat)
    - head_at(parade, number, pauses + [extra], group, beat)
  claim 0 <= lost <= 1

  // It doesn't touch other parades, the groups ahead, or the past.
  claim if extra.parade != number or group < extra.group or beat < extra.beat { lost == 0 }

  decreases max(group, 0) + max(beat, 0)

  if 0 <= group < parade.groups.size and beat > 0 {
    costs_one_step_at_most(parade, number, pauses, extra, group, beat - 1)
    if group > 0 {
      costs_one_step_at_most(parade, number, pauses, extra, group - 1, beat)
    }
  }
}

// Where a group is depends only on the pauses so far, for itself and the groups ahead of it.
pub proof fn ignores_other_pauses(
  parade: Parade,
  number: Int,
  before: [Pause],
  after: [Pause],
  group: Int,
  beat: Int,
) {
  require every pause: Pause {
    before.has(pause) == after.has(pause)
      or pause.parade != number
      or pause.group > group
      or pause.beat > beat
  }

  claim head_at(parade, number, before, group, beat) == head_at(parade, number, after, group, beat)
  decreases max(group, 0) + max(beat, 0)

  if 0 <= group < parade.groups.size and beat > 0 {
    ignores_other_pauses(parade, number, before, after, group, beat - 1)
    if group > 0 {
      ignores_other_pauses(parade, number, before, after, group - 1, beat)
    }
  }
}

// Whether there's no empty square between a group and the one ahead of it.
spec fn is_closed_up(parade: Parade, number: Int, pauses: [Pause], group: Int, beat: Int) -> Bool {
  group > 0
    and head_at(parade, number, pauses, group, beat)
      == head_at(parade, number, pauses, group - 1, beat) - parade.groups[group - 1].act.length
}

// How far one more pause has put a group behind where it would have been.
spec fn setback(
  parade: Parade,
  number: Int,
  pauses: [Pause],
  extra: Pause,
  group: Int,
  beat: Int,
) -> Int {
  head_at(parade, number, pauses, group, beat)
    - head_at(parade, number, pauses + [extra], group, beat)
}

// A pause takes away the step that its group would have taken on that beat.
pub proof fn takes_the_step(parade: Parade, pauses: [Pause], extra: Pause) {
  spec step = head_at(parade, extra.parade, pauses, extra.group, extra.beat)
    - head_at(parade, extra.parade, pauses, extra.group, extra.beat - 1)
  claim setback(parade, extra.parade, pauses, extra, extra.group, extra.beat) == step
}

// That step aside, a group only falls behind on a beat when it has run out of room, because the
// group ahead has been set back. What the gap between them was on other beats doesn't matter.
pub proof fn falls_behind_only_when_out_of_room(
  parade: Parade,
  number: Int,
  pauses: [Pause],
  extra: Pause,
  group: Int,
  beat: Int,
) {
  spec falls_behind = setback(parade, number, pauses, extra, group, beat)
    > setback(parade, number, pauses, extra, group, beat - 1)
  spec is_told_to = extra.parade == number and extra.group == group and extra.beat == beat
  claim if falls_behind and not is_told_to {
    extra.parade == number
      and group > extra.group
      and is_closed_up(parade, number, pauses + [extra], group, beat)
      and setback(parade, number, pauses, extra, group - 1, beat) == 1
  }

  costs_one_step_at_most(parade, number, pauses, extra, group, beat - 1)
  if group > 0 {
    costs_one_step_at_most(parade, number, pauses, extra, group - 1, beat)
  }
}

// So another group that has had room ever since the pause is just where it would have been, even
// if it was closed up before then.
pub proof fn delays_only_when_out_of_room(
  parade: Parade,
  number: Int,
  pauses: [Pause],
  extra: Pause,
  group: Int,
  beat: Int,
) {
  require 0 <= group < parade.groups.size and group != extra.group
  require every since in max(extra.beat, 1)..=beat {
    not is_closed_up(parade, number, pauses + [extra], group, since)
  }

  claim setback(parade, number, pauses, extra, group, beat) == 0

  costs_one_step_at_most(parade, number, pauses, extra, group, beat)
  if beat > 0 {
    delays_only_when_out_of_room(parade, number, pauses, extra, group, beat - 1)
    falls_behind_only_when_out_of_room(parade, number, pauses, extra, group, beat)
  }
}

// A group is behind every group that's listed before it, and not only the nearest.
pub proof fn stays_behind(
  parade: Parade,
  number: Int,
  pauses: [Pause],
  ahead: Int,
  group: Int,
  beat: Int,
) {
  require 0 <= ahead < group < parade.groups.size
  claim head_at(parade, number, pauses, group, beat)
    <= head_at(parade, number, pauses, ahead, beat) - parade.groups[ahead].act.length
  decreases group

  keeps_order(parade, number, pauses, group, beat)
  if ahead < group - 1 { stays_behind(parade, number, pauses, ahead, group - 1, beat) }
}

// With no pauses, every group takes every step.
proof fn marches_freely(parade: Parade, number: Int, pauses: [Pause], group: Int, beat: Int) {
  require pauses.is_empty() and 0 <= group < parade.groups.size and beat >= 0
  claim head_at(parade, number, pauses, group, beat)
    == parade.groups[group].start + beat / parade.tempo
  decreases group + beat

  if beat > 0 {
    marches_freely(parade, number, pauses, group, beat - 1)
    if group > 0 { marches_freely(parade, number, pauses, group - 1, beat) }
  }
}

// Nobody is stuck for good: a group misses no more steps than there are pauses.
pub proof fn keeps_going(parade: Parade, number: Int, pauses: [Pause], group: Int, beat: Int) {
  require 0 <= group < parade.groups.size and beat >= 0
  claim head_at(parade, number, pauses, group, beat)
    >= parade.groups[group].start + beat / parade.tempo - pauses.size
  decreases pauses.size

  if pauses.is_empty() {
    marches_freely(parade, number, pauses, group, beat)
  } else {
    earlier = pauses[..pauses.size - 1]
    keeps_going(parade, number, earlier, group, beat)
    costs_one_step_at_most(parade, number, earlier, pauses[pauses.size - 1], group, beat)
  }
}
