// Where a tooth can be moved to, and the pauses that take it there.
import ./arrivals { arrival_of, is_arrival }
import ./combs { ToothId }
import ./march { head_at }
import ./march_laws { costs_one_step_at_most, ignores_other_pauses }
import ./parade { GroupId, Parade, Pause }
import ./plan { Plan }
import ./timeline { Direction }
import ./town { Town }

// A drag is measured in this many parts of a beat.
pub const parts_per_beat = 1000

pub data Stop { arrival: Int, plan: Plan }

// Only the tooth's own pauses differ. Going later adds some from its old arrival on, and going
// earlier takes some back.
spec fn is_move(from: Stop, to: Stop, tooth: ToothId, direction: Direction) -> Bool {
  to.plan.allowance == from.plan.allowance and every pause: Pause {
    if to.plan.pauses.has(pause) != from.plan.pauses.has(pause) {
      pause.parade == tooth.spot.parade and pause.group == tooth.group and match direction {
        :later => to.plan.pauses.has(pause) and pause.beat >= from.arrival
        :earlier => from.plan.pauses.has(pause)
      }
    }
  }
}

// Lists a tooth's stops in one direction, from its present arrival outward. Each takes more changes
// than the one before.
pub fn stops_toward(town: Town, plan: Plan, tooth: ToothId, direction: Direction) -> List<Stop> {
  spec horizon = town.horizon(plan.allowance)
  claim result.size > 0 and result[0].plan == plan
  claim every stop in result { is_move(result[0], stop, tooth, direction) }
  claim every stop in result {
    is_arrival(town, stop.plan.pauses, horizon, tooth, stop.arrival)
  }

  var reached = Stop { arrival: arrival_of(town, plan.pauses, plan.allowance, tooth), plan }
  var stops: List<Stop> = [reached]
  loop {
    invariant is_move(stops[0], reached, tooth, direction)
    invariant is_arrival(town, reached.plan.pauses, horizon, tooth, reached.arrival)
    invariant direction == :earlier or reached.arrival >= stops[0].arrival

    next = match direction {
      :later => pause_on_arrival(reached, tooth)
      :earlier => take_back_latest(reached, tooth)
    }

    changed = next else break
    arrival = arrival_of(town, changed.pauses, plan.allowance, tooth)

    // One more pause doesn't bring the group to the crossing any sooner.
    proof costs_one_step_at_most(
      town.parades[tooth.spot.parade],
      tooth.spot.parade,
      reached.plan.pauses,
      tooth.pause_on(reached.arrival),
      tooth.group,
      arrival,
    )

    has_moved = arrival != reached.arrival
    reached = Stop { arrival, plan: changed }
    if has_moved { stops.push(reached) }
  }

  stops
}

fn pause_on_arrival(stop: Stop, tooth: ToothId) -> Plan? {
  var plan = stop.plan
  if plan.add(tooth.pause_on(stop.arrival)) { plan } else { none }
}

fn take_back_latest(stop: Stop, tooth: ToothId) -> Plan? {
  var plan = stop.plan
  own = plan.pauses.filter(it => tooth.owns(it) and it.beat < stop.arrival)
  plan.remove(try plan.pauses.find(try own.max_by(it => it.beat)))
  plan
}

pub type Obstacle = no_pauses_left | no_earlier_pause | held_up_by(GroupId)

// Says why a tooth goes no further than its last stop in some direction.
pub fn obstacle_past(town: Town, last: Stop, tooth: ToothId, direction: Direction) -> Obstacle {
  if direction == :later { return :no_pauses_left }

  // The group just in front may only be passing on a delay, so this looks for the one that paused.
  for ahead in reverse 0..tooth.group {
    further_ahead = last.plan.pauses.filter(it => it.group < ahead)
    if arrival_of(town, further_ahead, last.plan.allowance, tooth) < last.arrival {
      return :held_up_by(GroupId { parade: tooth.spot.parade, group: ahead })
    }
  }

  :no_earlier_pause
}

// There's an obstacle if the stop is the last one in the direction of the drag.
pub data Landing { stop: Stop, obstacle: Obstacle? }

// Gives the stop that a tooth snaps to. `distance` is in parts of a beat, and negative to the left.
pub fn drag_by(town: Town, plan: Plan, tooth: ToothId, distance: Int) -> Landing {
  spec horizon = town.horizon(plan.allowance)
  spec start = Stop { arrival: arrival_of(town, plan.pauses, plan.allowance, tooth), plan }
  claim is_move(start, result.stop, tooth, if distance < 0 { :earlier } else { :later })
  claim is_arrival(town, result.stop.plan.pauses, horizon, tooth, result.stop.arrival)

  direction = if distance < 0 { Direction.earlier } else { Direction.later }
  stops = stops_toward(town, plan, tooth, direction)
  at = nearest(stops, stops[0].arrival * parts_per_beat + distance)
  is_last = distance != 0 and at == stops.size - 1
  obstacle = if is_last { some(obstacle_past(town, stops[at], tooth, direction)) } else { none }
  Landing { stop: stops[at], obstacle }
}

// A tie goes to the stop that's listed first.
fn nearest(stops: [Stop], aim: Int) -> Int {
  require not stops.is_empty()
  claim 0 <= result < stops.size
  claim every at, stop in stops {
    ((stops[result].arrival * parts_per_beat - aim).abs(), result)
      <= ((stop.arrival * parts_per_beat - aim).abs(), at)
  }

  misses = stops.map(it => (it.arrival * parts_per_beat - aim).abs())
  var best = 0
  for at, miss in misses {
    if miss < misses[best] { best = at }
  }

  best
}

// Moving a tooth never moves another parade or a group ahead. Moving it later changes nothing
// before its old arrival.
pub proof fn moves_nobody_else(
  from: Stop,
  to: Stop,
  tooth: ToothId,
  direction: Direction,
  parade: Parade,
  number: Int,
  group: Int,
  beat: Int,
) {
  require is_move(from, to, tooth, direction)
  require number != tooth.spot.parade
    or group < tooth.group
    or (direction == :later and beat < from.arrival)
  claim head_at(parade, number, to.plan.pauses, group, beat)
    == head_at(parade, number, from.plan.pauses, group, beat)

  // None of the pauses that differ is one that this group depends on by this beat.
  ignores_other_pauses(parade, number, from.plan.pauses, to.plan.pauses, group, beat)
}
