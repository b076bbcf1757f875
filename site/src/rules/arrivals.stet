// A tooth's arrival is its first beat. Stops are measured by arrivals, and hints prefer them.
import ./combs { ToothId, beats_short_of, teeth_of }
import ./march { head_at, march }
import ./parade { Pause }
import ./town { Town }

// Whether the group's head is short of the crossing on just the show's beats before `arrival`.
pub spec fn is_arrival(
  town: Town,
  pauses: [Pause],
  horizon: Int,
  tooth: ToothId,
  arrival: Int,
) -> Bool {
  parade = town.parades.get(tooth.spot.parade) else return false
  0 <= arrival <= horizon + 1 and every beat in 0..=horizon {
    (beat < arrival)
      == (head_at(parade, tooth.spot.parade, pauses, tooth.group, beat) < tooth.spot.position)
  }
}

// Gives a tooth's first beat, without working out the whole show.
pub fn arrival_of(town: Town, pauses: [Pause], most_pauses: Size, tooth: ToothId) -> Int {
  claim is_arrival(town, pauses, town.horizon(most_pauses), tooth, result)

  number = tooth.spot.parade
  tracks = march(town.parades[number], number, pauses, town.horizon(most_pauses))
  beats_short_of(tracks[tooth.group], tooth.spot.position)
}

// Gives the pause that moves a tooth one stop later.
pub fn arrival_pause(town: Town, pauses: [Pause], most_pauses: Size, tooth: ToothId) -> Pause {
  tooth.pause_on(arrival_of(town, pauses, most_pauses, tooth))
}

// Finds the tooth whose arrival a pause is on.
pub fn tooth_moved_by(town: Town, pauses: [Pause], most_pauses: Size, pause: Pause) -> ToothId? {
  teeth_of(town).first_where(it => arrival_pause(town, pauses, most_pauses, it) == pause)
}
