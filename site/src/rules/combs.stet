// A parade's comb at a crossing has a tooth for each group, as wide as the time that it spends
// there.
import ./show { Show }
import ./streets { Spot }
import ./town { Town }

// The group is on the crossing from beat `from`, and has left by beat `until`.
pub data Tooth { group: Int, from: Int, until: Int }

pub fn comb_at(town: Town, show: Show, spot: Spot) -> List<Tooth> {
  groups = town.parades[spot.parade].groups
  List.filled_by(groups.size, group => {
    track = show.tracks[spot.parade][group]
    Tooth {
      group,
      from: track.count(head => head < spot.position),
      until: track.count(head => head - groups[group].act.length < spot.position),
    }
  })
}
