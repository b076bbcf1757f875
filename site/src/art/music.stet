// What's heard on each beat. The drums play the parades' tempos against each other, and a group
// sounds a note as it enters a crossing, so a cleared puzzle plays a tune and a tangle spoils it.
import ../rules/combs { comb_at }
import ../rules/show { Show }
import ../rules/town { Town }

// A chime's pitch is in semitones above middle C.
pub type Sound = drum(tempo: Int) | chime(pitch: Int) | honk

// The scale is pentatonic, so that any two notes go together.
const scale = [0, 2, 4, 7, 9, 12, 14, 16, 19, 21, 24]

pub fn sounds_on(town: Town, show: Show, beat: Int) -> List<Sound> {
  var sounds = town.parades.filter(it => it.steps_on(beat)).map(it => Sound.drum(it.tempo))
  for index, crossing in town.crossings {
    if show.tangles.any(it => it.beat == beat and it.crossing == index) {
      if not sounds.has(:honk) { sounds.push(:honk) }
      continue
    }

    for spot in [crossing.first, crossing.second] {
      tooth = comb_at(town, show, spot).first_where(it => it.from == beat) else continue
      sounds.push(:chime(scale[3 * spot.parade + tooth.group]))
    }
  }

  sounds
}
