// Each parade's tempo, and a button for each of its groups, from the front.
import ../art/cast { team_of }
import ../rules/parade { Parade }
import ../state/advice
import ../state/clock
import ../state/controls
import ../state/game
import ../state/preview
import ./portrait { Portrait }

pub view Roster() {
  for number, parade in game.level.town.parades key number {
    team = team_of(number)
    <div class="parade team-{team.name}" role="group" aria-label="{team.title} parade">
      <div class="caption">
        <h3>{team.title}</h3>
        <small>
          if parade.tempo == 1 { "steps on every beat" } else { "steps every {parade.tempo} beats" }
        </small>
        <Metronome parade={parade}/>
      </div>
      <div class="groups">
        for index, group in parade.groups key index {
          <button
            class="plain"
            aria-label="Pause {group.act.name_in_sentence()}"
            class.pointed={preview.is_pointed_at(number, index)}
            class.hinted={advice.suggests_pausing(number, index)}
            on.pointerenter={preview.enter(event, number, index)}
            on.pointermove={preview.move(event, number, index)}
            on.pointerleave={preview.leave(event)}
            on.focus={preview.note_focus((number, index))}
            on.blur={preview.note_focus(none)}
            on.keyup={preview.release_key(event)}
            on.click={controls.mark_time(number, index)}
          >
            <Portrait act={group.act}/>
            <span>{group.act.title}</span>
          </button>
        }
      </div>
    </div>
  }
}

// The large dot lights up on the beats that the parade steps on.
view Metronome(parade: Parade) {
  <span class="metronome" aria-hidden="true">
    for count in 0..parade.tempo { <i class.lit={clock.beat % parade.tempo == count}></i> }
  </span>
}
