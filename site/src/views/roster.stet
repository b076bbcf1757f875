// Each parade's tempo, and a button for each of its groups, from the front.
import ../art/cast { team_of }
import ../rules/parade { GroupId, Parade }
import ../state/advice
import ../state/clock
import ../state/controls
import ../state/game
import ../state/preview
import ./portrait { Portrait }

pub view Roster() {
  for number, parade in game.level.town.parades key number {
    team = team_of(number)
    <div class="parade team-{team.name}" role="group" aria-label="{team.title} parade">
      <div class="caption">
        <h3>{team.title}</h3>
        <small>
          if parade.tempo == 1 { "steps on every beat" } else { "steps every {parade.tempo} beats" }
        </small>
        <Metronome parade={parade}/>
      </div>
      <div class="groups">
        for id in game.level.town.groups_of(number) key id { <GroupButton id={id}/> }
      </div>
    </div>
  }
}

view GroupButton(id: GroupId) {
  act = game.level.town.act_of(id)

  <button
    class="plain"
    aria-label="Pause {act.name_in_sentence()}"
    class.pointed={preview.is_pointed_at(id)}
    class.hinted={advice.suggests_pausing(id)}
    on.pointerenter={preview.enter(event, id)}
    on.pointermove={preview.move(event, id)}
    on.pointerleave={preview.leave(event)}
    on.focus={preview.note_focus(id)}
    on.blur={preview.note_focus(none)}
    on.keyup={preview.release_key(event)}
    on.click={controls.mark_time(id)}
  >
    <Portrait act={act}/>
    <span>{act.title}</span>
  </button>
}

// The large dot lights up on the beats that the parade steps on.
view Metronome(parade: Parade) {
  <span class="metronome" aria-hidden="true">
    for count in 0..parade.tempo { <i class.lit={clock.beat % parade.tempo == count}></i> }
  </span>
}
