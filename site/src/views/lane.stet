// One crossing on the timeline: a comb from above, a comb from below, and marks where they clash.
import browser
import ../art/cast { crossing_letter, team_of }
import ../rules/combs { Tooth, ToothId, comb_at, teeth_of }
import ../rules/parade { GroupId }
import ../rules/streets { Crossing, Spot }
import ../rules/tangles { Tangle }
import ../state/advice
import ../state/commands
import ../state/game
import ../state/preview
import ./portrait { Portrait }

pub view Lane(index: Int, crossing: Crossing) {
  <div class="lane" role="group" aria-label="Crossing {crossing_letter(index)}">
    <Comb crossing={index} spot={crossing.first} is_upper={true}/>
    <Comb crossing={index} spot={crossing.second} is_upper={false}/>
    for tangle in game.show.tangles if tangle.crossing == index key tangle.beat {
      <Mark tangle={tangle} fate={if preview.going.has(tangle) { :going } else { :staying }}/>
    }
    for tangle in preview.coming if tangle.crossing == index key tangle.beat {
      <Mark tangle={tangle} fate={:coming}/>
    }
  </div>
}

// What the preview says will become of a tangle.
table Fate | classes: Literal | verb: Str {
  staying  | "tangle"         | "tangle"
  going    | "tangle going"   | "would no longer tangle"
  coming   | "coming"         | "would tangle"
}

view Mark(tangle: Tangle, fate: Fate) {
  town = game.level.town
  (first, second) = tangle.group_ids(town)
  names = "{town.act_of(first).title} and {town.act_of(second).title}"

  <i
    class="mark {fate.classes}"
    role="img"
    aria-label="Beat {tangle.beat}: {names} {fate.verb}"
    style.left="{game.timeline.percent_of(tangle.beat)}%"
    style.width="{game.timeline.percent_of(1)}%"
  >
    <b class="cross"></b>
  </i>
}

// A drag carries its tooth, so the teeth are drawn where letting go would leave them. Pointing at a
// group only outlines those places, or a pointer that's passing by would seem to give a pause.
view Comb(crossing: Int, spot: Spot, is_upper: Bool) {
  present = comb_at(game.level.town, game.show, spot)
  previewed = comb_at(game.level.town, preview.show, spot)
  teeth = if preview.dragged_tooth is none { present } else { previewed }
  from = teeth[0].from
  until = teeth[teeth.size - 1].until

  <div class="comb team-{team_of(spot.parade).name}" class.upper={is_upper}>
    <div
      class="spine"
      style.left="{game.timeline.left_of(from)}%"
      style.width="{game.timeline.width_of(from, until)}%"
    ></div>
    for tooth in teeth key tooth.group {
      <MovableTooth id={ToothId { crossing, spot, group: tooth.group }} tooth={tooth}/>
    }
    // An outline shows where a tooth would go, in either kind of preview.
    for ghost in previewed if ghost != present[ghost.group] key ghost.group {
      if ghost.from > game.timeline.last_beat { continue }
      <div
        class="ghost-tooth"
        style.left="{game.timeline.left_of(ghost.from)}%"
        style.width="{game.timeline.width_of(ghost.from, ghost.until)}%"
      ></div>
    }
    <div class="overruns">
      for tooth in previewed if tooth.until > game.timeline.beats() key tooth.group {
        <Overrun id={GroupId { parade: spot.parade, group: tooth.group }} tooth={tooth}/>
      }
    </div>
  </div>
}

// Says where a previewed tooth would go, when that's partly or wholly past the end.
view Overrun(id: GroupId, tooth: Tooth) {
  act = game.level.town.act_of(id)
  last = tooth.until - 1

  <b
    class="overrun"
    role="img"
    aria-label="{act.title} would be there from beat {tooth.from} to {last}"
  >
    <Portrait act={act}/>
    if tooth.from == last { "{last} →" } else { "{tooth.from}–{last} →" }
  </b>
}

fn key_of(id: ToothId) -> Text {
  "{id.crossing} {id.spot.parade} {id.spot.position} {id.group}"
}

// This goes by the point and not by the event's target, since a browser gives a finger's press to
// any tooth that's near, which would leave no gaps to scrub in.
pub fn tooth_under(event: PointerEvent) -> ToothId? {
  element = try document.element_from_point(event.client_x, event.client_y)
  found = try element.get_attribute("data-tooth")
  teeth_of(game.level.town).first_where(it => key_of(it) == found)
}

view MovableTooth(id: ToothId, tooth: Tooth) {
  act = game.level.town.act_of(id.group_id())

  <div
    data-tooth={key_of(id)}
    class="tooth"
    class.pointed={preview.is_pointed_at(id.group_id())}
    class.past-end={tooth.from > game.timeline.last_beat}
    class.held={preview.dragged_tooth == id}
    class.lit={advice.lit_tooth == id and preview.dragged_tooth is none}
    role="slider"
    tabindex="0"
    aria-label="{act.title}, from beat {tooth.from} to {tooth.until - 1}"
    aria-valuenow={tooth.from}
    aria-valuemax={max(game.timeline.last_beat, tooth.from)}
    aria-keyshortcuts="Shift+ArrowRight Shift+ArrowLeft"
    style.left="{game.timeline.left_of(tooth.from)}%"
    style.width="{game.timeline.width_of(tooth.from, tooth.until)}%"
    on.keydown={commands.press_on_tooth(id, event)}
  >
    <Portrait act={act}/>
  </div>
}
