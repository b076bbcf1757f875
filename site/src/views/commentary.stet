// A line above the timeline, which says whatever is most useful at the moment.
import ../art/cast { crossing_letter }
import ../rules/combs { ToothId }
import ../rules/hints { Hint }
import ../rules/parade { GroupId, Pause }
import ../rules/picking { delayed_groups }
import ../rules/stops { Obstacle }
import ../rules/tangles { Tangle }
import ../state/advice
import ../state/clock
import ../state/dragging { Drag }
import ../state/game
import ../state/preview
import ../state/refusal { Refusal }
import ./transport { Transport }

// The words share the top of the timeline's panel with the buttons that move the playhead.
pub view DeckTop() {
  <div class="deck-top"><Transport/><Commentary/></div>
}

view Commentary() {
  live tangles = game.show.tangles.filter(it => it.beat == clock.beat)

  <p class="commentary">
    if preview.change is some(:drag(drag)) {
      {describe_drag(drag)}
    } else if refusal.shown is some(Refusal { tooth, obstacle }) {
      <b role="alert">"{subject(tooth)} can go no further. {describe_obstacle(obstacle)}"</b>
    } else if advice.hint is some(hint) {
      // This comes before the rest, since the player asked for it.
      <b role="alert">{describe_hint(hint)}</b>
    } else if preview.change is some(:pause(pause)) {
      {describe_pause(pause)}
    } else if not @tangles.is_empty() and not clock.is_playing {
      {@tangles.map(describe_tangle).join(" ")}
    } else if game.stars > 0 {
      "The parades pass through each other like the teeth of combs."
    } else {
      {game.level.tip}
    }
  </p>
}

fn name_of(id: GroupId) -> Text { game.level.town.act_of(id).name_in_sentence() }

fn subject(tooth: ToothId) -> Text {
  "The {game.level.town.act_of(tooth.group_id()).title.lower_ascii()}"
}

fn describe_drag(drag: Drag) -> Text {
  outcome = "{subject(drag.tooth)} would arrive on beat {drag.landing.stop.arrival},"
    + " with {previewed_counts()}."
  obstacle = drag.landing.obstacle else return outcome
  "{outcome} {describe_obstacle(obstacle)}"
}

fn describe_obstacle(obstacle: Obstacle) -> Text {
  match obstacle {
    :no_pauses_left => "No pauses are left."
    :no_earlier_pause => "The group has no earlier pause of its own."
    :held_up_by(ahead) => "The group is held up by {name_of(ahead)}."
  }
}

fn describe_pause(pause: Pause) -> Text {
  behind = delayed_groups(game.show.tracks[pause.parade], preview.show.tracks[pause.parade])
    .filter(group => group != pause.group)
    .map(group => name_of(GroupId { parade: pause.parade, group }))
  victims = if behind.is_empty() { "nobody else" } else { in_words(behind) }
  "Pausing {name_of(pause.group_id())} on beat {pause.beat} would hold up {victims}."
    + " That makes {previewed_counts()}."
}

fn previewed_counts() -> Text {
  (pauses, tangles) = (preview.pauses.size, preview.show.tangles.size)
  "{count_of(pauses, "pause", "pauses")} and {count_of(tangles, "tangle", "tangles")}"
}

fn count_of(count: Int, one: Str, many: Str) -> Text {
  if count == 0 { "no {many}" } else { count.with_noun(one, many) }
}

fn describe_hint(hint: Hint) -> Text {
  match hint {
    :give(pause) if advice.lit_tooth is some(tooth) =>
      "Try pausing {name_of(pause.group_id())} on beat {pause.beat}:"
        + " move the lit tooth at {crossing_letter(tooth.crossing)} one stop right."
    :give(pause) => "Try pausing {name_of(pause.group_id())} on beat {pause.beat}."
    :take_back(index) => {
      pause = game.plan.pauses[index]
      "Try taking back the pause for {name_of(pause.group_id())} on beat {pause.beat}."
    }
  }
}

fn describe_tangle(tangle: Tangle) -> Text {
  (first, second) = tangle.group_ids(game.level.town)
  "At {crossing_letter(tangle.crossing)}, {name_of(first)} and {name_of(second)} are tangled."
}

fn in_words(names: [Text]) -> Text {
  last = names.size - 1
  if last == 0 { names[0] } else { "{names[..last].join(", ")} and {names[last]}" }
}

expect in_words(["a", "b", "c"]) == "a, b and c"
