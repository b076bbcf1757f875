// The hint that the player has asked for.
import ../rules/arrivals { tooth_moved_by }
import ../rules/hints { Hint, hint_for }
import ../rules/parade { GroupId }
import ../rules/plan { Plan }
import ./clock
import ./controls
import ./game
import ./refusal
import ./viewport

data Advice { level_index: Int, plan: Plan, hint: Hint }

var latest: Advice? = none

// A hint only holds for the puzzle and the plan that it was worked out for.
pub live hint = if @latest is some(latest)
    and latest.level_index == game.level_index
    and latest.plan == game.plan
    and can_be_followed(latest.hint) {
  some(latest.hint)
} else {
  none
}

// Moving this tooth one stop later follows the hint.
pub live lit_tooth = if @hint is some(:give(pause)) {
  tooth_moved_by(game.level.town, game.plan.pauses, game.plan.allowance, pause)
} else {
  none
}

// Once the playhead has moved on or back, picking the group may give some other pause.
fn can_be_followed(offered: Hint) -> Bool {
  match offered {
    :give(pause) => controls.pause_for(pause.group_id()) == pause
    :take_back(_) => true
  }
}

// The playhead goes to where picking the group gives the pause that's meant.
pub fn ask() {
  found = hint_for(game.level, game.plan.pauses) else return
  refusal.dismiss()
  @latest = Advice { level_index: game.level_index, plan: game.plan, hint: found }
  if found is :give(pause) { clock.seek(pause.beat - 1) }

  tooth = game.tooth(@lit_tooth else return)
  viewport.bring_into_view(clock.beat, tooth.until)
  Window.scroll_into_view("timeline-frame")
}

pub fn suggests_pausing(id: GroupId) -> Bool {
  @hint is some(:give(pause)) and pause.group_id() == id
}
