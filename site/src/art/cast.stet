// How the parades and their acts look.
import ../rules/parade { Act }

// A parade's team goes by its place in the puzzle's list.
pub table Team | title: Str {
  blue         | "Blue"
  gold         | "Gold"
  green        | "Green"
}

pub fn team_of(parade: Int) -> Team { Team.all[parade] }

pub fn crossing_letter(crossing: Int) -> Text { "{Char(u8('A') + u8(crossing))}" }

// These are the drawings in figures.stet.
pub type Figure =
  | major
  | trumpet
  | tuba
  | snare
  | bass_drum
  | flag
  | cake
  | balloon
  | elephant
  | rocket
  | whale
  | castle
  | duck
  | ducklings
  | engine
  | carriage
  | dragon_head
  | dragon_body
  | dragon_tail

// An act has a figure on each of its squares, from the front.
pub fn figures_of(act: Act) -> List<Figure> {
  claim result.size == act.length

  match act {
    :major => [:major]
    :cake => [:cake]
    :balloon => [:balloon]
    :elephant => [:elephant]
    :rocket => [:rocket]
    :whale => [:whale]
    :castle => [:castle]
    :brass => [:trumpet, :tuba]
    :drummers => [:snare, :bass_drum]
    :flags => [:flag, :flag]
    :ducks => [:duck, :ducklings]
    :train => [:engine, :carriage]
    :dragon => [:dragon_head, :dragon_body, :dragon_tail]
    :big_band => [:tuba, :trumpet, :bass_drum]
  }
}
