// How the puzzle stands: the tangles that are left, or the stars that have been won.
import icons { Icon }
import ../state/game

pub view Verdict() {
  <div class="verdict" class.solved={game.stars > 0}>
    <div role="status">
      if game.stars > 0 {
        <h2>"All clear!"</h2>
        <p>
          if game.stars == 3 {
            "It can’t be done with fewer pauses."
          } else {
            "It can be done with just {game.level.par}."
          }
        </p>
      } else {
        <h2>{game.show.tangles.size.with_noun("tangle", "tangles")}</h2>
        <p>"Clear the way with {game.level.par.with_noun("pause", "pauses")} for three stars."</p>
      }
    </div>
    if game.stars > 0 { <Stars count={game.stars}/> }
  </div>
}

pub view Stars(count: Int) {
  <span class="stars" role="img" aria-label="{count} of 3 stars">
    for star in 1..=3 {
      <span class.won={star <= count}><Icon name={icons.star}/></span>
    }
  </span>
}
