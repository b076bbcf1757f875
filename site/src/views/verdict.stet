// How the puzzle stands: the tangles that are left, or the stars that have been won.
import icons { Icon }
import ../rules/levels { levels }
import ../state/controls
import ../state/game

pub view Verdict() {
  <div class="verdict" class.solved={game.stars > 0}>
    <div role="status">
      if game.stars > 0 {
        <div class="headline"><h2>"All clear!"</h2><Stars count={game.stars}/></div>
        <p>
          if game.stars == 3 {
            "It can’t be done with fewer."
          } else {
            "It can be done with just {game.level.par}."
          }
        </p>
      } else {
        <h2>{game.show.tangles.size.with_noun("tangle", "tangles")}</h2>
        <p>"Three stars for {game.level.par.with_noun("pause", "pauses")}."</p>
      }
    </div>
    if game.stars > 0 { <Onward/> }
  </div>
}

// After the last puzzle, this leads to the first that still has stars to win.
view Onward() {
  next = if game.level_index + 1 < levels.size {
    some(game.level_index + 1)
  } else {
    levels.find_where(it => game.best_stars(it) < 3)
  }

  if next is none {
    <b class="finale">"Every star is yours!"</b>
  } else if next is some(index) and index != game.level_index {
    <button class="primary" aria-label="Next puzzle" on.click={controls.open_puzzle(index)}>
      "Next"<Icon name={icons.arrow_right}/>
    </button>
  }
}

pub view Stars(count: Int) {
  <span class="stars" role="img" aria-label="{count} of 3 stars">
    for star in 1..=3 {
      <span class.won={star <= count}><Icon name={icons.star}/></span>
    }
  </span>
}
