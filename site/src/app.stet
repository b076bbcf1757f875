import ./art/figures { FigureDrawings }
import ./art/scenery { SceneryDrawings }
import ./state/clock
import ./state/game
import ./views/town_map { TownMap }

view Page() {
  <div class="page">
    <FigureDrawings/>
    <SceneryDrawings/>
    <header class="masthead"><h1>"Parades " <i>"at the"</i> " Crossroads"</h1></header>
    <main>
      <section class="stage" aria-label="Town"><TownMap/></section>
      <input
        type="range"
        aria-label="Beat"
        min="0"
        max={game.show.last_beat}
        value={clock.beat}
        on.input={clock.seek(value)}
      />
    </main>
  </div>
}
