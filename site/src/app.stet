import ./art/figures { FigureDrawings }
import ./art/scenery { SceneryDrawings }
import ./views/timeline { Timeline }
import ./views/town_map { TownMap }

view Page() {
  <div class="page">
    <FigureDrawings/>
    <SceneryDrawings/>
    <header class="masthead"><h1>"Parades " <i>"at the"</i> " Crossroads"</h1></header>
    <main>
      <section class="stage" aria-label="Town"><TownMap/></section>
      <section class="deck" aria-label="Timeline"><Timeline/></section>
    </main>
  </div>
}
