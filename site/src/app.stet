import widgets/toasts
import widgets/tooltips
import ./art/figures { FigureDrawings }
import ./art/scenery { SceneryDrawings }
import ./views/pause_list { PauseList }
import ./views/roster { Roster }
import ./views/timeline { Timeline }
import ./views/town_map { TownMap }
import ./views/verdict { Verdict }

view Page() {
  <div class="page">
    <FigureDrawings/>
    <SceneryDrawings/>
    <header class="masthead"><h1>"Parades " <i>"at the"</i> " Crossroads"</h1></header>
    <main>
      <section class="stage" aria-label="Town"><TownMap/></section>
      <section class="deck panel" aria-label="Timeline"><Timeline/></section>
      <div class="clipboard">
        <Verdict/>
        <section class="panel" aria-label="Parades"><Roster/></section>
        <section class="panel" aria-label="Pauses"><PauseList/></section>
      </div>
    </main>
    <toasts.ToastList/>
    <tooltips.Tooltips/>
  </div>
}
