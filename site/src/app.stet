import widgets/toasts
import widgets/tooltips
import ./art/figures { FigureDrawings }
import ./art/scenery { SceneryDrawings }
import ./state/commands
import ./state/game
import ./state/speaker
import ./views/commentary { DeckTop }
import ./views/confetti { Confetti }
import ./views/help { HelpDialog, Instructions }
import ./views/masthead { Masthead }
import ./views/pause_list { PauseList }
import ./views/roster { Roster }
import ./views/timeline { Timeline }
import ./views/town_map { TownMap }
import ./views/verdict { Verdict }
import ./views/zoom_bar { ZoomBar }

view Page() {
  <div
    class="page"
    role="presentation"
    on.click={speaker.wake()}
    on.keydown={commands.press(event)}
  >
    <FigureDrawings/>
    <SceneryDrawings/>
    <Masthead/>
    <main key={game.level_index}>
      <section class="stage" aria-label="Town">
        <TownMap/>
        if game.stars > 0 { <Confetti/> }
      </section>
      <section class="deck panel" aria-label="Timeline">
        <DeckTop/>
        <Timeline/>
        <ZoomBar/>
      </section>
      <div class="clipboard">
        <Verdict/>
        <section class="panel" aria-label="Parades"><Roster/></section>
        <section class="panel" aria-label="Pauses"><PauseList/></section>
        if game.level_index == 0 {
          <section class="panel" aria-label="Instructions"><Instructions/></section>
        }
      </div>
    </main>
    if commands.shows_help { <HelpDialog/> }
    <toasts.ToastList/>
    <tooltips.Tooltips/>
  </div>
}
