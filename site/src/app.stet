import icons { Icon }
import widgets/toasts
import widgets/tooltips
import ./art/figures { FigureDrawings }
import ./art/scenery { SceneryDrawings }
import ./state/advice
import ./state/game
import ./views/commentary { Commentary }
import ./views/confetti { Confetti }
import ./views/pause_list { PauseList }
import ./views/puzzle_picker { PuzzlePicker }
import ./views/roster { Roster }
import ./views/timeline { Timeline }
import ./views/town_map { TownMap }
import ./views/transport { Transport }
import ./views/verdict { Verdict }

view Page() {
  <div class="page">
    <FigureDrawings/>
    <SceneryDrawings/>
    <header class="masthead">
      <h1>"Parades " <i>"at the"</i> " Crossroads"</h1>
      <PuzzlePicker/>
      <button class="ghost" disabled={game.stars == 3} on.click={advice.ask()}>
        <Icon name={icons.lightbulb}/>"Hint"
      </button>
    </header>
    <main key={game.level_index}>
      <section class="stage" aria-label="Town">
        <TownMap/>
        if game.stars > 0 { <Confetti/> }
      </section>
      <section class="deck panel" aria-label="Timeline">
        <div class="deck-top"><Transport/><Commentary/></div>
        <Timeline/>
      </section>
      <div class="clipboard">
        <Verdict/>
        <section class="panel" aria-label="Parades"><Roster/></section>
        <section class="panel" aria-label="Pauses"><PauseList/></section>
      </div>
    </main>
    <toasts.ToastList/>
    <tooltips.Tooltips/>
  </div>
}
