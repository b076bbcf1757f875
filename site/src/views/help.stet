import widgets/dialog
import widgets/shortcuts
import ../state/commands

// These are beside the first puzzle, as well as in the dialog.
pub view Instructions() {
  <ol>
    <li>
      <b>"Drag along the ruler"</b>
      " to march the parades. Each tooth is one group’s time on a crossing, and each red mark is a tangle: a beat on which two groups share it."
    </li>
    <li>
      <b>"Drag a tooth"</b>
      " into a gap. Going right gives its group pauses, and going left takes them back."
    </li>
    <li>
      <b>"Click a group"</b>
      " to make it mark time in place of its next step. Those behind it wait too, but only if they run out of room."
    </li>
    <li><b>"Clear every tangle"</b> " with as few pauses as you can."</li>
  </ol>
}

pub view HelpDialog() {
  <dialog.Dialog class="help" aria-label="How to play" on.close={commands.set_help(false)}>
    <h2>"How to play"</h2>
    <Instructions/>
    <p>
      "Nobody ever hurries, so a group that misses a step is late for every crossing that’s still ahead of it. On the map, a pause sign is a group that’s marking time, and three dots are one that’s held up."
    </p>
    <div class="keys">
      <shortcuts.Sheet commands={commands.tooth_commands}/>
      <shortcuts.Sheet commands={commands.commands}/>
    </div>
    <footer><button class="primary" on.click={commands.set_help(false)}>"Got it"</button></footer>
  </dialog.Dialog>
}
