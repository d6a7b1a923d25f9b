// How to play.
import widgets/dialog
import widgets/shortcuts
import ../keys

pub view Help(on.close) {
  <dialog.Dialog class="help" aria-label="How to play" on.close={on.close()}>
    <h2 tabindex="-1" autofocus>"How to play"</h2>
    <p>
      "A tile is "<b>"honest"</b>" if what it says is true, and a "<b>"lie"</b>" if it’s false. "
      "Mark them all so that the wall agrees with itself. There is always exactly one way."
    </p>
    <div class="parts">
      <section>
        <h3>"Reading the tiles"</h3>
        <ul>
          <li>"Hover over a tile, or tap it, to light up the tiles that it speaks of."</li>
          <li>
            "A whole row, a whole column or the corners include the speaker, if it stands there."
          </li>
          <li>
            "“My column above me”, “My column below me”, “My row left of me” and “My row right of me” run to the wall’s edge, and never include the speaker."
          </li>
          <li>"Neighbors share an edge."</li>
          <li>"Tiles agree if they are all honest, or all lie."</li>
          <li>"Zero is an even number."</li>
        </ul>
        <h3>"Cracks"</h3>
        <p>
          "A tile cracks when your marks contradict it. A wrong mark may not crack anything until later."
        </p>
      </section>
      <section>
        <h3>"Marking"</h3>
        <p>
          "Click once for honest, and again for a lie. A right click marks a lie at once. When a hint has settled a tile, a click on it takes the advice. The arrow keys move from tile to tile."
        </p>
        <shortcuts.Sheet commands={keys.commands}/>
      </section>
    </div>
    <footer><button class="primary" on.click={on.close()}>"Back to the wall"</button></footer>
  </dialog.Dialog>
}
