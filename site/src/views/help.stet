// How to play.
import widgets/dialog
import widgets/shortcuts
import ../keys

pub view Help(on.close) {
  <dialog.Dialog class="help" aria-label="How to play" on.close={on.close()}>
    <h2 tabindex="-1" autofocus>"How to play"</h2>
    <p>
      "A tile is "<b>"honest"</b>" if what it says is true, and a "<b>"lie"</b>" if it’s false. "
      "Mark them all so that the wall agrees with itself. There is always exactly one way."
    </p>
    <div class="parts">
      <section>
        <h3>"Reading the tiles"</h3>
        <ul>
          <li>"Hover over a tile, or tap it, to light up the tiles that it speaks of."</li>
          <li>
            "A whole row, a whole column or the corners include the speaker, if it stands there."
          </li>
          <li>
            "“My column above me”, “My column below me”, “My row left of me” and “My row right of me” run to the wall’s edge, and never include the speaker."
          </li>
          <li>"Neighbors share an edge."</li>
          <li>"Tiles agree if they are all honest, or all lie."</li>
          <li>"Zero is an even number."</li>
        </ul>
        <h3>"Cracks"</h3>
        <p>
          "A tile cracks when your marks contradict it. A wrong mark may not crack anything until later."
        </p>
      </section>
      <section>
        <h3>"Marking"</h3>
        <p>
          "Click once for honest, and again for a lie. A right click marks a lie at once. When a hint has settled a tile, a click on it takes the advice. The arrow keys move from tile to tile, and Enter or Space clicks the one that you’re on."
        </p>
        <shortcuts.Sheet commands={keys.commands}/>
      </section>
    </div>
    <section>
      <h3>"Supposing"</h3>
      <p>
        "Press Suppose, and your new marks are only chalk. A mark "<b>"follows"</b>
        " if, given your firm marks and the chalk before it, its opposite would leave that tile, or one that names it, with no way to fit its words. A tile that had already cracked doesn’t count. Any other mark is a "
        <b>"guess"</b>
        ", and has a dashed border and a question mark. Point at a chalked tile, and the sphinx tells you which it is, and why."
      </p>
      <p>
        "When a tile cracks, the last guess up to the first crack is refuted, and she offers a conclusion such as “So C2 lies”. That gives the tile the opposite mark, and rubs out the later chalk. If no earlier guess is left, it becomes firm, and so does the chalk before it. Otherwise it stays in chalk, and is no guess until you change or clear it, or any chalk before it. If no guess is refuted, one of your firm marks is wrong."
      </p>
      <p>
        "Chalk only goes on open tiles. Click a firm one, and she offers a button such as “Take back B1”, which opens it. Backspace does the same at once. Your chalk stays, and she judges it by the firm marks that are left, so a conclusion in chalk may be a guess again."
      </p>
      <p>
        "Hint chalks one mark that follows. While a tile is cracked, Hint is off, and H takes the conclusion. “Keep it” makes all your chalk firm, unchecked, and “Rub it out” removes it. On a phone, these buttons stay in view while you suppose."
      </p>
    </section>
    <footer><button class="primary" on.click={on.close()}>"Back to the wall"</button></footer>
  </dialog.Dialog>
}
