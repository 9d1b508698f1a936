// The rules and the keys.
import widgets/dialog
import widgets/shortcuts
import ../controls
import ../rules/arms { most_held, own_weight }
import ../rules/game { gentle_speed }
import ../wording { signed, speed }

pub view Help(on.close) {
  <dialog.Dialog class="help light" aria-label="How to play" on.close={on.close()}>
    <h2 tabindex="-1" autofocus>"How to play"</h2>
    <div class="columns">
      <ul>
        <li>
          "You are Wren. Plus pulls down, and minus pulls up. A flip turns your own {signed(own_weight)} into {signed(-own_weight)}, even in midair."
        </li>
        <li>
          "You can hold {most_held} classmates or things. Your pull is the sum of their weights and yours."
        </li>
        <li>
          "A fall speeds up until it matches your pull. Land at {speed(gentle_speed)} or less, or your classmates bounce away. The ring around you is red while you're too fast."
        </li>
        <li>
          "After a gentle landing, take each one to the desk with their name. Or stand within two tiles of it and let go, and they'll sit down."
        </li>
        <li>
          "Windows and hatches open to the pull that's written on them. Some only let you through one way, so undo or start again if you're stuck."
        </li>
        <li>
          "Undo goes back to just before your latest flip, take or let go, and pauses. If you're shut in, it goes back to before you were. The clock and the bumps don't go back."
        </li>
      </ul>
      <div>
        <p>
          "Run with " <kbd>"←"</kbd> " " <kbd>"→"</kbd> " or " <kbd>"A"</kbd> " " <kbd>"D"</kbd>
        </p>
        <shortcuts.Sheet commands={controls.commands}/>
      </div>
    </div>
    <footer><button class="primary" on.click={on.close()}>"Got it"</button></footer>
  </dialog.Dialog>
}
