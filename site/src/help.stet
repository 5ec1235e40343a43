// The page's account of itself.
import icons { Icon }
import widgets/dialog
import widgets/shortcuts
import ./commands
import ./show

pub view Help(on.close) {
  <dialog.Dialog class="help" aria-label="How it works" on.close={on.close()}>
    <header>
      <h2>"How it works"</h2>
      <button class="ghost icon" aria-label="Close" on.click={on.close()}>
        <Icon name={icons.x}/>
      </button>
    </header>
    <div class="columns">
      <section class="wide">
        <h3>"One rule"</h3>
        <p>
          "A microbe flashes when one that it touches has just flashed. "
          "Then it rests for {show.tank.rest} steps, and nothing can wake it sooner."
        </p>
        <h3>"Lines"</h3>
        <p>
          "Tap one and light runs both ways. It splits at forks and stops at gaps. "
          "Two waves cancel where they meet, since each runs into the other's resting microbes."
        </p>
        <h3>"Loops"</h3>
        <p>
          "If the way round takes longer than a microbe takes to recover, a pulse always finds "
          "rested ones ahead of it. The page starts one for you, in a single direction. "
          "In a tight mesh, some loops have no room for their own, and carry their neighbors' light."
        </p>
        <h3>"Patches"</h3>
        <p>
          "In a broad patch, a wave with a loose end curls round it and becomes a spiral. "
          "Your heart's muscle can do the same."
        </p>
        <h3>"Beacons"</h3>
        <p>
          "A beacon is a microbe that taps itself, once in every Beat steps. Make one with the Beacon "
          "tool, and give it a Delay to have it follow another. It skips a beat if it or a neighbor "
          "is still lit or resting. The page starts no pulses or spirals in its colony, so a patch "
          "gets spreading rings."
        </p>
        <h3>"From the top"</h3>
        <p>
          "This button puts out the light and plays the show from its beginning, as choosing a "
          "scene or opening a link does. Each beacon first flashes after its Delay. If microbes "
          "that it needs have just flashed, the show waits in the dark until they've rested."
        </p>
      </section>
      <section class="keys">
        <h3>"Keys"</h3>
        <shortcuts.Sheet commands={commands.commands}/>
        <p class="muted">"On the tank, the arrows move the brush, Shift paints and Enter taps."</p>
      </section>
    </div>
  </dialog.Dialog>
}
