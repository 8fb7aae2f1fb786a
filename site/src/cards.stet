// The cards that lie over the street before a round, and while it's paused.
import widgets/dialog
import widgets/shortcuts
import ./award { crossing_points, errand_points, quiet_points }
import ./game
import ./keyboard

pub view TitleCard() {
  <section class="title-card">
    <h1>"Walk Slowly," <br/> <em>"Keep Going"</em></h1>
    <p>
      "There are no signals here. The scooters will flow around anyone whose next step they can "
      "guess. See how many people you can get across before nightfall."
    </p>
    <HowToPlay/>
    <button class="primary" autofocus on.click={game.start(game.evening)}>
      "Step off the curb"
    </button>
  </section>
}

pub view PauseCard() {
  <dialog.Dialog
    class="pause-card"
    aria-label="Paused"
    on.close={game.resume()}
    on.keydown={keyboard.press(event)}
  >
    <h2>"Paused"</h2>
    <HowToPlay/>
    <p>
      "Each walker scores {crossing_points} at the far curb, {quiet_points} more if nobody honked "
      "at their party once it had stepped out, and {errand_points} more for arriving at the stall "
      "that they wanted. Someone in green can lead two others. An elder, in blue, is slower but "
      "can lead four."
    </p>
    <shortcuts.Sheet class="wide-only" commands={keyboard.commands}/>
    <button class="primary" autofocus on.click={game.resume()}>"Keep going"</button>
  </dialog.Dialog>
}

view HowToPlay() {
  <ul class="how-to">
    <li>
      <span><i class="person calm"></i><i class="person elder"></i></span>
      <p><b>"Drag someone across."</b> " Straw hats are calm, and never break their stride."</p>
    </li>
    <li>
      <span><i class="person freezer"></i><i class="person bolter"></i></span>
      <p><b>"Drag the nervous onto a hat first."</b> " Alone, yellow freezes and pink bolts."</p>
    </li>
    <li>
      <span><i class="horn">"beep!"</i></span>
      <p>
        <b>"Quiet crossings score double."</b>
        " Corrections startle the riders, and the bus can't swerve."
      </p>
    </li>
  </ul>
}
