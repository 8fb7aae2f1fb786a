// The cards that lie over the street before a round, and while it's paused.
import icons { Icon }
import widgets/dialog
import widgets/shortcuts
import ./award { crossing_points, errand_points, quiet_points }
import ./day { Day, conditions_of }
import ./game
import ./keyboard
import ./stars { Goal, goals_of }

pub view TitleCard() {
  <section class="title-card">
    <h1>"Walk Slowly," <br/> <em>"Keep Going"</em></h1>
    <p>
      "There are no signals here. The scooters will flow around anyone whose next step they can "
      "guess. See how many people you can get across before nightfall."
    </p>
    <Week/>
    <HowToPlay/>
    <footer>
      <button class="primary" autofocus on.click={game.step_off()}>"Step off the curb"</button>
      <button on.click={game.start_evening(game.any_evening())}>"Free evening"</button>
    </footer>
  </section>
}

view Week() {
  <div class="week">
    <p>"Each goal that you reach earns a star. Two stars on a day open the next."</p>
    <ol>
      for day in Day.all { <li><DayButton day={day}/></li> }
    </ol>
  </div>
}

view DayButton(day: Day) {
  live is_open = game.stars.is_open(day)
  live standing = if @is_open { "{game.stars.count(day)} of 3 stars" } else { "locked" }

  <button
    aria-label="{day.label}, {@standing}"
    aria-describedby="about-{day.name}"
    disabled={not @is_open}
    on.click={game.start_day(day)}
  >
    <b>
      {day.label} if not @is_open { <Icon name={icons.lock}/> }
    </b>
    <span>
      for goal in Goal.all { <Star is_earned={game.stars.has(day, goal)}/> }
    </span>
    <small id="about-{day.name}">{day.summary}</small>
  </button>
}

pub view Star(is_earned: Bool) {
  <span class="star" class.earned={is_earned} aria-hidden="true">
    if is_earned { "★" } else { "☆" }
  </span>
}

pub view PauseCard() {
  <dialog.Dialog
    class="pause-card"
    aria-label="Paused"
    on.close={game.resume()}
    on.keydown={keyboard.press(event)}
  >
    <h2>"Paused"</h2>
    if game.round.day is some(day) { <Briefing day={day}/> }
    <HowToPlay/>
    <p>
      "Each walker scores {crossing_points} at the far curb, {quiet_points} more if nobody honked "
      "at their party once it had stepped out, and {errand_points} more for arriving at the stall "
      "that they wanted. Someone in green can lead two others. An elder, in blue, is slower but "
      "can lead four. The bus gives way to an elder."
    </p>
    <shortcuts.Sheet class="wide-only" commands={keyboard.commands}/>
    <footer>
      <button class="primary" autofocus on.click={game.resume()}>"Keep going"</button>
      <button on.click={game.show_week()}>"The week"</button>
    </footer>
  </dialog.Dialog>
}

view Briefing(day: Day) {
  goals = goals_of(day)

  <p class="briefing">
    <b>"{day.label}'s goals:"</b>
    " {goals.across} across, {goals.quietly} quietly and {goals.score} points. "
    if conditions_of(day).patience is some(seconds) {
      "Patience is {seconds} seconds, counted from a party's latest arrival. "
      "A ring shows when it's running out."
    } else {
      "Patience is endless."
    }
  </p>
}

view HowToPlay() {
  <ul class="how-to">
    <li>
      <span><i class="person calm"></i><i class="person elder"></i></span>
      <p><b>"Drag someone across."</b> " Straw hats are calm, and never break their stride."</p>
    </li>
    <li>
      <span><i class="person freezer"></i><i class="person bolter"></i></span>
      <p><b>"Drag the nervous onto a hat first."</b> " Alone, yellow freezes and pink bolts."</p>
    </li>
    <li>
      <span><i class="horn">"beep!"</i></span>
      <p>
        <b>"Quiet crossings score double."</b>
        " Corrections startle the riders, and the bus can't swerve."
      </p>
    </li>
  </ul>
}
