// The panels at the top of the window: the site's goals, and the buttons that aren't tools.
import icons { Icon }
import widgets/dialog
import ./help { Help }
import ./lens
import ./play
import ./rules/game { Goal }
import ./screens
import ./sound
import ./words

pub view Goals() {
  live site = play.game.site

  <section class="goals panel" aria-label="Goals">
    <h1>{@site.title}</h1>
    <ul>
      for goal in play.game.goals() key goal.aim { <GoalRow goal={goal}/> }
    </ul>
  </section>
}

view GoalRow(goal: Goal) {
  <li class.met={goal.is_met()}>
    <Icon name={if goal.is_met() { icons.circle_check } else { icons.circle }}/>
    <span>{words.goal_name(goal.aim)}</span>
    " "
    <strong>{words.progress(goal)}</strong>
  </li>
}

action start_over() {
  skip if running

  detail = "This clears your tower at {play.game.site.title}."
  if await dialog.confirm("Start over?", detail: detail, accept: "Clear it", is_destructive: true) {
    play.start_over()
  }
}

pub view Controls() {
  var shows_help = false

  <div class="controls panel">
    <Control label="Undo" disabled={not play.can_undo} on.click={play.undo()}>
      <Icon name={icons.undo_2}/>
    </Control>
    <Control label="Redo" disabled={not play.can_redo} on.click={play.redo()}>
      <Icon name={icons.redo_2}/>
    </Control>
    <Control label="Turn the tower" on.click={lens.turn(1.0)}>
      <Icon name={icons.rotate_3d}/>
    </Control>
    <Control label="Start over" disabled={play.game.moves.is_empty()} on.click={start_over()}>
      <Icon name={icons.eraser}/>
    </Control>
    <Control label={if sound.is_on { "Mute" } else { "Unmute" }} on.click={sound.toggle()}>
      <Icon name={if sound.is_on { icons.volume_2 } else { icons.volume_x }}/>
    </Control>
    <Control label="How to play" on.click={@shows_help = true}>
      <Icon name={icons.circle_question_mark}/>
    </Control>
    <Control label="Choose a site" on.click={screens.show_title()}>
      <Icon name={icons.map}/>
    </Control>
  </div>
  if @shows_help { <Help on.close={@shows_help = false}/> }
}

view Control(label: Str, children: view(), ...button) {
  <button class="ghost icon" aria-label={label} data-tip={label} ...>children()</button>
}
