// The panels at the top of the window: the site's goals, and the buttons that aren't tools.
import icons { Icon }
import ./lens
import ./play
import ./rules/game { Goal }
import ./words

pub view Goals() {
  live site = play.game.site

  <section class="goals panel" aria-label="Goals">
    <h1>{@site.title}</h1>
    <ul>
      for goal in play.game.goals() key goal.aim { <GoalRow goal={goal}/> }
    </ul>
  </section>
}

view GoalRow(goal: Goal) {
  <li class.met={goal.is_met()}>
    <Icon name={if goal.is_met() { icons.circle_check } else { icons.circle }}/>
    <span>{words.goal_name(goal.aim)}</span>
    " "
    <strong>{words.progress(goal)}</strong>
  </li>
}

pub view Controls() {
  <div class="controls panel">
    <Control label="Undo" disabled={not play.can_undo} on.click={play.undo()}>
      <Icon name={icons.undo_2}/>
    </Control>
    <Control label="Redo" disabled={not play.can_redo} on.click={play.redo()}>
      <Icon name={icons.redo_2}/>
    </Control>
    <Control label="Turn the tower" on.click={lens.turn(1.0)}>
      <Icon name={icons.rotate_3d}/>
    </Control>
  </div>
}

view Control(label: Str, children: view(), ...button) {
  <button class="ghost icon" aria-label={label} data-tip={label} ...>children()</button>
}
