// Untie all, on the page. It has nothing to aim at, so it has its own way to say why it's refused.
import icons { Icon }
import ./aim
import ./closing
import ./lens
import ./play
import ./rules/tools
import ./words

live why_not =
  tools.refusal(play.game.tower, :untie_all).map(refusal => words.explain(refusal, play.game.tower))

pub fn ask() {
  top_bay = play.game.tower.layout.top_bay()
  if not play.make_move(:untie_all) { return explain() }

  explain.stop()
  if top_bay is some(bay) and not closing.is_up { lens.bring_into_view(bay.z) }

  // An aim that needed the bays would now be refused, and that would look like this move's failure.
  aim.drop_if_refused()
}

// The reason shows while this runs, and only while there is one. So nothing else has to stop it.
action explain() {
  restart if running

  await sleep(5s)
}

pub view UntieAllRefusal() {
  <div class="untie-all-refusal" role="status">
    if explain.running and @why_not is some(reason) { <p>{reason}</p> }
  </div>
}

// A disabled button hears no click, and a finger can't hover for its tip. So it answers the press.
pub view UntieAllButton() {
  live is_disabled = play.game.tower.layout.bays.is_empty()

  <button
    class="tool plain untie-all"
    data-tip={@why_not else "Unties every bay, and counts as one move for each"}
    data-tip-keys="U"
    disabled={@is_disabled}
    on.pointerdown={if @is_disabled { ask() }}
    on.click={ask()}
  >
    <Icon name={icons.chevrons_down}/>
    "Untie all"
  </button>
}
