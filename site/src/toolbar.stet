// The tools along the bottom of the window, and the rack that shows where the poles are.
import browser
import icons { Icon }
import ./aim
import ./play
import ./rules/tools { Tool }
import ./scene/samples
import ./words

live why_not_untie_all =
  play.untie_all_refusal.map(refusal => words.explain(refusal, play.game.tower))

pub view Toolbar() {
  <div class="untie-all-refusal" role="status">
    if play.is_explaining_untie_all and @why_not_untie_all is some(reason) { <p>{reason}</p> }
  </div>
  <div class="toolbar panel" role="toolbar" aria-label="Tools">
    <PoleRack/>
    for tool in Tool.all { <ToolButton tool={tool}/> }
    <button
      class="tool plain"
      data-tip="Calls all three builders down to the yard"
      data-tip-keys="C"
      disabled={tools.refusal(play.game.tower, :whistle) is not none}
      on.click={play.whistle()}
    >
      <Icon name={icons.megaphone}/>
      "Call crew"
    </button>
    <UntieAllButton/>
  </div>
}

// A disabled button hears no click, and a finger can't hover for its tip. So it answers the press.
view UntieAllButton() {
  live is_disabled = play.game.tower.layout.bays.is_empty()

  <button
    class="tool plain untie-all"
    data-tip={@why_not_untie_all else "Unties every bay, and counts as one move for each"}
    data-tip-keys="U"
    disabled={@is_disabled}
    on.pointerdown={if @is_disabled { play.untie_all() }}
    on.click={play.untie_all()}
  >
    <Icon name={icons.chevrons_down}/>
    "Untie all"
  </button>
}

view ToolButton(tool: Tool) {
  <button
    class="tool plain"
    aria-pressed={aim.tool == tool}
    data-tip={words.tool_hint(tool)}
    data-tip-keys="{Int(tool) + 1}"
    on.click={aim.choose(tool)}
  >
    <canvas
      aria-hidden="true"
      width="112"
      height="112"
      on.mount={samples.draw(element, tool)}
    ></canvas>
    {words.tool_name(tool)}
  </button>
}

pub view PoleRack() {
  live spare = play.game.tower.spare_poles
  live total = play.game.tower.total_poles

  <div class="rack">
    <div class="poles" aria-hidden="true">
      for pole in 0..@total { <span class="pole" class.in-use={pole >= @spare}></span> }
    </div>
    <p><strong>"{@spare}"</strong>" of {@total} poles spare"</p>
  </div>
}
