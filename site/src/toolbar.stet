// The tools along the bottom of the window, and the rack that shows where the poles are.
import browser
import icons { Icon }
import ./aim
import ./play
import ./rules/tools { Tool }
import ./scene/samples
import ./untie_all { UntieAllButton, UntieAllRefusal }
import ./words

pub view Toolbar() {
  <UntieAllRefusal/>
  <div class="toolbar panel" role="toolbar" aria-label="Tools">
    <PoleRack/>
    for tool in Tool.all { <ToolButton tool={tool}/> }
    <button
      class="tool plain"
      data-tip="Calls all three builders down to the yard"
      data-tip-keys="C"
      disabled={tools.refusal(play.game.tower, :whistle) is not none}
      on.click={play.whistle()}
    >
      <Icon name={icons.megaphone}/>
      "Call crew"
    </button>
    <UntieAllButton/>
  </div>
}

view ToolButton(tool: Tool) {
  <button
    class="tool plain"
    aria-pressed={aim.tool == tool}
    data-tip={words.tool_hint(tool)}
    data-tip-keys="{Int(tool) + 1}"
    on.click={aim.choose(tool)}
  >
    <canvas
      aria-hidden="true"
      width="112"
      height="112"
      on.mount={samples.draw(element, tool)}
    ></canvas>
    {words.tool_name(tool)}
  </button>
}

pub view PoleRack() {
  live spare = play.game.tower.spare_poles
  live total = play.game.tower.total_poles

  <div class="rack">
    <div class="poles" aria-hidden="true">
      for pole in 0..@total { <span class="pole" class.in-use={pole >= @spare}></span> }
    </div>
    <p><strong>"{@spare}"</strong>" of {@total} poles spare"</p>
  </div>
}
