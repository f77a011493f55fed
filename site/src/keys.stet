// The keyboard. One list gives both the shortcuts and the sheet that explains them.
import widgets/shortcuts { Command }
import ./aim
import ./lens
import ./play
import ./rules/tools { Tool }
import ./scene/camera { Pixel }
import ./screens
import ./untie_all
import ./words

type Order =
  | choose(Tool)
  | whistle
  | untie_all
  | step(F64, F64)
  | use_tool
  | undo
  | redo
  | turn(F64)
  | zoom(F64)

var listener = shortcuts.Listener()

live commands: List<Command<Order>> = Tool.all.map(
  tool => command(:choose(tool), words.tool_name(tool), "{Int(tool) + 1}")
)
  + [
    command(:whistle, "Call the crew down", "c"),
    command(:untie_all, "Untie all", "u"),
    command(:step(0.0, -1.0), "Aim higher", "up"),
    command(:step(0.0, 1.0), "Aim lower", "down"),
    command(:step(-1.0, 0.0), "Aim left", "left"),
    command(:step(1.0, 0.0), "Aim right", "right"),
    command(:use_tool, "Use the tool there", "f"),
    command(:undo, "Undo", "mod+z"),
    command(:redo, "Redo", "mod+shift+z"),
    command(:turn(1.0), "Turn left", "q"),
    command(:turn(-1.0), "Turn right", "e"),
    command(:zoom(1.25), "Zoom in", "i"),
    command(:zoom(0.8), "Zoom out", "o"),
  ]

fn command(id: Order, label: Str, take keys: shortcuts.Keys) -> Command<Order> {
  Command { id, label, keys }
}

fn applies(order: Order) -> Bool {
  match order {
    :turn(_) | :zoom(_) => true
    :undo | :redo => screens.screen == :playing
    else => screens.has_tools
  }
}

pub fn press(event: KeyEvent) {
  order = @listener.press(event, @commands.filter(command => applies(command.id))) else return
  match order {
    :choose(tool) => aim.choose(tool)
    :whistle => play.whistle()
    :untie_all => untie_all.ask()
    :step(x, y) => aim.step(Pixel { x, y })
    :use_tool => aim.use_at_cursor()
    :undo => play.undo()
    :redo => play.redo()
    :turn(quarters) => lens.turn(quarters)
    :zoom(factor) => lens.zoom(factor)
  }
}

pub view KeySheet() {
  <shortcuts.Sheet commands={@commands}/>
}
