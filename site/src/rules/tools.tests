import ./examples { game_after }
import ./game { Game }
import ./master
import ./sites { Site }

fn every_target(tower: Tower, tool: Tool) -> Set<Cell> {
  var cells = Set<Cell>()
  for x in -4..=4 {
    for y in -4..=4 {
      for z in -1..=12 {
        if refusal(tower, tool.move_at(Cell(x, y, z))) is none { cells.add(Cell(x, y, z)) }
      }
    }
  }

  cells
}

test "the targets are all the cells where a move is allowed, all through a game" {
  site = each(Site.pond, Site.rocks)
  var game = Game(site)
  for i, move in master.moves_for(site) {
    game.play(move)
    if i % 4 != 0 { continue }
    for tool in Tool.all {
      expect Set.of(targets(game.tower, tool)) == every_target(game.tower, tool)
    }
  }
}

// Each choice picks among the marked spots, highest first, so that the towers get off the ground.
test "a misplaced bay can always be untied at once, and costs nothing" (
  site: Site,
  choices: List<(Tool, u8)>,
) {
  var game = Game(site)
  for (tool, choice) in choices {
    cells = targets(game.tower, tool).sorted_by(cell => -cell.z)
    if not cells.is_empty() { game.play(tool.move_at(cells[Int(choice) % cells.size])) }
  }

  for cell in targets(game.tower, :lash) {
    later = game.tower.after(:lash(cell)).after(:untie(cell))
    expect later.layout == game.tower.layout and later.spare_poles == game.tower.spare_poles
  }
}

test "whatever has just been taken down can be put straight back" (site: Site, stage: u8) {
  plan = master.moves_for(site)
  game = game_after(site, plan[..Int(stage) % plan.size])
  for cell in targets(game.tower, :take_down) {
    later = game.tower.after(:take_down(cell)).after(:install(game.tower.layout.pieces[cell], cell))
    expect later.layout == game.tower.layout and later.spare_poles == game.tower.spare_poles
  }
}

test "at first there's nothing to do but lash a bay to the ground" {
  tower = Game(:pond).tower
  expect Tool.all.filter(tool => not targets(tower, tool).is_empty()) == [Tool.lash]

  // The map has eleven cells of grass besides the yard, but one of those is across the water.
  expect targets(tower, :lash).size == 10
}
