// What the browser remembers. A game is saved as its moves and is played through again to load it,
// so a damaged save can't give a tower that breaks the rules.
import json { Json }
import storage
import ./play
import ./rules/game { Game }
import ./rules/sites { Site }
import ./rules/tower { Move }

// `best` is the fewest moves that the site has been finished in.
data Record is Json { moves: List<Move> = [], best: Int? = none }
data Progress is Json { records: Map<Site, Record> = Map(), latest: Site = :meadow }

live progress = storage.slot("bamboo", Progress {}, on.outside_change: play.follow_other_tab())

pub live latest_site = @progress.value.latest

pub fn moves_at(site: Site) -> List<Move> { @progress.value.records.get(site)?.moves else [] }

pub fn best_at(site: Site) -> Int? { (try @progress.value.records.get(site)).best }

pub fn save(game: Game) {
  (site, moves, count, is_finished) = (game.site, game.moves, game.move_count, game.is_finished())
  @progress.change(it => {
    it.latest = site
    edit record = it.records.get_or_insert(site, Record {})
    record.moves = copy moves
    if is_finished { record.best = min(count, record.best else count) }
  })
}
