// Which screen is up, and the master builder's performances on two of them.
import ./closing
import ./lens
import ./play
import ./rules/master
import ./rules/sites { Site }

pub type Screen = title | playing | watching

const title_site = Site.pond

// The title's tower is mostly built when the page opens, so that there's something to see.
const title_head_start = 41

pub var screen = Screen.title

// The site that's being played or watched.
var site = title_site

// The tools work only on the player's own tower, and only while they're on the screen.
pub live has_tools = @screen == :playing and not closing.is_up

pub fn show_title() {
  @screen = :title
  @site = title_site
}

pub fn start(chosen: Site) {
  @screen = :playing
  @site = chosen
  play.load(chosen)
  lens.make_room_for_menu(false)
  lens.cut_to_ground()
  lens.bring_into_view(play.game.tower.layout.top_bay()?.z else 0)
  if play.is_finished { lens.show_whole_tower(play.game.top_floor()) }
}

pub fn watch_master() { @screen = :watching }

task perform {
  run while @screen != :playing
  restart on @screen

  moves = master.moves_for(@site)
  head_start = if @screen == :title { title_head_start } else { 0 }
  play.replay(@site, moves[..head_start])
  lens.make_room_for_menu(@screen == :title)
  lens.show_whole_tower(@site.cloud_floor)
  for move in moves[head_start..] {
    // This waits on the picture's clock, which stops in a hidden tab, so moves can't pile up.
    due = play.now + 1.0
    await until play.now >= due
    play.perform(move) catch _ { panic("the master's move was refused") }
  }
}
