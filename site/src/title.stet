// The first screen, where the player chooses a site.
import icons { Icon }
import ./rules/sites { Site }
import ./saves
import ./screens
import ./words

pub view Title() {
  live latest = saves.latest_site

  <section class="title panel">
    <h1><small>"Only as High as "</small>"Bamboo"</h1>
    <p>
      "Rooms are plentiful, but poles are scarce. Lash them, build from them, untie them and lash them again, until your tower rings a bell in the clouds."
    </p>
    <button class="primary" autofocus on.click={screens.start(@latest)}>
      if saves.moves_at(@latest).is_empty() {
        "Start building"
      } else {
        "Continue at {@latest.title}"
      }
    </button>
    <ol class="sites">
      for site in Site.all { <li><SiteButton site={site}/></li> }
    </ol>
  </section>
}

view SiteButton(site: Site) {
  live best = saves.best_at(site)

  <button
    class="plain"
    class.done={@best is not none}
    aria-label={site.title}
    on.click={screens.start(site)}
  >
    <span class="seal">
      if @best is none { "{Int(site) + 1}" } else { <Icon name={icons.bell}/> }
    </span>
    <strong>{site.title}</strong>
    <span class="standing">
      if @best is some(best) {
        "Best: {best} moves"
      } else if not saves.moves_at(site).is_empty() {
        "Under way"
      } else {
        "{site.poles} poles"
      }
    </span>
    <small>{words.blurb(site)}</small>
  </button>
}
