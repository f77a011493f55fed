import test_tabs { BrowserTab, css, wait }
import ./helpers { open_by_touch, open_meadow }

with test_tabs

const sheet = css("dialog.help")

// Whether all of the target shows in the box that it scrolls in.
fn shows_in(tab: BrowserTab, frame: Str, target: Str) -> Bool {
  (outer, inner) = (tab.bounding_box(frame), tab.bounding_box(target))
  inner.y >= outer.y and inner.y + inner.height <= outer.y + outer.height
}

fn is_at_start(tab: BrowserTab) -> Bool {
  shows_in(tab, sheet, css(".help h2")) and shows_in(tab, sheet, css(".lessons div:first-child"))
}

test "How to play opens at its title, and does again after it's been read to the end" {
  set_time_limit(2m)
  (width, height, is_touch) = each((390, 800, true), (844, 390, true), (1366, 650, false))
  tab = if is_touch { open_by_touch(:meadow, [], width, height) } else { open_meadow() }
  tab.resize(width, height)
  for _ in 0..2 {
    if is_touch { tab.tap("How to play") } else { tab.click("How to play") }
    wait(1s)
    expect is_at_start(tab)
    tab.scroll_by(sheet, 0.0, 5000.0)
    wait(1s)
    expect not is_at_start(tab) and shows_in(tab, sheet, "Got it")
    if is_touch { tab.tap("Got it") } else { tab.click("Got it") }
    wait(1s)
  }
}
