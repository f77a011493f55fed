// How to play.
import test_tabs { BrowserTab, becomes_true, css, wait }
import ./helpers { Device, open_meadow, open_saved, rack, text_of, touch_screen, windows }
import ./rules/examples { three_floors }

with test_tabs

const sheet = css("dialog.help")

// Whether all of the target shows in the box that it scrolls in.
fn shows_in(tab: BrowserTab, frame: Str, target: Str) -> Bool {
  (outer, inner) = (tab.bounding_box(frame), tab.bounding_box(target))
  inner.y >= outer.y and inner.y + inner.height <= outer.y + outer.height
}

fn is_at_start(tab: BrowserTab) -> Bool {
  shows_in(tab, sheet, css(".help h2")) and shows_in(tab, sheet, css(".lessons div:first-child"))
}

test "How to play opens at its title, and does again after it's been read to the end" {
  set_time_limit(2m)
  device = each(touch_screen(390, 800), touch_screen(844, 390), Device {
    pointer: :mouse,
    width: 1366,
    height: 650,
  })

  (tab, is_touch) = (open_saved(:meadow, [], device: device), device.pointer == :finger)
  for _ in 0..2 {
    if is_touch { tab.tap("How to play") } else { tab.click("How to play") }
    wait(1s)
    expect is_at_start(tab)
    tab.scroll_by(sheet, 0.0, 5000.0)
    wait(1s)
    expect not is_at_start(tab) and shows_in(tab, sheet, "Got it")
    if is_touch { tab.tap("Got it") } else { tab.click("Got it") }
    wait(1s)
  }
}

test "in any window, each thing that can scroll opens at its heading" {
  set_time_limit(4m)
  tab = open_saved(:meadow, three_floors, device: touch_screen(1280, 800))
  tab.set_frame_rate(1)
  var scrolled = List<(Int, Int, Str)>()
  for (width, height) in windows {
    tab.resize(width, height)
    for (button, frame, way_back) in [
      ("How to play", "dialog", "escape"),
      ("Start over", "dialog", "escape"),
      ("Choose a site", ".title", "enter"),
    ] {
      tab.press_in(button, "enter")
      if not shows_in(tab, css(frame), css("{frame} :is(h1, h2)")) {
        scrolled.push((width, height, button))
      }

      tab.press(way_back)
    }
  }

  expect scrolled == []
}

test "the keys scroll How to play and close it, and give the focus back" {
  tab = open_meadow()
  tab.resize(1366, 650)
  tab.press_in("How to play", "enter")
  for (key, is_at_top) in [("home", true), ("pagedown", false), ("home", true), ("end", false)] {
    tab.press(key)
    expect becomes_true(2s, () => is_at_start(tab) == is_at_top)
  }

  tab.press(each("escape", "enter"))
  expect tab.count(sheet) == 0 and tab.is_focused("How to play")
}

test "How to play explains Take down, and lists its key" {
  tab = open_meadow()
  tab.click("How to play")
  expect tab.texts(css(".lessons dt")).has("Take down")
  tab.click("Keyboard")
  expect text_of(tab, ".help details").contains("Take down 7")
}

test "How to play explains Untie all and lists its key, which does nothing while that's open" {
  tab = open_saved(:meadow, three_floors)
  tab.click("How to play")
  expect tab.texts(css(".lessons dt")).has("Untie all")
  tab.click("Keyboard")
  expect text_of(tab, ".help details").contains("Untie all U")
  tab.press("u")
  tab.click("Got it")
  expect rack(tab) == "0 of 12 poles spare"
}
