// Finishing a site: the closing card, and the record of fewest moves.
import test_tabs { BrowserTab, css, wait }
import ./helpers {
  advice_on, goals, open_saved, rack, reload_meadow, saved, standings, summary, text_of, use,
}
import ./rules/cell { Cell }
import ./rules/examples { nearly_finished_meadow }
import ./rules/master
import ./rules/tower { Move }

with test_tabs

fn card(tab: BrowserTab) -> Text { text_of(tab, ".closing p") }

// Opens the meadow with one bay left to untie, and unties it.
fn finish_meadow() -> BrowserTab {
  moves = master.moves_for(:meadow)
  tab = open_saved(:meadow, moves[..moves.size - 1])
  expect not tab.is_visible("A bell rings in the clouds")
  for key in ["2", "up", "f"] { tab.press(key) }
  tab
}

test "finishing a site is celebrated, recorded, and leads on to the next" {
  tab = finish_meadow()
  expect tab.is_visible("A bell rings in the clouds")
  expect card(tab) == "You finished in 22 moves, and lashed 6 bays from the same 12 poles."

  // From the ground up, the six bedrooms house 2, 1, 1, 1, 3 and 2.
  expect goals(tab)[1] == "Residents 10 / 8" and tab.count(css(".goals .met")) == 3
  tab.click("On to Lantern Pond")
  expect rack(tab) == "14 of 14 poles spare" and goals(tab)[2] == "Lanterns caught 0 / 3"
  tab.click("Choose a site")
  expect standings(tab) == ["Best: 22 moves", "14 poles", "16 poles", "12 poles", "10 poles"]
}

test "the tools rest while the closing card is up, and building on doesn't spoil the record" {
  tab = finish_meadow()
  for key in ["1", "up", "f"] { tab.press(key) }
  expect summary(tab) == "A tower of 10 pieces, with 0 bays and 10 residents"
  tab.click("Keep building")
  for key in ["1", "up", "f", "2", "up", "f"] { tab.press(key) }
  expect card(tab).contains("in 24 moves") and card(tab).contains("Your best is 22.")
  tab.click("Undo")
  expect not tab.is_visible("A bell rings in the clouds") and rack(tab) == "8 of 12 poles spare"
}

test "taking the bell down undoes that goal, and the record stays" {
  tab = finish_meadow()
  tab.click("Keep building")
  for key in ["1", "up", "f", "f", "f", "7", "up"] { tab.press(key) }
  expect tab.texts(css(".goals .met span")).has("Bell in the clouds")
  tab.press("f")
  expect not tab.texts(css(".goals .met span")).has("Bell in the clouds")
  tab.click("Choose a site")
  expect standings(tab)[0] == "Best: 22 moves"
}

test "a shorter finish beats the record" {
  moves = master.moves_for(:meadow)
  last = moves.size - 1
  tab = open_saved(:meadow, moves[..last] + [Move.whistle])
  for key in ["2", "up", "f"] { tab.press(key) }
  expect card(tab).contains("in 23 moves")
  for key in ["ctrl+z", "ctrl+z", "up", "f"] { tab.press(key) }
  tab.click("Choose a site")
  expect standings(tab)[0] == "Best: 22 moves"
}

test "Untie all can finish a site, and the card and the record count each bay as a move" {
  tab = open_saved(:meadow, nearly_finished_meadow)
  expect goals(tab)[1] == "Residents 4 / 8"
  tab.press("u")
  expect goals(tab)[1] == "Residents 8 / 8"
  expect card(tab) == "You finished in 19 moves, and lashed 6 bays from the same 12 poles."

  // That makes 17 steps, which mustn't be taken for a better game.
  tab.click("Keep building")
  for key in ["1", "up", "f", "u"] { tab.press(key) }
  expect card(tab)
    == "You finished in 21 moves, and lashed 7 bays from the same 12 poles. Your best is 19."
  tab.click("Choose a site")
  expect standings(tab)[0] == "Best: 19 moves"
}

test "with only the poles left, the advice asks for them, and fetching them brings the card back" {
  tab = open_saved(:meadow, nearly_finished_meadow)
  tab.press("u")
  tab.click("Keep building")
  wait(2s)
  use(tab, "Lash bay", Cell(-2, 0, 0))
  expect (saved(tab) else "").contains(`{"lash":{"x":-2,"y":0,"z":0}}]`)
  expect (saved(tab) else "").contains(`{"lash":{"x":-2,"y":0,"z":0}}]`)
  expect advice_on(tab) == "Now untie every bay, and bring the poles home."
  tab.press("u")
  expect card(tab)
    == "You finished in 21 moves, and lashed 7 bays from the same 12 poles. Your best is 19."
}

test "a finished site reopens without its card, and Redo doesn't bring that back" {
  finished = "The tower is finished. Keep building if you like, or choose another site."
  tab = open_saved(:meadow, nearly_finished_meadow)
  tab.press("u")
  expect tab.is_visible("A bell rings in the clouds")
  reload_meadow(tab)
  expect not tab.is_visible("A bell rings in the clouds") and advice_on(tab) == finished
  tab.click("Undo")
  expect advice_on(tab) == "Scaffolding is keeping 2 bedrooms empty. Untie it from the top down."
  tab.click("Redo")
  expect not tab.is_visible("A bell rings in the clouds") and advice_on(tab) == finished
}

test "the last site's card leads back to the list of sites" {
  moves = master.moves_for(:moon)
  tab = open_saved(:moon, moves[..moves.size - 1])
  tab.press("u")
  expect card(tab) == "You finished in 70 moves, and lashed 16 bays from the same 10 poles."
  expect tab.texts(css(".closing button")) == ["Keep building", "Choose a site"]
  tab.click(css(".closing button", text: "Choose a site"))
  expect standings(tab) == ["12 poles", "14 poles", "16 poles", "12 poles", "Best: 70 moves"]
}
