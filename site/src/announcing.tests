// Page tests of what a screen reader is told in the workshop.
import test_tabs { BrowserTab, css, open_tab, wait }
import ./acting { drag_through, ideas, pick, press_rungs, retie }
import ./reading { narration, news, verdict }

with test_tabs

fn heard(tab: BrowserTab) -> Text {
  _ = verdict(tab)
  news(tab)
}

test "each edit is announced, with the verdict" {
  tab = open_tab("/?workshop")
  wait(1s)
  expect narration(tab) == ["Workshop. 3 kites, on G4, B4, D5. Set a target."]
  expect ideas(tab).size == 1
  tab.click(css(".idea"))
  expect heard(tab) == ""
  wait(1s)
  expect heard(tab) == "The target is C minor. C4, E♭4, G4. Par 1."
  pick(tab, ["red"])
  expect heard(tab) == "Chose the red kite. Par 1."
  tab.press("down")
  expect heard(tab) == "Moved the red kite to B♭4. Out of reach."
  press_rungs(tab, ["E♭4"])
  expect heard(tab) == "Turned E♭4 off. Out of reach."
  press_rungs(tab, ["E4"])
  expect heard(tab) == "Turned E4 on. Par 1."
  tab.click("Add")
  expect heard(tab) == "Added the violet kite on B♭4, tied to the red kite. Par 1."
  retie(tab, "violet", "white")
  expect heard(tab) == "Tied the violet kite to the white kite. Par 1, with the retie."
  pick(tab, ["green"])
  tab.click("Remove")
  expect heard(tab) == "Removed the green kite, and later colors closed up. Out of reach."
  tab.click("Start over")
  expect heard(tab) == "Started over. 3 kites, on G4, B4, D5. Set a target."
  tab.click("Undo")
  expect heard(tab) == "Undone. 3 kites, on G4, B♭4. Target C4, E4, G4. Out of reach."
  tab.click("Redo")
  expect heard(tab) == "Redone. 3 kites, on G4, B4, D5. Set a target."
}

test "an edit in the first half second is all that's ever announced" {
  tab = open_tab("/?workshop")
  always(() => news(tab) == "", () => wait(400ms))
  tab.press("up")
  always(() => news(tab) == "Moved the white kite to A♭4. Set a target.", () => wait(2s))
}

test "a drag is announced once it's let go" {
  tab = open_tab("/?workshop")
  drag_through(tab, "green", [22, 23])
  expect heard(tab) == ""
  tab.pointer_up()
  expect heard(tab) == "Moved the green kite to F5. Set a target."
}

test "Edit announces the new draft, and leaves the focus on its target" {
  tab = open_tab("/?kites=18-30-18&knots=0-1&chord=6-18")
  tab.click("Edit")
  wait(1s)
  expect heard(tab) == "Workshop. 3 kites, on C5, C6. Target C4, C5. Par 1."
  expect tab.is_focused(css(".wanted"))
}

test "Help explains the workshop" {
  tab = open_tab("/")
  tab.click("Help")
  expect tab.has_text(css(".help"), "Tie your own puzzle in the workshop")
}
