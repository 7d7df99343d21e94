// Page tests of what a screen reader is told.
import test_tabs { css, open_tab, wait }
import ./acting { pick, solve_by_hints }
import ./reading { description, narration, news, status, title }

// These use the real speaker, since a page that's being left can't reach a fake one.
with test_tabs

test "the target reads with its notes, and the sky's chord with only its name" {
  tab = open_tab("/?puzzle=3")
  expect tab.name_of(css(".wanted")) == "Target: G major 7. G4, B4, D5, F♯5. Listen"
  expect tab.name_of(css(".chord:not(.wanted)")) == "In the sky: E♭ major 7. Listen"
}

test "a challenge's target is read in order, however its link lists the notes" {
  tab = open_tab("/?challenge=7&chord=20-6-13-11-16-6")
  expect tab.name_of(css(".wanted")) == "Target: B♭ pentatonic. C4, F4, G4, B♭4, D5. Listen"
}

test "a kite says whether it's on target, and where its swing would take its branch" {
  expect description(open_tab("/?puzzle=3"), "red")
    == "the red kite, E♭4, 4 steps below the white kite, off target, swings to B4, taking green to E4"
  expect description(open_tab("/?puzzle=5"), "green")
    .ends_with(", on target, swings to E♭4, taking violet to F4, orange to B♭4")
}

test "a kite whose swing would be refused names the kite that the refusal does" {
  tab = open_tab("/?puzzle=4")
  expect description(tab, "white") == "the white kite, C4, held from the ground, on target"
  expect description(tab, "green")
    == "the green kite, E♭4, 3 steps above the white kite, off target, would ground the violet kite"
  before = narration(tab)
  pick(tab, ["green"])
  expect status(tab) == "That swing would bring the violet kite down in the rice."
  expect narration(tab) == before
    and before == ["0 swings. C minor 7. Missing A3, E4. Extra E♭4, B♭4."]
}

test "no kite speaks of a swing once the puzzle is solved, or in a playback" {
  tab = open_tab("/?puzzle=5")
  pick(tab, ["red", "orange"])
  solved = "the orange kite, D5, 5 steps above the violet kite, on target"
  expect description(tab, "orange") == solved
  tab.click("Play it back")
  expect description(tab, "orange")
    == "the orange kite, E4, 5 steps below the violet kite, off target"
  wait(5s)
  expect description(tab, "orange") == solved
}

test "during a retie, a kite says that it has a ring in place of its swing" {
  tab = open_tab("/?puzzle=9")
  tab.click("Retie")
  pick(tab, ["violet"])
  expect ["white", "red", "green", "violet"].map(color => description(tab, color)) == [
    "the white kite, E♭4, held from the ground, on target",
    "the red kite, G4, 4 steps above the white kite, on target, has a ring",
    "the green kite, B♭4, 7 steps above the white kite, on target, has a ring",
    "the violet kite, C4, 3 steps below the white kite, off target",
  ]

  pick(tab, ["red"])
  expect description(tab, "violet")
    == "the violet kite, C4, 7 steps below the red kite, off target, swings to D5"
}

test "the white kite can have a ring too" {
  tab = open_tab("/?puzzle=1")
  tab.click("Retie")
  expect description(tab, "green").ends_with(", has a ring")
  pick(tab, ["green"])
  expect description(tab, "white")
    == "the white kite, G4, held from the ground, on target, has a ring"
}

test "in a free flight, a kite is neither on target nor off it" {
  tab = open_tab("/?free=7")
  expect description(tab, "red") == "the red kite, E4, 3 steps below the white kite, swings to B♭4"
  pick(tab, ["red"])
  tab.click("Play it back")
  expect description(tab, "red") == "the red kite, E4, 3 steps below the white kite"
}

test "the standing follows a swing and its Undo" {
  first = "0 swings. E♭ major 7. Missing B4, F♯5. Extra E♭4, B♭4."
  tab = open_tab("/?puzzle=3")
  expect narration(tab) == [first]
  pick(tab, ["red"])
  expect narration(tab) == ["1 swing. E minor 7. Missing F♯5. Extra E4."]
  tab.click("Undo")
  expect narration(tab) == [first]
}

test "the standing outlasts a reload, and goes when the target is met" {
  tab = open_tab("/?puzzle=5")
  pick(tab, ["red"])
  expect narration(tab) == ["1 swing. G pentatonic. Extra E4."]
  tab.reload()
  expect narration(tab) == ["1 swing. G pentatonic. Extra E4."]
  pick(tab, ["orange"])
  expect narration(tab).is_empty()
  expect status(tab) == "G major add 9 in 2 swings, the fewest possible."
  expect tab.name_of(css("footer [role=status] .stars")) == "3 of 3 stars"
}

test "the standing says which notes of the right chord are in the wrong octave" {
  tab = open_tab("/?puzzle=7")
  pick(tab, ["red", "orange", "blue"])
  expect narration(tab) == ["3 swings. C minor 9. Missing C4, D4. Extra C5, D5."]
}

test "a free flight's standing has the notes that are sounding, even in a playback" {
  tab = open_tab("/?free=7")
  expect narration(tab) == ["0 swings. C pentatonic. C4, E4, G4, A4, D5."]
  pick(tab, ["red"])
  swung = "1 swing. C G A B♭ D. C4, G4, A4, B♭4, D5."
  expect narration(tab) == [swung]
  tab.click("Play it back")
  expect narration(tab) == ["1 swing. C pentatonic. C4, E4, G4, A4, D5."]
  wait(3s)
  expect narration(tab) == [swung]
}

test "the standing is announced a moment after a puzzle opens, however it was opened" {
  third = "0 swings. E♭ major 7. Missing B4, F♯5. Extra E♭4, B♭4."
  tab = open_tab("/?puzzle=3")
  expect news(tab) == "" and narration(tab) == [third]
  wait(500ms)
  expect news(tab) == third and narration(tab) == [third]

  tab.click("Puzzles")
  tab.click(css(".tile", showing: "Upside down"))
  expect news(tab) == ""
  wait(500ms)
  expect news(tab) == "0 swings. C minor. Missing B4, D5. Extra C4, E♭4."

  tab.back()
  wait(500ms)
  expect news(tab) == third
}

test "a retie is announced in place of the standing, which can still be read" {
  standing = "0 swings. C minor 7. Missing D5. Extra C4."
  tab = open_tab("/?puzzle=9")
  tab.press("r")
  for color in ["violet", "red"] { tab.press_in(css(".kite.{color}"), "enter") }

  // The opening's news was still to come, and mustn't talk over it.
  wait(1s)
  expect news(tab) == "Tied the violet kite to the red kite."
  expect narration(tab) == [news(tab), standing] and tab.is_focused(css(".kite.red"))
  for key in ["z", "y"] {
    tab.press(key)
    expect news(tab) == standing and narration(tab) == [standing]
  }
}

test "a playback isn't announced chord by chord, nor when it ends" {
  tab = open_tab("/?free=7")
  pick(tab, ["red", "orange"])
  expect news(tab) == "2 swings. B♭ pentatonic. C4, F4, G4, B♭4, D5."
  tab.click("Play it back")
  always(() => news(tab) == "", () => wait(5s))
}

test "Next leaves the focus on the new target, by its button or its key" {
  tab = open_tab("/?puzzle=1")
  tab.press_in(css(".kite.red"), "enter")
  match each("click", "enter", "space", "n") {
    "click" => tab.click("Next")
    "n" => tab.press("n")
    key => tab.press_in("Next", key)
  }

  wait(500ms)
  expect tab.is_focused("Target: E♭ major 7. E♭4, G4, B♭4, D5. Listen")
  expect news(tab) == "0 swings. E minor 7. Missing E♭4, B♭4. Extra E4, B4."
  expect tab.count(css(".lit")) == 0
}

test "so does Next from the last puzzle, a wild one or a challenge" {
  tab = open_tab(each("/?puzzle=16", "/?wind=2", "/?challenge=7&chord=6-11-13-16-20"))
  solve_by_hints(tab)
  solved = title(tab)
  tab.press_in("Next", "enter")
  expect title(tab) != solved and tab.is_focused(css(".wanted"))
}

test "an Enter that's held down on Next doesn't go on to play the target" {
  tab = open_tab("/?puzzle=1")
  tab.click("Mute")
  tab.press_in(css(".kite.red"), "enter")
  tab.focus("Next")
  tab.key_down("enter")
  tab.key_repeat("enter")
  tab.key_up("enter")
  expect tab.is_focused(css(".wanted")) and tab.is_visible("Unmute")
  tab.press("enter")
  expect tab.is_visible("Mute")
}

test "the help says that it can be played with a screen reader, even on a phone" {
  tab = open_tab("/")
  tab.resize(390, 800)
  tab.click("Help")
  expect tab.has_text(css("dialog"), "The game can be played with a screen reader.")
}

test "a swing in the first half second is all that's ever announced" {
  said = "1 swing. E minor 7. Missing F♯5. Extra E4."
  tab = open_tab("/?puzzle=3")
  always(() => news(tab) == "", () => wait(400ms))
  tab.press_in(css(".kite.red"), "enter")
  always(() => news(tab) == said, () => wait(2s))
}
