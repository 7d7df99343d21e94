// Page tests of the wild wind, free flight and challenges.
import test_tabs { css, open_tab }
import ./acting { pick, solve_by_hints }
import ./harmony { note_name }
import ./reading { notes, stars, swing_count, target_notes, title }
import ./wind { Seed }

with test_tabs

test "a wild puzzle is the same after a reload, and Next brings another" {
  tab = open_tab("/")
  tab.click("Puzzles")
  tab.click(css(".tile", showing: "Wild wind"))
  (first, kites) = (title(tab), notes(tab))
  tab.reload()
  expect first.starts_with("Wild wind") and title(tab) == first and notes(tab) == kites

  solve_by_hints(tab)
  tab.click("Next")
  expect title(tab).starts_with("Wild wind") and title(tab) != first

  // Only the day's puzzles are scored.
  expect tab.stored(:local, "scores") is none
}

// The page runs as JavaScript, and links.tests as native code.
test "a link opens the puzzle that its seed makes" {
  seed = Seed(each(1, 2, 12, 500_000, 999_999))
  wild = wind.wild_puzzle(seed)
  tab = open_tab("/?wind={seed}")
  expect notes(tab) == wild.start.heights.map(note_name)
  expect target_notes(tab) == wild.target().map(note_name)
  expect tab.is_visible("par {wild.goal?.par else 0}")
  expect notes(open_tab("/?free={seed}")) == wind.free_flight(seed).start.heights.map(note_name)
}

test "a chord from a free flight becomes a friend's target" {
  tab = open_tab("/?free=7")
  expect notes(tab) == ["G4", "E4", "D5", "C4", "A4"] and target_notes(tab).is_empty()
  pick(tab, ["red", "orange", "violet", "violet"])
  tab.click("Challenge a friend")
  link = tab.copied() else panic("nothing was copied")
  (site, query) = link.cut('?')
  expect site.starts_with("http") and query == "challenge=7&chord=6-11-13-16-20"

  friend = open_tab("/?{query else ""}", browser: "friend")
  expect notes(friend) == ["G4", "E4", "D5", "C4", "A4"]
  expect target_notes(friend) == ["C4", "F4", "G4", "B♭4", "D5"]

  // One swing does it, if the orange kite is first retied to the red one.
  expect friend.is_visible("par 1")
  pick(friend, ["orange", "red"])
  expect stars(friend) == 2
  friend.click("Next")
  expect title(friend) == "1. Upside down"
}

test "there's no challenge in the chord that a flight starts on" {
  tab = open_tab("/?free=7")
  tab.click("Challenge a friend")
  expect tab.copied() is none
  expect tab.is_visible("Swing to a new chord first. That will be your friend's target.")
}

test "a challenge that can't be met, or is met already, isn't opened" {
  chord = each("1-2-3", "6-10-13-15-20", "", "0-13", "13-99999999999999999999", "13-9000000000")
  tab = open_tab("/?challenge=7&chord={chord}")
  expect title(tab) == "1. Upside down"
}

test "picking a kite during a playback only stops it" {
  tab = open_tab("/?free=7")
  pick(tab, ["red"])
  tab.click("Play it back")
  expect notes(tab)[1] == "E4"
  tab.press_in(css(".kite.green"), "enter")
  expect notes(tab) == ["G4", "B♭4", "D5", "C4", "A4"] and swing_count(tab) == "1 swing"
}
