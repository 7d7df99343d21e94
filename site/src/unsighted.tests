// Page tests of what a screen reader is told.
import test_tabs { css, open_tab }

// These use the real speaker, since a page that's being left can't reach a fake one.
with test_tabs

test "the target reads with its notes, and the sky's chord with only its name" {
  tab = open_tab("/?puzzle=3")
  expect tab.name_of(css(".wanted")) == "Target: G major 7. G4, B4, D5, F♯5. Listen"
  expect tab.name_of(css(".chord:not(.wanted)")) == "In the sky: E♭ major 7. Listen"
}

test "a challenge's target is read in order, however its link lists the notes" {
  tab = open_tab("/?challenge=7&chord=20-6-13-11-16-6")
  expect tab.name_of(css(".wanted")) == "Target: B♭ pentatonic. C4, F4, G4, B♭4, D5. Listen"
}
