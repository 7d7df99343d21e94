// Page tests of Edit, which puts a home-made puzzle in place of the workshop's draft.
import test_tabs { BrowserTab, css, open_blank_tab, open_tab }
import ./acting { ideas, pick }
import ./flutes { Speaker }
import ./hearing { FakeSpeaker }
import ./reading { notes, swing_count, target_notes, title, verdict }

with test_tabs, Speaker = FakeSpeaker {}

const link = "/?kites=6-13-9-16&knots=0-0-2&chord=3-6-10-13"

fn is_asking(tab: BrowserTab) -> Bool {
  tab.count(css("dialog"), showing: "Replace your draft?") == 1
}

// Ties a draft, and then opens a friend's link, swings a kite and presses Edit.
fn edit_over_a_draft() -> BrowserTab {
  tab = open_tab("/?workshop")

  // A page that's humming falls silent as it's left, by which time it can't reach a fake speaker.
  for label in ["Mute", "Add", "Up", "Up"] { tab.click(label) }
  tab.visit(link)
  pick(tab, ["violet"])
  tab.click("Edit")
  expect is_asking(tab) and tab.is_focused("Keep my draft")
  tab
}

test "Keep my draft, or Escape, leaves the draft and the attempt as they were" {
  tab = edit_over_a_draft()
  tab.press("z")
  if each(true, false) { tab.click("Keep my draft") } else { tab.press("escape") }
  expect not is_asking(tab) and tab.is_focused("Edit") and title(tab) == "A home-made puzzle"
  expect swing_count(tab) == "1 swing" and notes(tab)[3] == "A♭3"
  tab.back()
  expect title(tab) == "Workshop" and notes(tab) == ["G4", "B4", "D5", "A4"]
  tab.reload()
  expect notes(tab) == ["G4", "B4", "D5", "A4"]
}

test "Replace opens the puzzle in the workshop, and Undo brings the draft back" {
  tab = edit_over_a_draft()
  tab.click("Replace")
  expect notes(tab) == ["C4", "G4", "E♭4", "B♭4"] and verdict(tab) == "Par 2."
  expect tab.is_focused(css(".wanted"))
  tab.click("Undo")
  expect notes(tab) == ["G4", "B4", "D5", "A4"]
}

test "Edit asks nothing until there's a draft to lose, from whichever tab" {
  first = open_tab(link)
  for _ in 0..2 {
    first.click("Edit")
    expect not is_asking(first) and verdict(first) == "Par 2."
    first.click("Play")
  }

  second = open_tab("/?workshop")
  second.click("Up")
  first.click("Edit")
  expect is_asking(first)
  first.click("Keep my draft")
  expect notes(second) == ["C♯4", "G4", "E♭4", "B♭4"]
  second.click("Undo")
  expect notes(second) == ["C4", "G4", "E♭4", "B♭4"]
}

// Each is the first sky or the link's puzzle, or differs from one of those in just one way.
table Saved    | kites: Str  | knots: Str | chord: Str  | sky: Str {
  first_sky    | "13-17-20"  | "0-1"      | ""          | "G4 B4 D5 for "
  first_moved  | "13-17-21"  | "0-1"      | ""          | "G4 B4 E♭5 for "
  first_retied | "13-17-20"  | "0-0"      | ""          | "G4 B4 D5 for "
  first_aimed  | "13-17-20"  | "0-1"      | "6"         | "G4 B4 D5 for C4"
  linked       | "6-13-9-16" | "0-0-2"    | "3-6-10-13" | "C4 G4 E♭4 B♭4 for A3 C4 E4 G4"
  link_moved   | "6-13-9-17" | "0-0-2"    | "3-6-10-13" | "C4 G4 E♭4 B4 for A3 C4 E4 G4"
  link_retied  | "6-13-9-16" | "0-0-1"    | "3-6-10-13" | "C4 G4 E♭4 B♭4 for A3 C4 E4 G4"
  link_aimed   | "6-13-9-16" | "0-0-2"    | "3-6-10"    | "C4 G4 E♭4 B♭4 for A3 C4 E4"
}

fn Saved.text(self) -> Text {
  `{"kites":"` + @kites + `","knots":"` + @knots + `","chord":"` + @chord + `"}`
}

fn sky_in(tab: BrowserTab) -> Text { "{notes(tab).join(" ")} for {target_notes(tab).join(" ")}" }

// Another tab saves a draft. A tab that's frozen, or kept for Back, doesn't hear of that.
data Save { draft: Saved, is_heard: Bool }
type Answer = keep | escape | replace

test "whatever other tabs save, and whenever, a draft is only replaced by agreement" (
  at_first: Saved,
  before_edit: Save?,
  during_question: Save?,
  answer: Answer,
) {
  tab = open_blank_tab()
  tab.store(:local, "draft", at_first.text())
  tab.visit(link)
  var latest = at_first
  if before_edit is some(save) {
    tab.store(:local, "draft", save.draft.text(), is_heard: save.is_heard)
    latest = save.draft
  }

  tab.click("Edit")
  expect is_asking(tab) == (latest is not :first_sky | :linked)
  if is_asking(tab) {
    if during_question is some(save) {
      tab.store(:local, "draft", save.draft.text(), is_heard: save.is_heard)
      latest = save.draft
    }

    match answer {
      :keep => tab.click("Keep my draft")
      :escape => tab.press("escape")
      :replace => tab.click("Replace")
    }

    if answer != :replace {
      expect title(tab) == "A home-made puzzle" and tab.stored(:local, "draft") == latest.text()
      return
    }
  }

  expect title(tab) == "Workshop" and sky_in(tab) == Saved.linked.sky
  expect tab.stored(:local, "draft") == Saved.linked.text()
  tab.press("z")
  expect sky_in(tab) == latest.sky and tab.stored(:local, "draft") == latest.text()
}

test "Edit asks about a draft that couldn't be saved, and Undo brings that back" {
  tab = open_blank_tab()
  if each(true, false) { tab.store(:local, "draft", Saved.first_sky.text()) }
  tab.set_storage_full(true)
  tab.visit(link)
  tab.click("Edit")
  tab.click("Up")
  tab.back()
  tab.click("Edit")
  expect is_asking(tab)
  tab.click("Replace")
  tab.press("z")
  expect notes(tab) == ["C♯4", "G4", "E♭4", "B♭4"]
}

test "Back takes the question away, and replaces nothing" {
  tab = open_tab("/?workshop")
  expect ideas(tab).size == 1
  tab.click(css(".idea"))
  expect verdict(tab) == "Par 1."
  tab.click("Play")
  tab.store(:local, "draft", Saved.link_moved.text())
  tab.click("Edit")
  expect is_asking(tab)
  tab.back()
  expect not is_asking(tab) and sky_in(tab) == Saved.link_moved.sky
}
