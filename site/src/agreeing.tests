// Plays at random, and compares what a screen reader is told with the picture and nothing else.
// Unlike the model's games, these go to free flights, and stop partway through a retie or a
// playback.
import test_tabs { BrowserTab, css, open_tab, wait }
import ./acting { pick }
import ./harmony { note_name }
import ./paper { Paper, paper_of }
import ./reading {
  chords, description, key_shown, narration, notes, stars, status, swing_count, target_notes,
}

with test_tabs

type Kite = Int where 0 <= it <= 6
type Step = pick(Kite) | begin_retie | undo | redo | hint | play_back | pause | key_up | key_down
type Steps = List<Step> where it.size <= 12

table Place | address: Str {
  first     | "/?puzzle=1"
  low       | "/?puzzle=4"
  unison    | "/?puzzle=5"
  largest   | "/?puzzle=16"
  wild      | "/?wind=12"
  free      | "/?free=7"
  challenge | "/?challenge=7&chord=20-6-13-11-16"
}

// It begins at the ground of the lowest key.
const ladder: List<Text> = List.filled_by(112, i => note_name(i - 6))

fn from_lowest(names: [Text]) -> Text { ladder.filter(name => names.has(name)).join(", ") }

fn expect_true_target(tab: BrowserTab, target: [Text]) {
  expect target.is_empty() or tab.name_of(css(".wanted")).ends_with(". {target.join(", ")}. Listen")
}

fn expect_true_standing(tab: BrowserTab, sounding: [Text], target: [Text]) {
  // If a key is named at all, it's the one that's shown.
  key = if key_shown(tab).is_empty() { "Original key." } else { "{key_shown(tab)}." }
  told = narration(tab)
    .filter(words => words != key)
    .map(words => copy (words.strip_prefix("{key} ") else words))
  if stars(tab) > 0 {
    expect told.is_empty()
    return
  }

  var standing = "{swing_count(tab)}. {chords(tab)[0]}."
  if target.is_empty() {
    standing.add(" {from_lowest(sounding)}.")
  } else {
    missing = tab.texts(css(".target:not(.met) text"))
    extra = sounding.filter(note => not target.has(note))
    expect missing.size + extra.size > 0
    if not missing.is_empty() { standing.add(" Missing {missing.join(", ")}.") }
    if not extra.is_empty() { standing.add(" Extra {from_lowest(extra)}.") }
  }

  // It's there once, and no older one is left behind.
  expect told.filter(words => not words.starts_with("Tied ")) == [standing]
}

fn expect_true_kites(tab: BrowserTab, sounding: [Text], target: [Text]) {
  is_retying = tab.count(css(".retie[aria-pressed=true]")) == 1
  for kite, note in sounding {
    color = paper_of(kite).name
    words = description(tab, color)
    expect words.starts_with("the {color} kite, {note}, ")
    expect words.contains(", on target") == target.has(note)
    expect words.contains(", off target") == (not target.is_empty() and not target.has(note))
    has_ring = is_retying and tab.count(css(".{color}:is(.offered, .hinted)")) == 1
    expect words.ends_with(", has a ring") == has_ring
  }
}

// The notes that a kite says its swing would leave, starting with the white kite's.
fn promised_notes(before: [Text], head: Int, promise: Str) -> List<Text> {
  var promised: List<Text> = before
  for part in "{paper_of(head).name} to {promise.replace("taking ", "")}".split_text(", ") {
    (color, some(note)) = part.cut_text(" to ") else panic("a kite has no note to go to")
    promised[Int(Paper.from_name(color) else panic("there's no such kite"))] = note
  }

  promised
}

fn pick_and_hold_to_its_word(tab: BrowserTab, kite: Int) {
  color = paper_of(kite).name
  tab.focus(css(".kite.{color}"))
  words = description(tab, color)
  (before, count) = (notes(tab), swing_count(tab))
  outlines = tab.texts(css(".outline"))
  if words.cut_text(", swings to ").1 is some(promise) {
    promised = promised_notes(before, kite, promise)
    expect outlines.size == promise.split_text(", ").list().size
    tab.press("enter")
    expect notes(tab) == promised and swing_count(tab) != count
  } else if words.cut_text(", would ground the ").1 is some(victim) {
    expect tab.count(css(".outline.grounded.{victim.cut(' ').0}")) == 1
    tab.press("enter")
    expect status(tab) == "That swing would bring the {victim} down in the rice."
    expect notes(tab) == before and swing_count(tab) == count
  } else {
    expect outlines.is_empty()
    tab.press("enter")
    expect swing_count(tab) == count and not status(tab).starts_with("That swing")
  }
}

test "what a screen reader is told agrees with the picture" (place: Place, steps: Steps) {
  set_time_limit(5m)
  tab = open_tab(place.address)
  tab.set_reduced_motion(true)
  kites = notes(tab).size
  var target = target_notes(tab)
  expect_true_target(tab, target)
  for step in steps {
    match step {
      :pick(kite) => pick_and_hold_to_its_word(tab, kite % kites)
      :begin_retie => tab.press("r")
      :undo => tab.press("z")
      :redo => tab.press("y")
      :hint => tab.press("h")
      :play_back => if tab.count(css("[aria-label='Play it back']:enabled")) == 1 {
        tab.press_in("Play it back", "enter")
      }
      :pause => wait(1500ms)
      :key_up | :key_down => {
        tab.press(if step == :key_up { "up" } else { "down" })
        target = target_notes(tab)
      }
    }

    sounding = notes(tab)
    expect_true_target(tab, target)
    expect_true_standing(tab, sounding, target)
    expect_true_kites(tab, sounding, target)
  }
}
