// Makes random edits in the workshop and on a slow model, and compares them after every step.
import test_tabs { BrowserTab, becomes_true, css, open_blank_tab, open_tab }
import ./acting { ideas, press_rungs, retie, tap }
import ./flutes { Speaker }
import ./harmony { chord_name, note_name, note_names }
import ./hearing { FakeSpeaker }
import ./model { Model }
import ./reading { colors, is_chosen, news, notes, parents, target_notes, verdict }
import ./rig { Height }

with test_tabs, Speaker = FakeSpeaker {}

type Kite = Int where 0 <= it <= 6
type Rung = Int where 1 <= it <= 30

type Step =
  | move(Kite, is_up: Bool)
  | add(Kite)
  | remove(Kite)
  | retie(Kite, Kite)
  | press(Rung)
  | take_idea(u8)
  | undo
  | redo
  | start_over

type Steps = List<Step> where it.size <= 8
type Others = List<(Kite, Rung)> where 1 <= it.size <= 4

data Sketch { sky: Model, lines: List<Int> = [] }

fn Sketch.is_too_long(self) -> Bool {
  Model { heights, parents, .. } = @sky
  for kite in 0..heights.size {
    var total = heights[0], at = kite
    while at != 0 {
      total += (heights[at] - heights[parents[at]]).abs()
      at = parents[at]
    }

    if total > 42 { return true }
  }

  false
}

fn Sketch.verdict(self) -> Text {
  if @is_too_long() { return "The strings are too long." }
  if @lines.is_empty() { return "Set a target." }
  if @lines == @sky.notes() { return "Sounding already." }

  pars = @sky.pars()
  (swings, needs_retie) = pars.get(@lines) else return "Out of reach."
  if needs_retie { "Par {swings}, with the retie." } else { "Par {swings}." }
}

fn heights_of(notes: [Int]) -> List<Height> { notes.map(note => Height(note)) }

// Each is a par and its notes. The model doesn't name chords, so this asks the page's rules.
fn Sketch.ideas(self) -> List<(Int, List<Int>)> {
  var found = List<(Int, List<Int>)>()
  for notes, swings in @sky.chords() {
    is_named = chord_name(heights_of(notes)) is not none
    if swings > 0 and is_named and notes.all(note => note <= 30) { found.push((swings, notes)) }
  }

  if @is_too_long() { [] } else { found.sorted() }
}

fn Sketch.remove(edit self, gone: Int) {
  grandparent = @sky.parents[gone]
  _ = @sky.heights.remove(gone)
  _ = @sky.parents.remove(gone)
  for edit parent in @sky.parents {
    if parent == gone { parent = grandparent }
    if parent > gone { parent -= 1 }
  }
}

fn dashed(numbers: [Int]) -> Text { numbers.map(number => "{number}").join("-") }

fn Sketch.change(edit self, tab: BrowserTab, step: Step) {
  kites = @sky.heights.size
  match step {
    :move(kite, is_up) => {
      tap(tab, kite % kites, key: if is_up { "up" } else { "down" })
      height = @sky.heights[kite % kites] + (if is_up { 1 } else { -1 })
      if 1 <= height <= 30 { @sky.heights[kite % kites] = height }
      expect is_chosen(tab, colors[kite % kites])
    }
    :add(kite) => {
      tap(tab, kite % kites)
      expect tab.is_disabled("Add") == (kites == 7)
      if kites == 7 { return }

      tab.press_in("Add", "enter")
      @sky.heights.push(@sky.heights[kite % kites])
      @sky.parents.push(kite % kites)
      expect is_chosen(tab, colors[kites])
    }
    :remove(kite) => {
      gone = kite % kites
      tap(tab, gone)
      expect tab.is_disabled("Remove") == (gone == 0 or kites == 2)
      if gone == 0 or kites == 2 { return }

      tab.press_in("Remove", "enter")
      parent = @sky.parents[gone]
      @remove(gone)
      expect is_chosen(tab, colors[if parent > gone { parent - 1 } else { parent }])
    }
    :retie(kite, parent) => {
      tab.press("r")
      tap(tab, kite % kites)
      tap(tab, parent % kites)
      tab.press("escape")
      if @sky.retied(kite % kites, parent % kites) is some(sky) { @sky.parents = sky.parents }
    }
    :press(rung) => {
      press_rungs(tab, [note_name(rung)])
      if @lines.has(rung) {
        @lines.retain(line => line != rung)
      } else if @lines.size < 7 {
        @lines = (@lines + [rung]).sorted()
      }
    }
    :take_idea(choice) => @take_idea(tab, choice)
    :start_over => {
      self = Sketch { sky: Model { heights: [13, 17, 20], parents: [0, 0, 1] } }
      if tab.is_enabled("Start over") { tab.press_in("Start over", "enter") }
    }
    :undo | :redo => panic("that isn't an edit")
  }
}

fn Sketch.take_idea(edit self, tab: BrowserTab, choice: Int) {
  modeled = @ideas()
  expect ideas(tab) == modeled.map(((par, notes)) => {
    "{chord_name(heights_of(notes)) else ""}. {note_names(heights_of(notes))}. Par {par}"
  })

  if modeled.is_empty() { return tab.click("Close") }

  tab.click(css("li:nth-child({choice % modeled.size + 1}) .idea"))
  @lines = copy modeled[choice % modeled.size].1
}

fn Sketch.expect_to_show_in(self, tab: BrowserTab) {
  expect notes(tab) == @sky.heights.map(note_name) and target_notes(tab) == @lines.map(note_name)
  expect parents(tab) == @sky.parents[1..].map(parent => copy colors[parent])
}

// Whoever follows the link gets what the workshop showed.
fn Sketch.expect_link_to_open(self, tab: BrowserTab) {
  tab.press_in("Copy link", "enter")
  query = "?kites={dashed(@sky.heights)}&knots={dashed(@sky.parents[1..])}&chord={dashed(@lines)}"
  expect tab.copied() is some(link) and link.ends_with(query)

  friend = open_tab("/{query}", browser: "friend")
  @expect_to_show_in(friend)
  expect friend.is_visible("par {@sky.chords().get(@lines) else 0}")
}

test "the workshop agrees with the model through any edits" (
  white: Rung,
  others: Others,
  steps: Steps,
  idea: u8,
) {
  set_time_limit(5m)
  var sky = Model { heights: [white], parents: [0] }
  for (parent, height) in others {
    sky.parents.push(parent % sky.heights.size)
    sky.heights.push(height)
  }

  tab = open_blank_tab()
  tab.store(
    :local,
    "draft",
    `{"chord":"","kites":"` + dashed(sky.heights) + `","knots":"` + dashed(sky.parents[1..]) + `"}`,
  )
  tab.set_frame_rate(4)
  tab.visit("/?workshop")

  // `sketches[now]` is showing, and Undo and Redo go along the list.
  var sketches: List<Sketch> = [Sketch { sky }], now = 0
  for step in steps + [Step.take_idea(idea)] {
    before = copy sketches[now]
    if step is :undo | :redo {
      tab.press(if step == :undo { "z" } else { "y" })
      now = (now + (if step == :undo { -1 } else { 1 })).clamp(0, sketches.size - 1)
    } else {
      var next = copy before
      next.change(tab, step)
      if next != before {
        sketches = sketches[..=now] + [next]
        now += 1
      }
    }

    sketches[now].expect_to_show_in(tab)
    words = sketches[now].verdict()
    expect verdict(tab) == words
    expect tab.is_enabled("Play") == words.starts_with("Par")
    expect tab.is_enabled("Copy link") == words.starts_with("Par")
    if sketches[now] != before {
      expect becomes_true(1s, () => news(tab).ends_with(" {words}"))
    }
  }

  if tab.is_enabled("Copy link") { sketches[now].expect_link_to_open(tab) }
}
