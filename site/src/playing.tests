// Plays random games on the page and on the slow model, and compares them after every step.
import test_tabs { BrowserTab, css, open_tab, wait }
import ./acting { change_key, retie, tap }
import ./day
import ./flutes { Speaker }
import ./hearing { FakeSpeaker, hum }
import ./model { Model }
import ./reading {
  chords, colors, description, intervals, is_on_rung, key_shown, met_notes, narration, news, notes,
  stars, status, swing_count, target_notes,
}

with test_tabs, Speaker = FakeSpeaker {}

// From the ground up, in a puzzle's own key.
const letters: List<Text> = ["F♯", "G", "A♭", "A", "B♭", "B", "C", "C♯", "D", "E♭", "E", "F"]

type Kite = Int where 0 <= it <= 6

// So many presses of Up, or of Down if it's negative.
type Presses = Int where -7 <= it <= 7

type Step =
  | swing(Kite)
  | retie(Kite, Kite)
  | follow_hint
  | undo
  | redo
  | start_over
  | change_key(Presses)
  | reload
  | look_away

type Steps = List<Step> where it.size <= 16

data Attempt { sky: Model, swings: Int = 0 }

// `attempts[now]` is showing, and Undo and Redo go along the list.
data Game { attempts: List<Attempt>, now: Int = 0, target: List<Int>, par: Int, semitones: Int = 0 }

fn Game.name_of(self, height: Int) -> Text {
  note = height + @semitones
  "{letters[note.floor_mod(12)]}{3 + (note + 6) / 12}"
}

fn Game.names_of(self, heights: [Int]) -> List<Text> { heights.map(height => @name_of(height)) }

fn Game.key_words(self) -> Text {
  if @semitones == 0 { return "" }
  "Key {if @semitones > 0 { "+" } else { "−" }}{@semitones.abs()}"
}

fn Game.sky(self) -> Model { @attempts[@now].sky }

fn Game.swings(self) -> Int { @attempts[@now].swings }

fn Game.is_solved(self) -> Bool { @sky().notes() == @target }

fn Game.go_to(edit self, attempt: Attempt) {
  @attempts.truncate(@now + 1)
  @attempts.push(attempt)
  @now += 1
}

// A player who comes back finds the moves that led to this sky, unless they solved the puzzle.
fn Game.come_back(edit self) {
  @semitones = 0
  if @is_solved() { @now = 0 }
  began = @attempts[..=@now].find_last_where(attempt => attempt == @attempts[0]) else panic("lost")
  @attempts = copy @attempts[began..=@now]
  @now -= began
}

fn Game.swing(edit self, tab: BrowserTab, kite: Int) {
  tap(tab, kite)
  if kite == 0 or @is_solved() or not @sky().swung(kite).is_aloft() { return }
  @go_to(Attempt { sky: @sky().swung(kite), swings: @swings() + 1 })
  expect news(tab) == @standing(tab)
}

fn Game.retie(edit self, tab: BrowserTab, kite: Int, parent: Int) {
  can_begin = @sky().has_spare and not @is_solved()
  tab.press("r")
  expect (tab.count(css("[aria-pressed=true]")) == 1) == can_begin
  if not can_begin { return }

  tap(tab, kite)
  tap(tab, parent)
  tab.press("escape")
  sky = @sky().retied(kite, parent) else return
  @go_to(Attempt { sky, swings: @swings() })
  expect news(tab) == "Tied the {colors[kite]} kite to the {colors[parent]} kite."
}

fn Game.change_key(edit self, tab: BrowserTab, presses: Int) {
  for _ in 0..presses.abs() {
    tab.press(if presses > 0 { "up" } else { "down" })
    next = @semitones + (if presses > 0 { 1 } else { -1 })
    if next.abs() > 6 { continue }
    @semitones = next
    key = if next == 0 { "Original key" } else { @key_words() }
    expect news(tab) == "{key}. {@standing(tab)}".trim()
  }
}

fn kite_after(words: Str, text: Str) -> Int? {
  colors.find_where(color => text.contains("{words} the {color} kite"))
}

// A hint has to tell the true distance, and its move has to be on a shortest way.
fn Game.follow_hint(edit self, tab: BrowserTab) {
  if @is_solved() { return }

  tab.press("h")
  hint = status(tab)
  away = @sky().chords().get(@target) else {
    expect hint.starts_with("No swings reach the target")
    return
  }

  expect hint.ends_with(" You're {away.with_noun("swing", "swings")} away.")
  (goal, now) = (@swings() + away, @now)
  if kite_after("Swing", hint) is some(kite) { @swing(tab, kite) }
  if (kite_after("tie", hint), kite_after("to", hint)) is (some(kite), some(parent)) {
    @retie(tab, kite, parent)
  }

  expect @now == now + 1 and @sky().chords().get(@target) == goal - @swings()
}

fn Game.play(edit self, tab: BrowserTab, step: Step) {
  kites = @sky().heights.size
  match step {
    :swing(kite) => @swing(tab, kite % kites)
    :retie(kite, parent) => @retie(tab, kite % kites, parent % kites)
    :follow_hint => @follow_hint(tab)
    :change_key(presses) => @change_key(tab, presses)
    :undo => {
      tab.press("z")
      if @now == 0 { return }
      @now -= 1
      expect news(tab) == @standing(tab)
    }
    :redo => {
      tab.press("y")
      if @now == @attempts.size - 1 { return }
      @now += 1
      expect news(tab) == @standing(tab)
    }
    :start_over => {
      expect tab.is_disabled("Start over") == (@attempts[@now] == @attempts[0])
      if @attempts[@now] == @attempts[0] { return }
      tab.press_in("Start over", "enter")
      @go_to(copy @attempts[0])
      expect news(tab) == @standing(tab)
    }
    :reload => {
      // A page falls silent as it's left, by which time it can't reach a fake speaker.
      tab.hide()
      tab.reload()
      tab.show()
      tab.click("Hear the kites hum")
      @come_back()
    }
    :look_away => {
      tab.click("Puzzles")
      tab.click(css(".tile", showing: "Free flight"))
      tap(tab, 1)
      tab.back()
      @come_back()
    }
  }
}

fn Game.place_words(self, kite: Int) -> Text {
  Model { heights, parents, .. } = @sky()
  rise = heights[kite] - heights[parents[kite]]
  side = if rise < 0 { "below" } else { "above" }
  knot = if kite == 0 {
    "held from the ground"
  } else {
    "{rise.abs().with_noun("step", "steps")} {side} the {colors[parents[kite]]} kite"
  }

  aim = if @target.has(heights[kite]) { "on" } else { "off" }
  "the {colors[kite]} kite, {@name_of(heights[kite])}, {knot}, {aim} target"
}

fn Game.swing_words(self, head: Int) -> Text {
  if head == 0 or @is_solved() { return "" }

  landed = @sky().swung(head).heights
  if landed.find_where(height => height <= 0) is some(kite) {
    return ", would ground the {colors[kite]} kite"
  }

  var words = ", swings to {@name_of(landed[head])}"
  for i, kite in @sky().branch(head)[1..].sorted() {
    words.add("{if i == 0 { ", taking" } else { "," }} {colors[kite]} to {@name_of(landed[kite])}")
  }

  words
}

fn Game.listed(self, word: Str, heights: [Int]) -> Text {
  if heights.is_empty() { "" } else { " {word} {@names_of(heights).join(", ")}." }
}

// The model doesn't name chords, so this takes the name from the top bar.
fn Game.standing(self, tab: BrowserTab) -> Text {
  if @is_solved() { return "" }

  sounding = @sky().notes()
  "{@swings().with_noun("swing", "swings")}. {chords(tab)[0]}."
    + @listed("Missing", @target.filter(note => not sounding.has(note)))
    + @listed("Extra", sounding.filter(note => not @target.has(note)))
}

fn Game.expect_to_show_in(self, tab: BrowserTab) {
  Model { heights, parents, .. } = @sky()
  expect notes(tab) == @names_of(heights) and target_notes(tab) == @names_of(@target)
  expect met_notes(tab) == @names_of(@target.filter(note => heights.has(note)))
  expect key_shown(tab) == @key_words()
  expect tab.is_disabled("Key up") == (@semitones == 6)
  expect tab.is_disabled("Key down") == (@semitones == -6)
  for kite in 1..heights.size {
    expect intervals(tab)[kite - 1] == "{(heights[kite] - heights[parents[kite]]).abs()}"
  }

  for kite in 0..heights.size {
    expect description(tab, colors[kite]) == @place_words(kite) + @swing_words(kite)
  }

  // After a change of key, the standing comes behind the key's name.
  told = narration(tab).last() else ""
  key = if @semitones == 0 { "Original key." } else { "{@key_words()}." }
  expect (told.strip_prefix(key) else told).trim() == @standing(tab)
  expect swing_count(tab) == @swings().with_noun("swing", "swings")
  over_par = @swings() - @par
  expect stars(tab)
    == if not @is_solved() { 0 } else if over_par == 0 { 3 } else if over_par <= 2 { 2 } else { 1 }
  expect status(tab).ends_with("the fewest possible.") == (stars(tab) == 3)

  // In a puzzle's own key, step 15 is the A at 440 Hz.
  wait(20ms)
  expect hum()
    == heights.map(height => (440.0 * 2.0.pow(F64(height + @semitones - 15) / 12.0)).to_fixed(1))
}

test "the page agrees with the model through any game" (number: day.Number, steps: Steps) {
  set_time_limit(5m)
  puzzle = day.puzzle(number)
  var game = Game {
    attempts: [Attempt { sky: Model.of(puzzle.start) }],
    target: puzzle.target().map(note => Int(note)),
    par: day.goal(number).par,
  }

  tab = open_tab("/?puzzle={number}")
  tab.set_frame_rate(20)
  tab.click("Hear the kites hum")
  for step in steps {
    game.play(tab, step)
    game.expect_to_show_in(tab)
  }

  wait(2s)
  for kite, height in game.sky().heights { expect is_on_rung(tab, ".kite.{colors[kite]}", height) }
}
