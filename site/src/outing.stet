// Which puzzle is open, which the page's address says, and how the player has done on each.
import browser
import router
import storage
import widgets/toasts
import ./day
import ./draft { Draft }
import ./flight { Flight }
import ./harmony
import ./home_made { Written }
import ./puzzle { Puzzle }
import ./rig { Height, Move }
import ./scores { Scores }
import ./wind { Seed }

pub type Outing =
  | daily(day.Number)
  | wild(Seed)
  | free(Seed)
  | challenge(Seed, List<Height>)
  | home_made(draft: Draft, par: Int)
  | workshop

live saved = storage.slot("scores", Scores())
pub live scores = @saved.value

// The moves of each attempt that isn't finished, by its outing's address.
live attempts = storage.slot("attempts", Map<Text, List<Move>>())

pub var current: Outing = asked() else :daily(@scores.first_unsolved())

pub fn Outing.address(self) -> Href {
  match self {
    :daily(number) => "?puzzle={number}"
    :wild(seed) => "?wind={seed}"
    :free(seed) => "?free={seed}"
    :challenge(seed, notes) => "?challenge={seed}&chord={notes.map(note => "{note}").join("-")}"
    :home_made(draft, _) => {
      Written { kites, knots, chord } = Written.of(draft)
      "?kites={kites}&knots={knots}&chord={chord}"
    }
    :workshop => "?workshop"
  }
}

// Nothing is played in the workshop, so it has none.
pub fn Outing.puzzle(self) -> Puzzle? {
  match self {
    :daily(number) => Puzzle { ..day.puzzle(number), title: "{number}. {day.puzzle(number).title}" }
    :wild(seed) => wind.wild_puzzle(seed)
    :free(seed) => wind.free_flight(seed)
    :challenge(seed, notes) => wind.challenge(seed, notes) else panic("it was never checked")
    :home_made(draft, par) => home_made.puzzle(draft, par)
    :workshop => none
  }
}

// Returns none unless the address leads to something that can be played.
fn asked() -> Outing? {
  if number_in("puzzle") is some(number) { return :daily(try day.Number.of(number)) }
  if number_in("wind") is some(seed) { return :wild(try Seed.of(seed)) }
  if number_in("free") is some(seed) { return :free(try Seed.of(seed)) }
  if number_in("challenge") is some(seed) { return asked_challenge(try Seed.of(seed)) }
  if router.query("workshop") is not none { return :workshop }

  written = Written {
    kites: try router.query("kites"),
    knots: try router.query("knots"),
    chord: try router.query("chord"),
  }

  draft = try written.draft()
  :home_made(draft, try home_made.par_of(draft))
}

fn asked_challenge(seed: Seed) -> Outing? {
  var notes = List<Height>()
  for note in (try router.query("chord")).split('-') {
    notes.push(try Height.of(try note.to_int()))
  }

  if wind.challenge(seed, notes) is none { none } else { :challenge(seed, notes) }
}

fn number_in(name: Str) -> Int? { (try router.query(name)).to_int() }

task follow_address {
  restart on router.url

  if asked() is some(outing) {
    @current = outing
    return
  }

  if ["puzzle", "wind", "free", "challenge", "kites", "knots"].any(
    name => router.query(name) is not none
  ) {
    toasts.show("That link doesn't lead to a puzzle, so here's another.", kind: :warning)
  }

  router.replace(@current.address())
}

fn any_seed() -> Seed { Seed(1 + Random.below(wind.last_seed)) }

pub fn go_wild() { router.push(Outing.wild(any_seed()).address()) }

pub fn go_free() { router.push(Outing.free(any_seed()).address()) }

// For a button that won't be there afterward, and so has to hand on the focus.
pub fn go_to(outing: Outing) {
  router.push(outing.address())
  Window.focus("target")
}

// If the link can't be copied, this opens it. `noun` is what the player is told that it leads to.
pub fn copy_link(outing: Outing, target: [Height], noun: Str) {
  address = outing.address()
  if await Clipboard.write("{window.origin}{window.location.pathname}{address}") {
    toasts.show("Link copied. Its target is {harmony.chord_label(target)}.", kind: :success)
  } else {
    router.push(address)
    toasts.show("The link couldn't be copied, so here's the {noun}. Send this page's address.")
  }
}

// Someone who came by a friend's link is led into the day's puzzles.
pub fn go_on() {
  match @current {
    :daily(number) => go_past(number)
    :challenge(_, _) | :home_made(_, _) | :workshop =>
      router.push(Outing.daily(@scores.first_unsolved()).address())
    :wild(_) | :free(_) => go_wild()
  }

  // The Next button is about to go, and the new target is the first thing that a player needs.
  Window.focus("target")
}

fn go_past(number: day.Number) {
  if day.Number.of(number + 1) is some(next) { return router.push(Outing.daily(next).address()) }

  toasts.show("That was the day's last puzzle. From here on, the wind makes them up.")
  go_wild()
}

pub fn record(flight: Flight) {
  :daily(number) = copy @current else return
  @saved.change(it => it.record(number, flight))
}

pub fn kept_moves() -> List<Move> { @attempts.value.get("{@current.address()}") else [] }

pub fn keep_moves(moves: [Move]) {
  address = "{@current.address()}"
  @attempts.change(it => {
    if moves.is_empty() { _ = it.swap_remove(address) } else { it[address] = moves }
  })
}
