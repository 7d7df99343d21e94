// Which puzzle is open, which the page's address says, and how the player has done on each.
import router
import storage
import ./day
import ./scores { Scores }

live saved = storage.slot("scores", Scores {})
pub live scores = @saved.value

pub var number: day.Number = asked_number() else @scores.first_unsolved()

pub fn address_of(number: day.Number) -> Href { "?puzzle={number}" }

task follow_address {
  restart on router.url

  if asked_number() is some(number) {
    @number = number
  } else {
    router.replace(address_of(@number))
  }
}

fn asked_number() -> day.Number? { day.Number.of(try (try router.query("puzzle")).to_int()) }

pub fn go_on() { router.push(address_of(day.Number.of(@number + 1) else 1)) }

pub fn record(swings: Int) {
  solved = @number
  @saved.change(it => it.record(solved, swings))
}
