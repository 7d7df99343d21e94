// The dialog that lists the puzzles.
import ./controls { Panel, Stars }
import ./day
import ./game
import ./harmony
import ./outing { Outing }
import ./puzzle { Hour, most_stars }

pub view Chooser(on.close) {
  live earned = day.numbers.sum(number => outing.scores.stars(number))

  <Panel
    title="A day in the field"
    subtitle="{@earned} of {most_stars * day.numbers.size} stars"
    on.close={on.close()}
  >
    for hour in Hour.all {
      <h3>{hour.label}</h3>
      <div class="tiles {hour.name}">
        for number in day.numbers if day.puzzle(number).hour == hour {
          <Tile number={number} on.pick={on.close()}/>
        }
      </div>
    }
    <h3>"Any time"</h3>
    <div class="tiles endless">
      <button
        class="tile plain"
        on.click={
          outing.go_wild()
          on.close()
        }
      >
        <strong>"Wild wind"</strong>
        <small>"A new puzzle every time"</small>
      </button>
      <button
        class="tile plain"
        on.click={
          outing.go_free()
          on.close()
        }
      >
        <strong>"Free flight"</strong>
        <small>"Find a chord you like, and challenge a friend to reach it"</small>
      </button>
      <a
        class="tile"
        href={Outing.workshop.address()}
        aria-current={if outing.current == :workshop { "page" }}
        on.click={on.close()}
      >
        <strong>"Workshop"</strong>
        <small>"Tie a puzzle of your own, and send its link"</small>
      </a>
    </div>
  </Panel>
}

view Tile(number: day.Number, on.pick) {
  live puzzle = day.puzzle(number)
  live is_open = outing.current == :daily(number)

  <a
    class="tile"
    href={Outing.daily(number).address()}
    aria-current={if @is_open { "page" }}
    on.click={
      if @is_open { game.reopen() }
      on.pick()
    }
  >
    <strong>"{number}. {@puzzle.title}"</strong>
    <small>{harmony.chord_label(@puzzle.target())}</small>
    <Stars count={outing.scores.stars(number)}/>
  </a>
}
