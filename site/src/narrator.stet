// What a screen reader is told about the sky as a whole. None of it can be seen.
import ./draft { Draft }
import ./game
import ./harmony { chord_label, note_name, note_names }
import ./paper { kite_name }
import ./standing
import ./transposition { key_name }
import ./workshop

live words =
  standing.describe(game.flight.swings(), game.rig.heights, game.puzzle.goal?.notes, key: game.key)

pub view Narrator() {
  <div class="narrator sr-only">
    <div role="status">
      // The key gives each piece of news its own element, so the same words can be said twice.
      if game.news is some(news) and (news == :new_key or not game.is_solved) {
        <p key={game.news_count}>
          match news {
            :standing => "{@words}"
            :tied(head, parent) => "{tied(head, parent)}"
            :new_key => "{key_name(game.key)}.{if game.is_solved { "" } else { " {@words}" }}"
          }
        </p>
      }
    </div>
    // When the standing isn't the news, it's still here to be read.
    if game.news is not some(:standing | :new_key) and not game.is_solved { <p>{@words}</p> }
  </div>
}

fn tied(head: Int, parent: Int) -> Text { "Tied {kite_name(head)} to {kite_name(parent)}." }

// News waits for its verdict, so that it's only said once.
pub view WorkshopNarrator() {
  <div class="narrator sr-only">
    <div role="status">
      if workshop.news is some(news) and workshop.verdict is some(verdict) {
        <p key={workshop.news_count}>"{tell(news, workshop.draft)} {verdict.words()}"</p>
      }
    </div>
  </div>
}

fn tell(news: workshop.News, draft: Draft) -> Text {
  (rig, target) = (draft.rig, draft.target)
  match news {
    :opened => "Workshop. {describe(draft)}"
    :chose(kite) => "Chose {kite_name(kite)}."
    :moved(kite) => "Moved {kite_name(kite)} to {note_name(rig.heights[kite])}."
    :added(kite) => "Added {kite_name(kite)} on {note_name(rig.heights[kite])}, tied to {kite_name(rig.ties.parent(kite))}."
    :removed(kite) => "Removed {kite_name(kite)}{if kite < rig.size() { ", and later colors closed up" } else { "" }}."
    :tied(kite) => tied(kite, rig.ties.parent(kite))
    :toggled(rung) => "Turned {note_name(rung)} {if target.has(rung) { "on" } else { "off" }}."
    :aimed => "The target is {chord_label(target)}. {note_names(target)}."
    :started_over => "Started over. {describe(draft)}"
    :undone => "Undone. {describe(draft)}"
    :redone => "Redone. {describe(draft)}"
  }
}

fn describe(draft: Draft) -> Text {
  kites = "{draft.rig.size()} kites, on {note_names(draft.rig.heights)}."
  if draft.target.is_empty() { kites } else { "{kites} Target {note_names(draft.target)}." }
}
