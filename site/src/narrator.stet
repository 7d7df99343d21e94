// What a screen reader is told about the sky, and about each kite. None of it can be seen.
import ./draft { Draft }
import ./forecast { forecast_of }
import ./game
import ./harmony { chord_label, note_name, note_names }
import ./paper { kite_name, paper_of }
import ./scene
import ./standing
import ./ties { lead }
import ./transposition { key_name }
import ./workshop

live words =
  standing.describe(game.flight.swings(), game.rig.heights, game.puzzle.goal?.notes, key: game.key)

pub view Narrator() {
  <div class="narrator sr-only">
    <div role="status">
      // The key gives each piece of news its own element, so the same words can be said twice.
      if game.voice.news is some(news) and (news == :new_key or not game.is_solved) {
        <p key={game.voice.count}>
          match news {
            :standing => "{@words}"
            :tied(head, parent) => "{tied(head, parent)}"
            :new_key => "{key_name(game.key)}.{if game.is_solved { "" } else { " {@words}" }}"
          }
        </p>
      }
    </div>
    // When the standing isn't the news, it's still here to be read.
    if game.voice.news is not some(:standing | :new_key) and not game.is_solved { <p>{@words}</p> }
  </div>
}

fn tied(head: Int, parent: Int) -> Text { "Tied {kite_name(head)} to {kite_name(parent)}." }

// News waits for its verdict, so that it's only said once.
pub view WorkshopNarrator() {
  <div class="narrator sr-only">
    <div role="status">
      if workshop.voice.news is some(news) and workshop.verdict is some(verdict) {
        <p key={workshop.voice.count}>"{tell(news, workshop.draft)} {verdict.words()}"</p>
      }
    </div>
  </div>
}

fn tell(news: workshop.News, draft: Draft) -> Text {
  (rig, target) = (draft.rig, draft.target)
  match news {
    :opened => "Workshop. {describe_draft(draft)}"
    :chose(kite) => "Chose {kite_name(kite)}."
    :moved(kite) => "Moved {kite_name(kite)} to {note_name(rig.heights[kite])}."
    :added(kite) => "Added {kite_name(kite)} on {note_name(rig.heights[kite])}, tied to {kite_name(rig.ties.parent(kite))}."
    :removed(kite) => "Removed {kite_name(kite)}{if kite < rig.size() { ", and later colors closed up" } else { "" }}."
    :tied(kite) => tied(kite, rig.ties.parent(kite))
    :toggled(rung) => "Turned {note_name(rung)} {if target.has(rung) { "on" } else { "off" }}."
    :aimed => "The target is {chord_label(target)}. {note_names(target)}."
    :started_over => "Started over. {describe_draft(draft)}"
    :undone => "Undone. {describe_draft(draft)}"
    :redone => "Redone. {describe_draft(draft)}"
  }
}

fn describe_draft(draft: Draft) -> Text {
  kites = "{draft.rig.size()} kites, on {note_names(draft.rig.heights)}."
  if draft.target.is_empty() { kites } else { "{kites} Target {note_names(draft.target)}." }
}

// This gives a screen reader what the picture gives the eye.
pub fn describe_kite(kite: Int) -> Text {
  height = scene.rig.heights[kite]
  var parts: List<Text> = [kite_name(kite), name_in_key(height), describe_knot(kite)]
  if not scene.target.is_empty() {
    parts.push(if scene.target.has(height) { "on target" } else { "off target" })
  }

  if scene.can_swing(kite) { parts.push(describe_swing(kite)) }
  if scene.is_offered(kite) { parts.push("has a ring") }
  parts.join(", ")
}

fn describe_knot(kite: Int) -> Text {
  if kite == lead { return "held from the ground" }

  rise = scene.rig.rise(kite)
  side = if rise < 0 { "below" } else { "above" }
  "{rise.abs().with_noun("step", "steps")} {side} {kite_name(scene.rig.ties.parent(kite))}"
}

fn describe_swing(head: Int) -> Text {
  match forecast_of(scene.rig, head) {
    :would_ground(kite) => "would ground {kite_name(kite)}"
    :swings_to(height, beyond) => {
      swing = "swings to {name_in_key(height)}"
      taken = beyond.map(it => "{paper_of(it.kite).name} to {name_in_key(it.height)}")
      if taken.is_empty() { swing } else { "{swing}, taking {taken.join(", ")}" }
    }
  }
}

fn name_in_key(height: Int) -> Text { note_name(height, key: scene.key) }
