#!/usr/bin/env python3
"""Plays the built page by the keyboard, and listens to what Chromium would give a screen reader."""
import os
import sys
import time

sys.dont_write_bytecode = True
from chromium import open_tab
from player import Player

# Notes each change to a live region as a screen reader would meet it. It misses one that comes in
# the same frame as the region itself, or while a dialog hides the region.
LISTENER = """
window.heard = []
window.focused = []
addEventListener("focusin", event => focused.push(event.target.ariaLabel))
const wordsOf = node => node.nodeType == Node.TEXT_NODE
  ? node.data
  : node.ariaLabel ? `${node.ariaLabel} ` : [...node.childNodes].map(wordsOf).join("")
let seen = []
const look = () => {
  seen = document.querySelector(":modal") ? [] : [...document.querySelectorAll("[role=status], [aria-live]")]
  requestAnimationFrame(look)
}
look()
new MutationObserver(changes => {
  for (const region of seen) {
    const words = wordsOf(region).trim()
    if (words && changes.some(change => region.contains(change.target))) heard.push(words)
  }
}).observe(document, { subtree: true, childList: true, characterData: true })
"""


def hear(player):
    """Returns all that has been said since the last call, after a wait for anything more."""
    for _ in range(2):
        player.settle()
    return player.tab.run("heard.splice(0)")


def hear_standing(player):
    """Waits for the standing of a puzzle that has just opened, and returns all that was said."""
    said = []
    for _ in range(300):
        said += hear(player)
        if any(words[0].isdigit() for words in said):
            return said
    raise AssertionError(f"the standing was never announced, only {said}")


def hear_verdict(player):
    """Waits for news in the workshop, and returns all that was said."""
    for _ in range(300):
        if said := hear(player):
            return said + hear(player)
    raise AssertionError("nothing was announced")


def hear_opening(player, address):
    player.visit(address, window=(800, 600))
    return hear_standing(player)


def hear_pick(player, color):
    player.pick(color)
    return hear(player)


def tree(player):
    nodes = player.tab.call("Accessibility.getFullAXTree")["nodes"]
    return [node for node in nodes if not node["ignored"] and "name" in node]


def names(player, role):
    return [node["name"]["value"] for node in tree(player) if node["role"]["value"] == role]


def expect(found, wanted):
    assert found == wanted, f"expected {wanted}, but found {found}"


def each_change_is_said_once_and_moves_no_focus(player):
    first = "0 swings. E♭ major 7. Missing B4, F♯5. Extra E♭4, B♭4."
    second = "1 swing. E minor 7. Missing F♯5. Extra E4."
    expect(hear_opening(player, "/?puzzle=3"), [first])
    assert "Target: G major 7. G4, B4, D5, F♯5. Listen" in names(player, "button")
    red = "the red kite, E♭4, 4 steps below the white kite, off target, swings to B4, taking green to E4"
    assert red in names(player, "button")

    expect(hear_pick(player, "red"), [second])
    for key, said in [("z", [first]), ("z", []), ("y", [second]), ("y", [])]:
        player.press(key)
        expect(hear(player), said)

    # The red kite took the focus when it was picked, and nothing has since.
    expect(player.tab.run("[focused, document.activeElement.matches('.red')]"), [[red], True])
    expect(names(player, "StaticText").count(second), 1)

    player.press("Enter", on="[aria-label='Start over']")
    expect(hear(player), [first])


def the_same_standing_is_said_again(player):
    [standing] = hear_opening(player, "/?puzzle=9")
    player.press("r")
    hear_pick(player, "violet")
    said = hear_pick(player, "red")
    assert said[0] == "Tied the violet kite to the red kite." and standing not in said, said
    expect(names(player, "StaticText").count(standing), 1)

    # A retie changes no note, so its Undo and its Redo have the same words.
    for key in "zyz":
        player.press(key)
        expect(hear(player), [standing])


def a_refusal_a_hint_and_a_solution_say_nothing_more(player):
    hear_opening(player, "/?puzzle=4")
    expect(hear_pick(player, "green"), ["That swing would bring the violet kite down in the rice."])
    player.press("h")
    expect(hear(player), ["Swing the violet kite. You're 2 swings away."])
    hear_pick(player, "violet")
    praise = "3 of 3 stars A minor 7 in 2 swings, the fewest possible."
    expect(hear_pick(player, "green"), [praise])
    player.press("z")
    hear(player)
    player.press("y")
    expect(hear(player), [praise])


def a_playback_says_nothing_more(player):
    hear_opening(player, "/?free=7")
    hear_pick(player, "red")
    player.press("Enter", on="[aria-label='Play it back']")
    said = hear(player)
    while len(said) < 2:
        time.sleep(0.2)
        said += hear(player)
    expect(said[0], "C pentatonic → C G A B♭ D")
    assert len(said) == 2 and said[1].startswith("There's no target."), said


def the_standing_waits_for_the_dialog_to_go(player):
    hear_opening(player, "/?puzzle=3")
    player.press("Enter", on="[aria-label=Puzzles]")
    player.press("Enter", on="[href='?puzzle=1']")
    expect(hear_standing(player), ["0 swings. C minor. Missing B4, D5. Extra C4, E♭4."])


def the_target_is_already_the_new_one_when_next_focuses_it(player):
    for key, on in [("n", ".kite.red"), ("Enter", ".main.primary")]:
        hear_opening(player, "/?puzzle=1")
        hear_pick(player, "red")
        player.focus(on)
        player.tab.run("focused.length = 0")

        # Holding the key down mustn't press the target too.
        for kind, is_repeat in [("Down", False), ("Down", True), ("Up", False)]:
            player.key(kind, key, is_repeat)
            player.settle()
        expect(hear_standing(player)[-1], "0 swings. E minor 7. Missing E♭4, B♭4. Extra E4, B4.")
        expect(player.tab.run("focused"), ["Target: E♭ major 7. E♭4, G4, B♭4, D5. Listen"])
        time.sleep(0.5)
        expect(player.tab.run("document.querySelectorAll('.lit').length"), 0)


def each_change_of_key_is_said_once(player):
    hear_opening(player, "/?puzzle=3")
    hear_pick(player, "red")
    player.press("Enter", on="[aria-label='Key down']")
    expect(hear(player), ["Key −1. 1 swing. E♭ minor 7. Missing F5. Extra E♭4."])
    assert "Target: F♯ major 7. F♯4, B♭4, C♯5, F5. Listen" in names(player, "button")

    # A solved puzzle has no standing, but its praise names the chord anew.
    hear_pick(player, "green")
    player.press("Enter", on="[aria-label='Key up']")
    expect(hear(player), ["Original key.", "3 of 3 stars G major 7 in 2 swings, the fewest possible."])

    # Key up disables itself while it has the focus, and the keys still work.
    for _ in range(6):
        player.press("Enter")
    hear(player)
    player.press("z")
    expect(hear(player)[0], "1 swing. B♭ minor 7. Missing C6. Extra B♭4.")


def each_edit_is_said_once_with_its_verdict(player):
    hear_opening(player, "/?kites=13-17-20&knots=0-1&chord=6-9-13")
    player.press("Enter", on="[aria-label=Edit]")
    expect(hear_verdict(player), ["Workshop. 3 kites, on G4, B4, D5. Target C4, E♭4, G4. Par 1."])
    switches = [node for node in tree(player) if node["role"]["value"] == "switch"]
    is_on = lambda node: {"name": "checked", "value": {"type": "tristate", "value": "true"}} in node["properties"]
    expect([len(switches), [node["name"]["value"] for node in switches if is_on(node)]], [30, ["C4", "E♭4", "G4"]])
    assert "the red kite, B4, 4 steps above the white kite, off target" in names(player, "button")

    for on, said in [
        (".kite.red", "Chose the red kite. Par 1."),
        ("[aria-label=Down]", "Moved the red kite to B♭4. Out of reach."),
        ("[aria-label=C4]", "Turned C4 off. Out of reach."),
        ("[aria-label=Remove]", "Removed the red kite, and later colors closed up. Out of reach."),
    ]:
        player.press("Enter", on=on)
        expect(hear_verdict(player), [said])

    # Remove has disabled itself while it had the focus, and the keys still work.
    player.press("z")
    expect(hear_verdict(player), ["Undone. 3 kites, on G4, B♭4, D5. Target E♭4, G4. Out of reach."])
    player.press("Enter", on="[aria-label=Ideas]")
    player.press("Enter", on=".idea")
    expect(hear_verdict(player), ["The target is C major. C4, E4, G4. Par 1."])


with open_tab(os.environ["SITE"], time_limit=300) as tab:
    tab.call("Emulation.setFocusEmulationEnabled", enabled=True)
    player = Player(tab, picks_by="keyboard", has_motion=True)
    player.add_script(LISTENER)
    each_change_is_said_once_and_moves_no_focus(player)
    the_same_standing_is_said_again(player)
    a_refusal_a_hint_and_a_solution_say_nothing_more(player)
    a_playback_says_nothing_more(player)
    the_standing_waits_for_the_dialog_to_go(player)
    the_target_is_already_the_new_one_when_next_focuses_it(player)
    each_change_of_key_is_said_once(player)
    each_edit_is_said_once_with_its_verdict(player)
