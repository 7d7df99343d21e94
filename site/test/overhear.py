#!/usr/bin/env python3
"""Plays the built page by the keyboard, and listens to what Chromium would give a screen reader."""
import os
import sys
import time

sys.dont_write_bytecode = True
from chromium import open_tab

# Notes each change to a live region as a screen reader would meet it. It misses one that comes in
# the same frame as the region itself, or while a dialog hides the region.
LISTENER = """
window.heard = []
window.focused = []
addEventListener("focusin", event => focused.push(event.target.ariaLabel))
const wordsOf = node => node.nodeType == Node.TEXT_NODE
  ? node.data
  : node.ariaLabel ? `${node.ariaLabel} ` : [...node.childNodes].map(wordsOf).join("")
let seen = []
const look = () => {
  seen = document.querySelector(":modal") ? [] : [...document.querySelectorAll("[role=status], [aria-live]")]
  requestAnimationFrame(look)
}
look()
new MutationObserver(changes => {
  for (const region of seen) {
    const words = wordsOf(region).trim()
    if (words && changes.some(change => region.contains(change.target))) heard.push(words)
  }
}).observe(document, { subtree: true, childList: true, characterData: true })
"""


class Listener:
    def __init__(self, tab):
        self.tab = tab
        tab.call("Emulation.setFocusEmulationEnabled", enabled=True)
        tab.call("Page.addScriptToEvaluateOnNewDocument", source=LISTENER)

    def visit(self, address):
        self.tab.call("Storage.clearDataForOrigin", origin=self.tab.site, storageTypes="all")
        self.tab.visit(address)
        return self.hear_standing()

    def settle(self):
        self.tab.run("(async () => { for (const _ of 'four') await new Promise(requestAnimationFrame) })()")

    def hear(self):
        self.settle()
        return self.tab.run("heard.splice(0)")

    def hear_standing(self):
        """Waits for the standing of a puzzle that has just opened, and returns all that was said."""
        said = []
        for _ in range(300):
            said += self.hear()
            if any(words[0].isdigit() for words in said):
                return said
        raise AssertionError(f"the standing was never announced, only {said}")

    def hear_verdict(self):
        """Waits for news in the workshop, and returns all that was said."""
        for _ in range(300):
            if said := self.hear():
                return said + self.hear()
        raise AssertionError("nothing was announced")

    def key(self, kind, key, is_repeat=False):
        text = "\r" if key == "Enter" else key
        event = {"key": key, "windowsVirtualKeyCode": ord(text.upper()), "autoRepeat": is_repeat}
        self.tab.call("Input.dispatchKeyEvent", type=kind, text=text, **event)
        self.settle()

    def focus(self, selector):
        self.tab.run(f"document.querySelector(`{selector}`).focus(); focused.length = 0")

    def press(self, key, on=None):
        if on:
            self.focus(on)
        self.key("keyDown", key)
        self.key("keyUp", key)

    def pick(self, color):
        self.press("Enter", on=f".kite.{color}")
        return self.hear()

    def tree(self):
        nodes = self.tab.call("Accessibility.getFullAXTree")["nodes"]
        return [node for node in nodes if not node["ignored"] and "name" in node]

    def names(self, role):
        return [node["name"]["value"] for node in self.tree() if node["role"]["value"] == role]


def expect(found, wanted):
    assert found == wanted, f"expected {wanted}, but found {found}"


def each_change_is_said_once_and_moves_no_focus(player):
    first = "0 swings. E♭ major 7. Missing B4, F♯5. Extra E♭4, B♭4."
    second = "1 swing. E minor 7. Missing F♯5. Extra E4."
    expect(player.visit("/?puzzle=3"), [first])
    assert "Target: G major 7. G4, B4, D5, F♯5. Listen" in player.names("button")
    red = "the red kite, E♭4, 4 steps below the white kite, off target, swings to B4, taking green to E4"
    assert red in player.names("button")

    expect(player.pick("red"), [second])
    for key, said in [("z", [first]), ("z", []), ("y", [second]), ("y", [])]:
        player.press(key)
        expect(player.hear(), said)
    expect(player.tab.run("[focused, document.activeElement.matches('.red')]"), [[], True])
    expect(player.names("StaticText").count(second), 1)

    player.press("Enter", on="[aria-label='Start over']")
    expect(player.hear(), [first])


def the_same_standing_is_said_again(player):
    [standing] = player.visit("/?puzzle=9")
    player.press("r")
    player.pick("violet")
    said = player.pick("red")
    assert said[0] == "Tied the violet kite to the red kite." and standing not in said, said
    expect(player.names("StaticText").count(standing), 1)

    # A retie changes no note, so its Undo and its Redo have the same words.
    for key in "zyz":
        player.press(key)
        expect(player.hear(), [standing])


def a_refusal_a_hint_and_a_solution_say_nothing_more(player):
    player.visit("/?puzzle=4")
    expect(player.pick("green"), ["That swing would bring the violet kite down in the rice."])
    player.press("h")
    expect(player.hear(), ["Swing the violet kite. You're 2 swings away."])
    player.pick("violet")
    praise = "3 of 3 stars A minor 7 in 2 swings, the fewest possible."
    expect(player.pick("green"), [praise])
    player.press("z")
    player.hear()
    player.press("y")
    expect(player.hear(), [praise])


def a_playback_says_nothing_more(player):
    player.visit("/?free=7")
    player.pick("red")
    player.press("Enter", on="[aria-label='Play it back']")
    said = player.hear()
    while len(said) < 2:
        time.sleep(0.2)
        said += player.hear()
    expect(said[0], "C pentatonic → C G A B♭ D")
    assert len(said) == 2 and said[1].startswith("There's no target."), said


def the_standing_waits_for_the_dialog_to_go(player):
    player.visit("/?puzzle=3")
    player.press("Enter", on="[aria-label=Puzzles]")
    player.press("Enter", on="[href='?puzzle=1']")
    expect(player.hear_standing(), ["0 swings. C minor. Missing B4, D5. Extra C4, E♭4."])


def the_target_is_already_the_new_one_when_next_focuses_it(player):
    for key, on in [("n", ".kite.red"), ("Enter", ".main.primary")]:
        player.visit("/?puzzle=1")
        player.pick("red")
        player.focus(on)

        # Holding the key down mustn't press the target too.
        player.key("keyDown", key)
        player.key("keyDown", key, is_repeat=True)
        player.key("keyUp", key)
        expect(player.hear_standing()[-1], "0 swings. E minor 7. Missing E♭4, B♭4. Extra E4, B4.")
        expect(player.tab.run("focused"), ["Target: E♭ major 7. E♭4, G4, B♭4, D5. Listen"])
        time.sleep(0.5)
        expect(player.tab.run("document.querySelectorAll('.lit').length"), 0)


def each_change_of_key_is_said_once(player):
    player.visit("/?puzzle=3")
    player.pick("red")
    player.press("Enter", on="[aria-label='Key down']")
    expect(player.hear(), ["Key −1. 1 swing. E♭ minor 7. Missing F5. Extra E♭4."])
    assert "Target: F♯ major 7. F♯4, B♭4, C♯5, F5. Listen" in player.names("button")

    # A solved puzzle has no standing, but its praise names the chord anew.
    player.pick("green")
    player.press("Enter", on="[aria-label='Key up']")
    expect(player.hear(), ["Original key.", "3 of 3 stars G major 7 in 2 swings, the fewest possible."])

    # Key up disables itself while it has the focus, and the keys still work.
    for _ in range(6):
        player.press("Enter")
    player.hear()
    player.press("z")
    expect(player.hear()[0], "1 swing. B♭ minor 7. Missing C6. Extra B♭4.")


def each_edit_is_said_once_with_its_verdict(player):
    player.visit("/?kites=13-17-20&knots=0-1&chord=6-9-13")
    player.press("Enter", on="[aria-label=Edit]")
    expect(player.hear_verdict(), ["Workshop. 3 kites, on G4, B4, D5. Target C4, E♭4, G4. Par 1."])
    switches = [node for node in player.tree() if node["role"]["value"] == "switch"]
    is_on = lambda node: {"name": "checked", "value": {"type": "tristate", "value": "true"}} in node["properties"]
    expect([len(switches), [node["name"]["value"] for node in switches if is_on(node)]], [30, ["C4", "E♭4", "G4"]])
    assert "the red kite, B4, 4 steps above the white kite, off target" in player.names("button")

    for on, said in [
        (".kite.red", "Chose the red kite. Par 1."),
        ("[aria-label=Down]", "Moved the red kite to B♭4. Out of reach."),
        ("[aria-label=C4]", "Turned C4 off. Out of reach."),
        ("[aria-label=Remove]", "Removed the red kite, and later colors closed up. Out of reach."),
    ]:
        player.press("Enter", on=on)
        expect(player.hear_verdict(), [said])

    # Remove has disabled itself while it had the focus, and the keys still work.
    player.press("z")
    expect(player.hear_verdict(), ["Undone. 3 kites, on G4, B♭4, D5. Target E♭4, G4. Out of reach."])
    player.press("Enter", on="[aria-label=Ideas]")
    player.press("Enter", on=".idea")
    expect(player.hear_verdict(), ["The target is C major. C4, E4, G4. Par 1."])


with open_tab(os.environ["SITE"], time_limit=300) as tab:
    player = Listener(tab)
    each_change_is_said_once_and_moves_no_focus(player)
    the_same_standing_is_said_again(player)
    a_refusal_a_hint_and_a_solution_say_nothing_more(player)
    a_playback_says_nothing_more(player)
    the_standing_waits_for_the_dialog_to_go(player)
    the_target_is_already_the_new_one_when_next_focuses_it(player)
    each_change_of_key_is_said_once(player)
    each_edit_is_said_once_with_its_verdict(player)
