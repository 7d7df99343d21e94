#!/usr/bin/env python3
"""Handles the built page with Chromium's own mouse and keys, in ways that page tests can't."""
import itertools
import os
import random
import sys

sys.dont_write_bytecode = True
from chromium import open_tab

BUTTON_BITS = {"none": 0, "left": 1, "right": 2, "middle": 4}
KEY_CODES = {
    "Alt": 18, "Control": 17, "Meta": 91, "Shift": 16, "CapsLock": 20, "Escape": 27,
    "Tab": 9, "Enter": 13, "ArrowUp": 38, " ": 32, "h": 72, "t": 84,
}


class Player:
    def __init__(self, tab):
        self.tab = tab

        # This has the kites go straight to their rungs.
        less_motion = {"name": "prefers-reduced-motion", "value": "reduce"}
        tab.call("Emulation.setEmulatedMedia", features=[less_motion])

    def visit(self, address, window=(1280, 800)):
        """Opens the page as a first visit would."""
        self.tab.call("Storage.clearDataForOrigin", origin=self.tab.site, storageTypes="all")
        size = {"width": window[0], "height": window[1], "deviceScaleFactor": 1, "mobile": False}
        self.tab.call("Emulation.setDeviceMetricsOverride", **size)
        self.tab.visit(address)
        self.wait_until("document.querySelector('.kite')")

    def settle(self):
        self.tab.run("(async () => { for (const _ of 'four') await new Promise(requestAnimationFrame) })()")

    def wait_until(self, condition, case=""):
        for _ in range(150):
            self.settle()
            if self.tab.run(f"Boolean({condition})"):
                return
        raise AssertionError(f"this never came true: {condition} {case}")

    def text(self, selector):
        return self.tab.run(f"$$(`{selector}`).map(it => it.textContent).join(' ')")

    def middle_of(self, selector):
        box = self.tab.run(f"$$(`{selector}`)[0].getBoundingClientRect().toJSON()")
        return box["x"] + box["width"] / 2, box["y"] + box["height"] / 2

    def mouse(self, kind, place, button="none"):
        held = 0 if kind == "Released" else BUTTON_BITS[button]
        force = 0.5 if held else 0  # This is what a real mouse reports.
        event = {"button": button, "buttons": held, "force": force, "clickCount": int(kind != "Moved")}
        self.tab.call("Input.dispatchMouseEvent", type=f"mouse{kind}", x=place[0], y=place[1], **event)

    def click_at(self, place):
        self.mouse("Moved", place)
        self.mouse("Pressed", place, "left")
        self.mouse("Released", place, "left")
        self.settle()

    def click(self, *selectors):
        for selector in selectors:
            self.click_at(self.middle_of(selector))

    def press(self, key):
        for kind in ["keyDown", "keyUp"]:
            self.tab.call("Input.dispatchKeyEvent", type=kind, key=key, windowsVirtualKeyCode=KEY_CODES[key])
        self.settle()

    def pick(self, colors):
        self.click(*(f".kite.{color} .note" for color in colors.split()))


# Each way that the green kite might be moved, in pixels, and whether that asks for a swing.
PATHS = {
    "held still": ([], True),
    "wobbled": ([(4, -4), (-3, 5)], True),
    "pulled across": ([(0, -150)], True),
    "pulled across at a slant": ([(-200, -150)], True),
    "pulled a little": ([(0, -20)], False),
    "pulled the wrong way": ([(0, 100)], False),
    "pulled across and back": ([(0, -150), (0, 0)], False),
    "slid left": ([(-200, 0)], False),
    "slid right and back": ([(80, 3), (0, 0)], False),
}


def only_a_tap_or_a_drag_across_swings_a_kite(player):
    player.visit("/?puzzle=1")
    x, y = player.middle_of(".kite.green .note")
    for case in itertools.product(["left", "right", "middle"], PATHS, ["released", "lost", "Escape"]):
        button, name, ending = case
        path, is_asking = PATHS[name]
        place = (x, y)
        player.mouse("Moved", place)
        player.mouse("Pressed", place, button)
        for right, down in path:
            place = (x + right, y + down)
            player.mouse("Moved", place, button)

        if ending == "Escape":
            player.press("Escape")
        if ending != "lost":
            player.mouse("Released", place, button)

        # Whatever happened, it's over, and a click on the empty sky changes nothing.
        player.click_at((400, 200))
        swings = is_asking and button == "left" and ending == "released"
        assert player.text(".count strong") == ("1 swing" if swings else "0 swings"), case
        if swings:
            player.click("[aria-label=Undo]")
        assert player.middle_of(".kite.green .note") == (x, y), case


def a_drag_ends_if_its_release_is_never_heard(player):
    player.visit("/?puzzle=1")
    x, y = player.middle_of(".kite.green .note")

    # A context menu swallows the release, so the page next hears a move with no button down.
    player.mouse("Pressed", (x, y), "left")
    player.mouse("Moved", (x - 100, y - 150))
    player.settle()
    assert player.middle_of(".kite.green .note") == (x, y), "the kite is stuck to the pointer"
    player.click_at((400, 200))
    assert player.text(".count strong") == "0 swings", "a click on the empty sky swung a kite"


# Finds a point where one kite is seen, and is the nearer, but another would get the tap.
STOLEN_TAP = """(() => {
  const isSeen = shape => getComputedStyle(shape).fill != "rgba(0, 0, 0, 0)"
  const distance = (kite, x) => Math.abs(kite.getScreenCTM().e - x)
  const boxes = $$(".kite").map(kite => kite.getBoundingClientRect())
  const holds = (box, x, y) => box.left <= x && x <= box.right && box.top <= y && y <= box.bottom
  for (const kite of $$(".kite")) {
    const box = kite.getBoundingClientRect()
    for (let x = box.left; x < box.right; x += 4) {
      for (let y = box.top; y < box.bottom; y += 4) {
        if (boxes.filter(other => holds(other, x, y)).length < 2) continue
        const shapes = document.elementsFromPoint(x, y).filter(shape => shape.closest(".kite"))
        if (shapes.find(isSeen)?.closest(".kite") != kite) continue
        const tapped = shapes[0].closest(".kite")
        if (distance(tapped, x) > distance(kite, x) + 1) return [kite.ariaLabel, tapped.ariaLabel]
      }
    }
  }
})()"""


def a_tap_goes_to_the_kite_that_is_seen_there(player):
    rng = random.Random(1)
    for window in [(320, 568), (390, 800), (667, 375), (700, 900)]:
        for address in ["/?puzzle=15", "/?puzzle=16", "/?free=8"]:
            player.visit(address, window)
            for _ in range(8):
                player.tab.run(f"$$('.kite').at({rng.randrange(-4, 3)}).focus()")
                player.press("Enter")
                stolen = player.tab.run(STOLEN_TAP)
                assert not stolen, f"at {window}, a tap on {stolen[0]} goes to {stolen[1]}"


def the_invitation_outlasts_alt_tab(player):
    player.visit("/?puzzle=1")
    player.press("Alt")
    assert player.text(".invitation") == "Hear the kites hum", "the invitation has gone"


def the_kites_are_drawn_humming_just_when_they_can_be_heard(player):
    is_heard = "window.audio?.state == 'running'"
    for key in KEY_CODES:
        player.visit("/?puzzle=1")
        player.tab.run("AudioContext = class extends AudioContext { constructor() { window.audio = super() } }")
        player.press(key)
        player.wait_until(f"$$('.hum').length == ({is_heard} ? 3 : 0)", case=key)
        player.wait_until(f"$$('.invitation').length == ({is_heard} ? 0 : 1)", case=key)

        # Whatever came first, a click starts the sound.
        player.click_at((400, 200))
        player.wait_until(f"{is_heard} && $$('.hum').length == 3", case=key)


def a_link_that_cannot_be_copied_is_opened(player):
    for refusal in [
        "navigator.clipboard.writeText = async () => { throw new DOMException('', 'NotAllowedError') }",
        "delete Navigator.prototype.clipboard",  # A site that's served without HTTPS has none.
    ]:
        player.visit("/?free=7")
        player.tab.run(f"{refusal}; document.execCommand = () => false")
        player.pick("red orange")
        player.click("[aria-label='Challenge a friend']")
        player.wait_until("location.search == '?challenge=7&chord=6-11-13-16-20'")
        assert "Send this page's address." in player.text(".toasts")

        player.tab.run("history.back()")
        player.wait_until("$$('.title')[0].textContent == 'Free flight'")
        assert player.text(".kite .note") == "G4 B♭4 D5 C4 F4", "the free flight was lost"


with open_tab(os.environ["SITE"], time_limit=300) as tab:
    select = "window.$$ = selector => [...document.querySelectorAll(selector)]"
    tab.call("Page.addScriptToEvaluateOnNewDocument", source=select)
    player = Player(tab)
    only_a_tap_or_a_drag_across_swings_a_kite(player)
    a_drag_ends_if_its_release_is_never_heard(player)
    the_kites_are_drawn_humming_just_when_they_can_be_heard(player)
    the_invitation_outlasts_alt_tab(player)
    a_tap_goes_to_the_kite_that_is_seen_there(player)
    a_link_that_cannot_be_copied_is_opened(player)
