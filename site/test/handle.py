#!/usr/bin/env python3
"""Handles the built page with Chromium's own mouse and keys, in ways that page tests can't."""
import itertools
import os
import random
import sys
import time

sys.dont_write_bytecode = True
from chromium import open_tab
from player import KEY_CODES, Player

# Each way that the green kite might be moved, in pixels, and whether that asks for a swing.
PATHS = {
    "held still": ([], True),
    "wobbled": ([(4, -4), (-3, 5)], True),
    "pulled across": ([(0, -150)], True),
    "pulled across at a slant": ([(-200, -150)], True),
    "pulled a little": ([(0, -20)], False),
    "pulled the wrong way": ([(0, 100)], False),
    "pulled across and back": ([(0, -150), (0, 0)], False),
    "slid left": ([(-200, 0)], False),
    "slid right and back": ([(80, 3), (0, 0)], False),
}


def only_a_tap_or_a_drag_across_swings_a_kite(player):
    player.visit("/?puzzle=1")
    x, y = player.middle_of(".kite.green .note")
    for case in itertools.product(["left", "right", "middle"], PATHS, ["released", "lost", "Escape"]):
        button, name, ending = case
        path, is_asking = PATHS[name]
        place = (x, y)
        player.mouse("Moved", place)
        player.mouse("Pressed", place, button)
        for right, down in path:
            place = (x + right, y + down)
            player.mouse("Moved", place, button)

        if ending == "Escape":
            player.press("Escape")
        if ending != "lost":
            player.mouse("Released", place, button)

        # Whatever happened, it's over, and a click on the empty sky changes nothing.
        player.click_at((400, 200))
        swings = is_asking and button == "left" and ending == "released"
        assert player.text(".count strong") == ("1 swing" if swings else "0 swings"), case
        if swings:
            player.click("[aria-label=Undo]")
        assert player.middle_of(".kite.green .note") == (x, y), case


def a_drag_ends_if_its_release_is_never_heard(player):
    player.visit("/?puzzle=1")
    x, y = player.middle_of(".kite.green .note")

    # A context menu swallows the release, so the page next hears a move with no button down.
    player.mouse("Pressed", (x, y), "left")
    player.mouse("Moved", (x - 100, y - 150))
    player.settle()
    assert player.middle_of(".kite.green .note") == (x, y), "the kite is stuck to the pointer"
    player.click_at((400, 200))
    assert player.text(".count strong") == "0 swings", "a click on the empty sky swung a kite"


# Finds a point where one kite is seen, and is the nearer, but another would get the tap.
STOLEN_TAP = """(() => {
  const isSeen = shape => getComputedStyle(shape).fill != "rgba(0, 0, 0, 0)"
  const distance = (kite, x) => Math.abs(kite.getScreenCTM().e - x)
  const boxes = $$(".kite").map(kite => kite.getBoundingClientRect())
  const holds = (box, x, y) => box.left <= x && x <= box.right && box.top <= y && y <= box.bottom
  for (const kite of $$(".kite")) {
    const box = kite.getBoundingClientRect()
    for (let x = box.left; x < box.right; x += 4) {
      for (let y = box.top; y < box.bottom; y += 4) {
        if (boxes.filter(other => holds(other, x, y)).length < 2) continue
        const shapes = document.elementsFromPoint(x, y).filter(shape => shape.closest(".kite"))
        if (shapes.find(isSeen)?.closest(".kite") != kite) continue
        const tapped = shapes[0].closest(".kite")
        if (distance(tapped, x) > distance(kite, x) + 1) return [kite.ariaLabel, tapped.ariaLabel]
      }
    }
  }
})()"""


def a_tap_goes_to_the_kite_that_is_seen_there(player):
    rng = random.Random(1)
    for window in [(320, 568), (390, 800), (667, 375), (700, 900)]:
        for address in ["/?puzzle=15", "/?puzzle=16", "/?free=8"]:
            player.visit(address, window)
            for _ in range(8):
                player.tab.run(f"$$('.kite').at({rng.randrange(-4, 3)}).focus()")
                player.press("Enter")
                stolen = player.tab.run(STOLEN_TAP)
                assert not stolen, f"at {window}, a tap on {stolen[0]} goes to {stolen[1]}"


def the_invitation_outlasts_alt_tab(player):
    player.visit("/?puzzle=1")
    player.press("Alt")
    assert player.text(".invitation") == "Hear the kites hum", "the invitation has gone"


def the_kites_are_drawn_humming_just_when_they_can_be_heard(player):
    is_heard = "window.audio?.state == 'running'"
    for key in [*KEY_CODES, " ", "h", "t"]:
        player.visit("/?puzzle=1")
        player.tab.run("AudioContext = class extends AudioContext { constructor() { window.audio = super() } }")
        player.press(key)
        player.wait_until(f"$$('.hum').length == ({is_heard} ? 3 : 0)", case=key)
        player.wait_until(f"$$('.invitation').length == ({is_heard} ? 0 : 1)", case=key)

        # Whatever came first, a click starts the sound.
        player.click_at((400, 200))
        player.wait_until(f"{is_heard} && $$('.hum').length == 3", case=key)


def a_link_that_cannot_be_copied_is_opened(player):
    for refusal in [
        "navigator.clipboard.writeText = async () => { throw new DOMException('', 'NotAllowedError') }",
        "delete Navigator.prototype.clipboard",  # A site that's served without HTTPS has none.
    ]:
        player.visit("/?free=7")
        player.tab.run(f"{refusal}; document.execCommand = () => false")
        player.pick("red orange")
        player.click("[aria-label='Challenge a friend']")
        player.wait_until("location.search == '?challenge=7&chord=6-11-13-16-20'")
        assert "Send this page's address." in player.text(".toasts")

        player.tab.run("history.back()")
        player.wait_until("$$('.title')[0].textContent == 'Free flight'")
        assert player.text(".kite .note") == "G4 B♭4 D5 C4 F4", "the free flight was lost"


def a_workshop_link_that_cannot_be_copied_is_opened(player):
    link = "?kites=13-17-20&knots=0-1&chord=6-9-13"
    player.edit(link)
    player.tab.run("delete Navigator.prototype.clipboard; document.execCommand = () => false")
    player.click("[aria-label='Copy link']")
    player.wait_until(f"location.search == '{link}'")
    assert player.text(".title") == "A home-made puzzle"
    assert "Send this page's address." in player.text(".toasts")


def only_a_finished_drag_moves_a_workshop_kite(player):
    player.edit("?kites=13-17-20&knots=0-1&chord=6-9-13")
    x, y = player.middle_of(".kite.green .note")
    place = (x - 200, player.middle_of("[aria-label=F5]")[1])
    for case in itertools.product(["left", "right", "middle"], ["released", "lost", "Escape"]):
        button, ending = case
        player.mouse("Moved", (x, y))
        player.mouse("Pressed", (x, y), button)
        player.mouse("Moved", place, button)
        if ending == "Escape":
            player.press("Escape")
        if ending != "lost":
            player.mouse("Released", place, button)

        player.click_at((400, 200))
        moves = case == ("left", "released")
        assert player.text(".kite .note") == ("G4 B4 F5" if moves else "G4 B4 D5"), case
        if moves:
            player.click("[aria-label=Undo]")


def a_finger_drags_a_kite_and_presses_a_rung_on_a_phone(player):
    player.visit("/?workshop", (390, 800))
    x, y = player.middle_of(".kite.white .note")
    player.touch((x, y), (x, y + 40), (x, player.middle_of("[aria-label=G3]")[1]))
    assert player.text(".kite .note") == "G3 B4 D5"
    for note in ["G3", "A♭3", "C6"]:
        player.touch(player.middle_of(f"[aria-label='{note}']"))
    player.wait_until("$$('.target').length == 3")
    assert player.text(".target text") == "G3 A♭3 C6"


# The second has the most skies in reach that a random search found, which is 8,840.
FULL_SKIES = [
    "?kites=13-17-20-24-10-6-15&knots=0-1-2-0-4-0&chord=4-6-9-11-13-16-20",
    "?kites=22-16-25-20-24-17-24&knots=0-1-0-3-4-2&chord=16-17-20-22-24-25-26",
]


def a_verdict_and_the_ideas_come_within_a_second(player):
    for link in FULL_SKIES:
        player.edit(link)
        for act, is_done in [
            (lambda: player.press("ArrowUp"), "!$$('.pending').length"),
            (lambda: player.click("[aria-label=Ideas]"), "$$('.idea').length"),
        ]:
            began = time.monotonic()
            act()
            player.wait_until(is_done)
            assert time.monotonic() - began < 1, f"it took over a second until {is_done}, at {link}"


def a_drag_never_waits_for_its_verdict(player):
    player.edit(FULL_SKIES[0])

    # This holds back the worker's jobs, as a slow device would.
    player.tab.run("""
      window.held = []
      window.post = Worker.prototype.postMessage
      Worker.prototype.postMessage = function (...job) { held.push(() => post.apply(this, job)) }
    """)
    x, y = player.middle_of(".kite.pink .note")
    player.mouse("Pressed", (x, y), "left")
    for note in ["B4", "C5", "D5"]:
        place = (x, player.middle_of(f"[aria-label={note}]")[1])
        player.mouse("Moved", place, "left")
        player.wait_until(f"$$('.pink .note')[0].textContent == '{note}'")
        assert player.text(".verdict") == "Working it out…"
        assert player.tab.run("$$('.main.primary')[0].disabled"), "Play offers another sky's par"

    # The answer that then comes is for B4, and mustn't be taken for this sky's.
    player.mouse("Released", place, "left")
    player.tab.run("Worker.prototype.postMessage = post; held.forEach(send => send())")
    player.wait_until("!$$('.pending').length")
    verdict = player.text(".verdict")
    player.tab.visit("/?workshop")
    player.wait_until("$$('.verdict:not(.pending)').length")
    assert player.text(".verdict") == verdict


with open_tab(os.environ["SITE"], time_limit=300) as tab:
    player = Player(tab)
    only_a_tap_or_a_drag_across_swings_a_kite(player)
    a_drag_ends_if_its_release_is_never_heard(player)
    the_kites_are_drawn_humming_just_when_they_can_be_heard(player)
    the_invitation_outlasts_alt_tab(player)
    a_tap_goes_to_the_kite_that_is_seen_there(player)
    a_link_that_cannot_be_copied_is_opened(player)
    a_workshop_link_that_cannot_be_copied_is_opened(player)
    only_a_finished_drag_moves_a_workshop_kite(player)
    a_verdict_and_the_ideas_come_within_a_second(player)
    a_drag_never_waits_for_its_verdict(player)
    a_finger_drags_a_kite_and_presses_a_rung_on_a_phone(player)
