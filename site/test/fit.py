#!/usr/bin/env python3
"""Checks that the built page fits its window, with larger text and on a short phone."""
import os
import pathlib
import random
import sys

sys.dont_write_bytecode = True
from chromium import open_tab
from player import Player

LINK = "?kites=6-13-9-16&knots=0-0-2&chord=3-6-10-13"


def stage(player, *steps):
    """Each step is an address to open or a selector to press. The sound stays off, so its button shows."""
    player.visit(f"/{steps[0]}")
    for step in steps[1:]:
        if step.startswith("?"):
            player.tab.visit(f"/{step}")
            player.wait_until("$$('.kite').length")
        else:
            player.tab.run(f"$$(`{step}`)[0].dispatchEvent(new MouseEvent('click', {{ bubbles: true }}))")
        player.wait_until("!$$('.pending').length")


def expect_no_fault(player, window, text_size, must_fit=False):
    player.tab.call("Page.setFontSizes", fontSizes={"standard": text_size})
    player.resize(window)
    player.settle()
    assert player.tab.run("getComputedStyle(document.body).fontSize") == f"{text_size}px"
    faults = player.tab.run(f"faults({str(must_fit).lower()})")
    assert not faults, f"{player.text('.title')}, at {window} with text of {text_size}: {faults}"


def larger_text_hides_no_button(player):
    for steps in [
        ["?puzzle=15", "[aria-label='Key up']"],
        [LINK],
        ["?free=7"],
        ["?workshop"],
        ["?puzzle=1", ".kite.red"],
        ["?workshop", "[aria-label=Add]", LINK, "[aria-label=Edit]"],
    ]:
        stage(player, *steps)
        expect_no_fault(player, (1280, 800), 32)
        expect_no_fault(player, (390, 800), 24)


SHORT_PHONES = [(568, 320), (667, 331), (844, 340)]


def play_fits_a_short_phone(player):
    for address in [*(f"?puzzle={number}" for number in range(1, 17)), LINK, "?free=7"]:
        stage(player, address)
        for window in SHORT_PHONES:
            expect_no_fault(player, window, 16, must_fit=True)


def swipe_up(player, place):
    """Returns how far that scrolled the page."""
    before = player.tab.run("scrollY")

    # The finger rests before it lifts, so that the page doesn't coast.
    player.touch(*((place[0], place[1] - pixels) for pixels in [0, 25, 50, 75, 100, 100, 100]))
    return player.tab.run("scrollY") - before


def a_swipe_brings_the_workshops_play_into_sight(player):
    for window in SHORT_PHONES:
        stage(player, "?workshop")
        expect_no_fault(player, window, 16)
        swipe_up(player, player.middle_of(".kite.green .note"))
        assert player.tab.run("scrollY") == 0 and player.text(".kite .note") == "G4 B4 C6", window
        player.tab.run("$$('[aria-label=Undo]')[0].click()")

        swipe_up(player, (window[0] / 2, 190))
        player.wait_until("$$('.main.primary')[0].getBoundingClientRect().bottom <= innerHeight", window)
        assert player.tab.run("$$('[aria-label=Undo]')[0].disabled"), "the swipe was an edit"


# Between them, these have the longest titles, chords' names, messages, counts and verdicts.
FULL_SKY = "?kites=13-17-20-24-10-6-15&knots=0-1-2-0-4-0&chord=4-6-9-11-13-16-20"
GAMES = [
    ["?puzzle=15", "[aria-label='Key down']"],
    ["?puzzle=5", "[aria-label='Key up']", ".retie", ".kite.green", ".kite.violet"],
    ["?puzzle=9", ".retie", ".kite.red", ".kite.green", *[".kite.red"] * 10, "[aria-label=Hint]"],
    ["?puzzle=1", *[".kite.green"] * 10, ".kite.red"],
    ["?challenge=7&chord=6-11-13-16-20", "[aria-label='Key up']"],
    ["?kites=15-18-21-25&knots=0-1-2&chord=5-9-12-15", "[aria-label='Key up']"],
    ["?kites=14-16-9-12-11-10-13&knots=0-0-0-0-0-0&chord=9-10-11-12-14-15", "[aria-label='Key down']"],
    ["?free=8", *[".kite.red"] * 5, "[aria-label='Play it back']"],
]
WORKSHOPS = [
    [FULL_SKY, "[aria-label=Edit]", "[aria-label=C6]"],
    ["?kites=18-30-18&knots=0-1&chord=6-18", "[aria-label=Edit]", "[aria-label=Up]", ".kite.green", *["[aria-label=Down]"] * 2],
]
DIALOGS = [
    ["?puzzle=1", "[aria-label=Puzzles]"],
    ["?puzzle=1", "[aria-label=Help]"],
    [FULL_SKY, "[aria-label=Edit]", "[aria-label=Ideas]"],
    ["?workshop", "[aria-label=Add]", LINK, "[aria-label=Edit]"],
]


def nothing_is_cut_off_or_covered_within_the_limits(player):
    rng = random.Random(2)
    for steps in GAMES + WORKSHOPS + DIALOGS:
        stage(player, *steps)
        for window, text_size in [((390, 320), 24), ((390, 800), 24), ((1280, 800), 32), ((1280, 1024), 32)]:
            expect_no_fault(player, window, text_size)
        for _ in range(10):
            width = rng.choice([rng.randint(390, 700), rng.randint(700, 1280), rng.randint(1280, 2000)])
            text_size = rng.randint(16, 32 if width >= 1280 else 24)
            expect_no_fault(player, (width, rng.randint(320, 1100)), text_size)


def play_never_scrolls_with_text_of_the_usual_size(player):
    rng = random.Random(3)
    for steps in GAMES:
        stage(player, *steps)
        drawn = [(rng.randint(568, most), rng.randint(320, 600)) for most in [800, 1600] * 4]

        # The layout changes just past 500 high, and at 700, 760 and 1151 wide.
        for window in [(568, 320), (568, 501), (700, 501), (760, 320), (1151, 320), (1151, 501), *drawn]:
            expect_no_fault(player, window, 16, must_fit=True)


# Whether a finger there would land on the picture, well clear of every kite.
IS_OPEN_SKY = """((x, y) => document.elementFromPoint(x, y).closest(".stage > svg") && $$(".kite").every(kite => {
  const box = kite.getBoundingClientRect()
  return x < box.left - 15 || x > box.right + 15 || y < box.top - 15 || y > box.bottom + 15
}))"""


def a_swipe_scrolls_a_tall_page_unless_it_begins_on_a_kite(player):
    rng = random.Random(4)
    for case in [("?workshop", (568, 320), 16), ("?workshop", (390, 800), 24), ("?puzzle=1", (390, 800), 24)]:
        address, window, text_size = case
        stage(player, address)
        expect_no_fault(player, window, text_size)
        sky = player.text(".kite .note, .target text, .count")
        on_the_ladder = player.middle_of(".ladder > g:nth-of-type(9) .rung")
        places = [(rng.randrange(window[0] - 20), rng.randrange(110, window[1])) for _ in range(40)]
        places = [place for place in places if player.tab.run(f"{IS_OPEN_SKY}{place}")]
        for place in [on_the_ladder, *places[:4]]:
            assert swipe_up(player, place) > 0, f"a swipe from {place} didn't scroll {case}"
            assert player.text(".kite .note, .target text, .count") == sky, case
            player.tab.run("scrollTo(0, 0)")
            player.settle()

        for part in [".kite.white .flute", ".kite.green .tips", ".kite.red .note"]:
            assert swipe_up(player, player.middle_of(part)) == 0, (part, case)
        assert player.text(".kite .note, .target text, .count") != sky, case


with open_tab(os.environ["SITE"], time_limit=300) as tab:
    tab.call("Page.addScriptToEvaluateOnNewDocument", source=pathlib.Path(__file__).with_name("faults.js").read_text())
    player = Player(tab)
    larger_text_hides_no_button(player)
    nothing_is_cut_off_or_covered_within_the_limits(player)
    play_fits_a_short_phone(player)
    a_swipe_brings_the_workshops_play_into_sight(player)
    play_never_scrolls_with_text_of_the_usual_size(player)
    a_swipe_scrolls_a_tall_page_unless_it_begins_on_a_kite(player)
