#!/usr/bin/env python3
"""Checks that play fits a short phone on its side, and that a swipe scrolls a page that doesn't fit."""
import os
import random
import sys

sys.dont_write_bytecode = True
from chromium import open_tab
from layout import GAMES, LINK, expect_no_fault, stage
from player import Player

SHORT_PHONES = [(568, 320), (667, 331), (844, 340)]


def play_fits_a_short_phone(player):
    for address in [*(f"?puzzle={number}" for number in range(1, 17)), LINK, "?free=7"]:
        stage(player, address)
        for window in SHORT_PHONES:
            expect_no_fault(player, window, 16, must_fit=True)


def play_never_scrolls_with_text_of_the_usual_size(player):
    rng = random.Random(3)
    for steps in GAMES:
        stage(player, *steps)
        drawn = [(rng.randint(568, most), rng.randint(320, 600)) for most in [800, 1600] * 4]

        # The layout changes just past 500 high, and at 700, 760 and 1151 wide.
        for window in [(568, 320), (568, 501), (700, 501), (760, 320), (1151, 320), (1151, 501), *drawn]:
            expect_no_fault(player, window, 16, must_fit=True)


def swipe_up(player, place):
    """Returns how far that scrolled the page."""
    before = player.tab.run("scrollY")

    # The finger rests before it lifts, so that the page doesn't coast.
    player.touch(*((place[0], place[1] - pixels) for pixels in [0, 25, 50, 75, 100, 100, 100]))
    return player.tab.run("scrollY") - before


def a_swipe_brings_the_workshops_play_into_sight(player):
    for window in SHORT_PHONES:
        stage(player, "?workshop")
        expect_no_fault(player, window, 16)
        swipe_up(player, player.middle_of(".kite.green .note"))
        assert player.tab.run("scrollY") == 0 and player.text(".kite .note") == "G4 B4 C6", window
        player.tab.run("$$('[aria-label=Undo]')[0].click()")

        swipe_up(player, (window[0] / 2, 190))
        player.wait_until("$$('.main.primary')[0].getBoundingClientRect().bottom <= innerHeight", window)
        assert player.tab.run("$$('[aria-label=Undo]')[0].disabled"), "the swipe was an edit"


# Whether a finger there would land on the picture, well clear of every kite.
IS_OPEN_SKY = """((x, y) => document.elementFromPoint(x, y).closest(".stage > svg") && $$(".kite").every(kite => {
  const box = kite.getBoundingClientRect()
  return x < box.left - 15 || x > box.right + 15 || y < box.top - 15 || y > box.bottom + 15
}))"""


def a_swipe_scrolls_a_tall_page_unless_it_begins_on_a_kite(player):
    rng = random.Random(4)
    for case in [("?workshop", (568, 320), 16), ("?workshop", (390, 800), 24), ("?puzzle=1", (390, 800), 24)]:
        address, window, text_size = case
        stage(player, address)
        expect_no_fault(player, window, text_size)
        sky = player.text(".kite .note, .target text, .count")
        on_the_ladder = player.middle_of(".ladder > g:nth-of-type(9) .rung")
        places = [(rng.randrange(window[0] - 20), rng.randrange(110, window[1])) for _ in range(40)]
        places = [place for place in places if player.tab.run(f"{IS_OPEN_SKY}{place}")]
        for place in [on_the_ladder, *places[:4]]:
            assert swipe_up(player, place) > 0, f"a swipe from {place} didn't scroll {case}"
            assert player.text(".kite .note, .target text, .count") == sky, case
            player.tab.run("scrollTo(0, 0)")
            player.settle()

        for part in [".kite.white .flute", ".kite.green .tips", ".kite.red .note"]:
            assert swipe_up(player, player.middle_of(part)) == 0, (part, case)
        assert player.text(".kite .note, .target text, .count") != sky, case


with open_tab(os.environ["SITE"], time_limit=300) as tab:
    player = Player(tab)
    play_fits_a_short_phone(player)
    play_never_scrolls_with_text_of_the_usual_size(player)
    a_swipe_brings_the_workshops_play_into_sight(player)
    a_swipe_scrolls_a_tall_page_unless_it_begins_on_a_kite(player)
