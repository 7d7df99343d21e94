#!/usr/bin/env python3
"""Checks that the built page's buttons stay in reach with larger text."""
import os
import random
import sys

sys.dont_write_bytecode = True
from chromium import open_tab
from layout import DIALOGS, GAMES, LINK, WORKSHOPS, expect_no_fault, stage
from player import Player


def larger_text_hides_no_button(player):
    for steps in [
        ["?puzzle=15", "[aria-label='Key up']"],
        [LINK],
        ["?free=7"],
        ["?workshop"],
        ["?puzzle=1", ".kite.red"],
        ["?workshop", "[aria-label=Add]", LINK, "[aria-label=Edit]"],
    ]:
        stage(player, *steps)
        expect_no_fault(player, (1280, 800), 32)
        expect_no_fault(player, (390, 800), 24)


def nothing_is_cut_off_or_covered_within_the_limits(player):
    rng = random.Random(2)
    for steps in GAMES + WORKSHOPS + DIALOGS:
        stage(player, *steps)
        corners = [((390, 320), 24), ((390, 800), 24), ((390, 1100), 16), ((1280, 800), 32), ((1280, 1024), 32)]
        for window, text_size in corners:
            expect_no_fault(player, window, text_size)
        for _ in range(10):
            width = rng.choice([rng.randint(390, 700), rng.randint(700, 1280), rng.randint(1280, 2000)])
            text_size = rng.randint(16, 32 if width >= 1280 else 24)
            expect_no_fault(player, (width, rng.randint(320, 1100)), text_size)


with open_tab(os.environ["SITE"], time_limit=300) as tab:
    player = Player(tab)
    larger_text_hides_no_button(player)
    nothing_is_cut_off_or_covered_within_the_limits(player)
