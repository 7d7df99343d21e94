#!/usr/bin/env python3
"""Checks where the built page changes from one layout to another."""
import os
import sys

sys.dont_write_bytecode = True
from chromium import open_tab
from layout import set_window
from player import Player


def is_shown(player, selector):
    return player.tab.run(f"getComputedStyle($$(`{selector}`)[0]).display") != "none"


def is_beside(player, first, second):
    """If it isn't, the first has to be above the second."""
    a, b = player.box_of(first), player.box_of(second)
    assert a["right"] <= b["left"] or a["bottom"] <= b["top"], f"{first} doesn't come before {second}"
    return b["top"] < a["bottom"]


def the_layouts_begin_at_these_pixels_with_text_of_the_usual_size(player):
    player.visit("/?puzzle=1")
    for is_so, where, where_not in [
        (lambda: is_shown(player, "nav .words"), (1151, 800), (1150, 800)),
        (lambda: is_beside(player, "hgroup", ".chords"), (700, 800), (699, 800)),
        (lambda: is_beside(player, "footer [role=status]", ".count"), (700, 500), (700, 501)),
        (lambda: is_beside(player, "footer [role=status]", ".count"), (560, 400), (559, 400)),
    ]:
        set_window(player, where, 16)
        assert is_so(), where
        set_window(player, where_not, 16)
        assert not is_so(), where_not


def larger_text_narrows_the_bars_but_keeps_the_keys_and_the_streamers(player):
    for width, has_them in [(800, True), (700, True), (699, False)]:
        player.visit("/?puzzle=1")
        set_window(player, (width, 800), 24)
        assert not is_beside(player, "hgroup", ".chords"), width
        assert is_shown(player, ".streamer") == has_them, width
        player.click("[aria-label=Puzzles]")
        assert player.tab.run("new Set($$('.morning .tile').map(tile => tile.offsetLeft)).size") == 2, width
        player.click("[aria-label=Close]", "[aria-label=Help]")
        assert is_shown(player, ".help .keys") == has_them, width


with open_tab(os.environ["SITE"], time_limit=300) as tab:
    player = Player(tab)
    the_layouts_begin_at_these_pixels_with_text_of_the_usual_size(player)
    larger_text_narrows_the_bars_but_keeps_the_keys_and_the_streamers(player)
