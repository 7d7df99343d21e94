#!/usr/bin/env python3
"""Checks that the built page fits its window, with larger text and on a short phone."""
import os
import pathlib
import sys

sys.dont_write_bytecode = True
from chromium import open_tab
from player import Player

LINK = "?kites=6-13-9-16&knots=0-0-2&chord=3-6-10-13"


def stage(player, *steps):
    """Each step is an address to open or a selector to press. The sound stays off, so its button shows."""
    player.visit(f"/{steps[0]}")
    for step in steps[1:]:
        if step.startswith("?"):
            player.tab.visit(f"/{step}")
            player.wait_until("$$('.kite').length")
        else:
            player.tab.run(f"$$(`{step}`)[0].dispatchEvent(new MouseEvent('click', {{ bubbles: true }}))")
        player.wait_until("!$$('.pending').length")


def expect_no_fault(player, window, text_size, must_fit=False):
    player.tab.call("Page.setFontSizes", fontSizes={"standard": text_size})
    player.resize(window)
    player.settle()
    faults = player.tab.run(f"faults({str(must_fit).lower()})")
    assert not faults, f"{player.text('.title')}, at {window} with text of {text_size}: {faults}"


def larger_text_hides_no_button(player):
    for steps in [
        ["?puzzle=15", "[aria-label='Key up']"],
        [LINK],
        ["?free=7"],
        ["?workshop"],
        ["?puzzle=1", ".kite.red"],
        ["?workshop", "[aria-label=Add]", LINK, "[aria-label=Edit]"],
    ]:
        stage(player, *steps)
        expect_no_fault(player, (1280, 800), 32)
        expect_no_fault(player, (390, 800), 24)


with open_tab(os.environ["SITE"], time_limit=300) as tab:
    tab.call("Page.addScriptToEvaluateOnNewDocument", source=pathlib.Path(__file__).with_name("faults.js").read_text())
    player = Player(tab)
    larger_text_hides_no_button(player)
