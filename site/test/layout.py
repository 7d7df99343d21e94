"""Puts the built page in a state, and checks that nothing there is cut off or covered."""
import pathlib

FAULTS = pathlib.Path(__file__).with_name("faults.js").read_text()

LINK = "?kites=6-13-9-16&knots=0-0-2&chord=3-6-10-13"

# Between them, these have the longest titles, chords' names, messages, counts and verdicts.
FULL_SKY = "?kites=13-17-20-24-10-6-15&knots=0-1-2-0-4-0&chord=4-6-9-11-13-16-20"
GAMES = [
    ["?puzzle=15", "[aria-label='Key down']"],
    ["?puzzle=5", "[aria-label='Key up']", ".retie", ".kite.green", ".kite.violet"],
    ["?puzzle=9", ".retie", ".kite.red", ".kite.green", *[".kite.red"] * 10, "[aria-label=Hint]"],
    ["?puzzle=1", *[".kite.green"] * 10, ".kite.red"],
    ["?challenge=7&chord=6-11-13-16-20", "[aria-label='Key up']"],
    ["?kites=15-18-21-25&knots=0-1-2&chord=5-9-12-15", "[aria-label='Key up']"],
    ["?kites=14-16-9-12-11-10-13&knots=0-0-0-0-0-0&chord=9-10-11-12-14-15", "[aria-label='Key down']"],
    ["?free=8", *[".kite.red"] * 5, "[aria-label='Play it back']"],
]
WORKSHOPS = [
    [FULL_SKY, "[aria-label=Edit]", "[aria-label=C6]"],
    ["?kites=18-30-18&knots=0-1&chord=6-18", "[aria-label=Edit]", "[aria-label=Up]", ".kite.green", *["[aria-label=Down]"] * 2],
]
DIALOGS = [
    ["?puzzle=1", "[aria-label=Puzzles]"],
    ["?puzzle=1", "[aria-label=Help]"],
    [FULL_SKY, "[aria-label=Edit]", "[aria-label=Ideas]"],
    ["?workshop", "[aria-label=Add]", LINK, "[aria-label=Edit]"],
]


def stage(player, *steps):
    """Each step is an address to open or a selector to press. The sound stays off, so its button shows."""
    player.visit(f"/{steps[0]}")
    for step in steps[1:]:
        if step.startswith("?"):
            player.tab.visit(f"/{step}")
            player.wait_until("$$('.kite').length")
        else:
            player.activate(step, as_person=False)
        player.wait_until("!$$('.pending').length")


def set_window(player, window, text_size):
    player.tab.call("Page.setFontSizes", fontSizes={"standard": text_size})
    player.resize(window)
    player.settle()
    assert player.tab.run("getComputedStyle(document.body).fontSize") == f"{text_size}px"


def expect_no_fault(player, window, text_size, must_fit=False):
    set_window(player, window, text_size)
    faults = player.tab.run(f"({FAULTS})({str(must_fit).lower()})")
    assert not faults, f"{player.text('.title')}, at {window} with text of {text_size}: {faults}"
