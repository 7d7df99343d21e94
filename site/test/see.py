#!/usr/bin/env python3
"""Looks at the built page's pixels, in light and dark themes, with and without forced colors."""
import itertools
import os
import sys

sys.dont_write_bytecode = True
from chromium import open_tab
from player import Player

# Each is a color scheme, and whether its colors are forced.
THEMES = list(itertools.product(["light", "dark"], [False, True]))

# Gives the luminance of each pixel in some boxes of a screenshot, row by row.
LUMINANCES = """async (png, boxes) => {
  const picture = await createImageBitmap(new Blob([Uint8Array.from(atob(png), it => it.charCodeAt(0))]))
  const canvas = new OffscreenCanvas(picture.width, picture.height).getContext("2d", { willReadFrequently: true })
  canvas.drawImage(picture, 0, 0)
  const linear = byte => byte <= 10 ? byte / 3294.6 : ((byte / 255 + 0.055) / 1.055) ** 2.4
  return boxes.map(box => {
    const sides = [box.x, box.y, box.width, box.height].map(it => Math.round(it * devicePixelRatio))
    const { data, width, height } = canvas.getImageData(...sides)
    const at = i => 0.2126 * linear(data[i]) + 0.7152 * linear(data[i + 1]) + 0.0722 * linear(data[i + 2])
    const row = y => Array.from({ length: width }, (_, x) => +at(4 * (y * width + x)).toFixed(3))
    return Array.from({ length: height }, (_, y) => row(y))
  })
}"""


def look_at(player, boxes):
    """`boxes` is a script that lists them. They have to be in the window."""
    player.mouse("Moved", (0, 0))
    player.tab.run("document.getAnimations().forEach(it => it.cancel())")
    png = player.tab.call("Page.captureScreenshot", optimizeForSpeed=True)["data"]
    return player.tab.run(f"({LUMINANCES})('{png}', {boxes})")


def ink_in(rows, contrast):
    """The pixels that have this much contrast with the background, which is most of the box."""
    shades = sorted(shade for row in rows for shade in row)
    behind = shades[len(shades) // 2] + 0.05
    ratio = lambda shade: max((shade + 0.05) / behind, behind / (shade + 0.05))
    return [(x, y) for y, row in enumerate(rows) for x, shade in enumerate(row) if ratio(shade) >= contrast]


def is_solid(rows):
    """This goes by shape alone, so even a faint star is solid if its middle is filled."""
    ink = ink_in(rows, contrast=1.2)
    assert ink, "a star can't be seen"
    return tuple(round(sum(along) / len(ink)) for along in zip(*ink)) in ink


def stars_seen(player, place):
    """How many solid stars each row of three has."""
    boxes = f"$$('{place} .stars > *').map(star => star.getBoundingClientRect())"
    solid = [is_solid(rows) for rows in look_at(player, boxes)]
    return [sum(solid[first : first + 3]) for first in range(0, len(solid), 3)]


def one_star_looks_like_one_in_high_contrast(player):
    for scheme in ["dark", "light"]:
        player.set_theme(scheme, is_forced=True)
        player.visit("/?puzzle=1", (900, 900), sharpness=2)
        player.pick("green green green green red")
        assert stars_seen(player, "footer") == [1], scheme
        player.click(".main.primary", "[aria-label=Puzzles]")
        assert player.text(".title") == "2. Only in part"
        assert stars_seen(player, ".tile") == [1] + [0] * 15, scheme
        player.click(".tile")
        player.pick("green green red")
        assert stars_seen(player, "footer") == [2], scheme


def the_solid_stars_are_those_that_were_earned(player):
    for theme in THEMES:
        player.set_theme(*theme)
        player.visit("/?puzzle=1", (900, 900), sharpness=2)
        for stars, swings in [(1, "green green green green red"), (2, "green green red"), (3, "red")]:
            player.pick(swings)
            assert stars_seen(player, "footer") == [stars], theme

            # The open puzzle's tile has colors of its own, and the first test sees it when it isn't open.
            player.click("[aria-label=Puzzles]")
            assert stars_seen(player, ".tile") == [stars] + [0] * 15, theme
            player.click("[aria-label=Close]", "[aria-label='Start over']")


# Each icon and each line of words on some buttons, with the button's name.
MARKS = """$$(`%s`).flatMap(button => {
  const boxes = [...button.querySelectorAll("svg")].map(icon => icon.getBoundingClientRect())
  const texts = document.createTreeWalker(button, NodeFilter.SHOW_TEXT), range = new Range()
  while (texts.nextNode()) {
    range.selectNode(texts.currentNode)
    if (texts.currentNode.data.trim()) boxes.push(...range.getClientRects())
  }
  const name = button.ariaLabel ?? button.textContent
  return boxes.filter(box => box.width && box.bottom <= innerHeight).map(box => ({ ...box.toJSON(), name }))
})"""


def faint_buttons(player, selector):
    """Those with an icon or words that have under 3 to 1 of contrast with what's right behind them."""
    marks = player.tab.run(MARKS % selector)
    assert marks, f"there's no {selector}"
    looks = zip(marks, look_at(player, MARKS % selector))
    return [mark["name"] for mark, rows in looks if len(ink_in(rows, 3)) < 0.03 * len(rows) * len(rows[0])]


def the_top_bars_icons_stand_out_in_high_contrast(player):
    for case in itertools.product(["light", "dark"], [1, 16], [(1100, 700), (390, 800)]):
        scheme, number, window = case
        player.set_theme(scheme, is_forced=True)
        player.visit(f"/?puzzle={number}", window, sharpness=2)
        faint = faint_buttons(player, "nav button")
        assert not faint, (faint, case)


def every_button_stands_out_in_every_theme_at_every_hour(player):
    places = ["?puzzle=1", "?puzzle=5", "?puzzle=9", "?puzzle=16", "?workshop"]
    for case in itertools.product(THEMES, places, [(1280, 720), (667, 375)]):
        (scheme, is_forced), place, window = case
        player.set_theme(scheme, is_forced)
        player.visit(f"/{place}", window)

        # Without forced colors, a button that's unavailable is meant to fade.
        faint = faint_buttons(player, "button" if is_forced else "button:enabled")
        player.tab.run("$$('.retie')[0].click()")
        player.settle()
        faint += faint_buttons(player, ".retie")
        assert not faint, (faint, case)


def so_does_every_button_in_a_dialog(player):
    for theme in THEMES:
        player.set_theme(*theme)
        player.visit("/?workshop", (900, 900))
        player.click("[aria-label=Ideas]")
        player.wait_until("$$('.idea').length")
        faint = faint_buttons(player, "dialog button")
        player.click(".idea")
        player.tab.visit("/?kites=18-30-18&knots=0-1&chord=6-18")
        player.wait_until("$$('.kite').length")
        for label in ["Edit", "Puzzles"]:
            player.click(f"[aria-label={label}]")
            faint += faint_buttons(player, "dialog button, dialog a strong")
            player.press("Escape")
        assert not faint, (faint, theme)


with open_tab(os.environ["SITE"], time_limit=300) as tab:
    player = Player(tab)
    one_star_looks_like_one_in_high_contrast(player)
    the_solid_stars_are_those_that_were_earned(player)
    the_top_bars_icons_stand_out_in_high_contrast(player)
    every_button_stands_out_in_every_theme_at_every_hour(player)
    so_does_every_button_in_a_dialog(player)
