"""Works the built page with Chromium's own mouse, finger and keys, or as a screen reader does."""

BUTTON_BITS = {"none": 0, "left": 1, "right": 2, "middle": 4}
KEY_CODES = {
    "Alt": 18, "Control": 17, "Meta": 91, "Shift": 16, "CapsLock": 20, "Escape": 27,
    "Tab": 9, "Enter": 13, "ArrowUp": 38,
}

# A screen reader's click has no pointer. This waits for its target, and then for the page to act.
ACTIVATE = """async selector => {
  const nextFrame = () => new Promise(requestAnimationFrame)
  while (!$$(selector).length) await nextFrame()
  $$(selector)[0].dispatchEvent(new PointerEvent("click", { bubbles: true, cancelable: true }))
  await nextFrame()
  await nextFrame()
}"""


class Player:
    def __init__(self, tab, picks_by="mouse", has_motion=False):
        """Without motion, the kites go straight to their rungs."""
        self.tab, self.picks_by, self.has_motion = tab, picks_by, has_motion
        self.add_script("window.$$ = selector => [...document.querySelectorAll(selector)]")
        self.set_theme("light")

    def add_script(self, source):
        """This runs in each page that's visited, before the page's own script."""
        self.tab.call("Page.addScriptToEvaluateOnNewDocument", source=source)

    def set_theme(self, scheme, is_forced=False):
        features = {
            "prefers-reduced-motion": "no-preference" if self.has_motion else "reduce",
            "prefers-color-scheme": scheme,
            "forced-colors": "active" if is_forced else "none",
        }
        self.tab.call("Emulation.setEmulatedMedia", features=[{"name": k, "value": v} for k, v in features.items()])

    def resize(self, window, sharpness=1):
        size = {"width": window[0], "height": window[1], "deviceScaleFactor": sharpness, "mobile": False}
        self.tab.call("Emulation.setDeviceMetricsOverride", **size)

    def visit(self, address, window=(1280, 800), sharpness=1):
        """Opens the page as a first visit would."""
        self.tab.call("Storage.clearDataForOrigin", origin=self.tab.site, storageTypes="all")
        self.resize(window, sharpness)
        self.tab.visit(address)
        self.wait_until("document.querySelector('.kite')")

    def settle(self):
        self.tab.run("(async () => { for (const _ of 'four') await new Promise(requestAnimationFrame) })()")

    def wait_until(self, condition, case=""):
        for _ in range(150):
            self.settle()
            if self.tab.run(f"Boolean({condition})"):
                return
        raise AssertionError(f"this never came true: {condition} {case}")

    def text(self, selector):
        return self.tab.run(f"$$(`{selector}`).map(it => it.textContent).join(' ')")

    def box_of(self, selector):
        return self.tab.run(f"$$(`{selector}`)[0].getBoundingClientRect().toJSON()")

    def middle_of(self, selector):
        box = self.box_of(selector)
        return box["x"] + box["width"] / 2, box["y"] + box["height"] / 2

    def mouse(self, kind, place, button="none"):
        held = 0 if kind == "Released" else BUTTON_BITS[button]
        force = 0.5 if held else 0  # This is what a real mouse reports.
        event = {"button": button, "buttons": held, "force": force, "clickCount": int(kind != "Moved")}
        self.tab.call("Input.dispatchMouseEvent", type=f"mouse{kind}", x=place[0], y=place[1], **event)

    def click_at(self, place):
        self.mouse("Moved", place)
        self.mouse("Pressed", place, "left")
        self.mouse("Released", place, "left")
        self.settle()

    def click(self, *selectors):
        for selector in selectors:
            self.click_at(self.middle_of(selector))

    def activate(self, *selectors, as_person=True):
        """Clicks as a screen reader does. Only a person's click can start the sound."""
        for selector in selectors:
            self.tab.run(f"({ACTIVATE})(`{selector}`)", as_person)

    def focus(self, selector):
        self.tab.run(f"$$(`{selector}`)[0].focus()")

    def key(self, kind, key, is_repeat=False):
        code = KEY_CODES.get(key) or ord(key.upper())
        text = "\r" if key == "Enter" else "" if key in KEY_CODES else key
        event = {"key": key, "text": text, "windowsVirtualKeyCode": code, "autoRepeat": is_repeat}
        self.tab.call("Input.dispatchKeyEvent", type=f"key{kind}", **event)

    def press(self, key, on=None):
        if on:
            self.focus(on)
        self.key("Down", key)
        self.key("Up", key)
        self.settle()

    def touch(self, *places):
        """Puts a finger down, slides it through the other places, and lifts it."""
        for kind, points in [("Start", places[:1]), *(("Move", [it]) for it in places[1:]), ("End", [])]:
            points = [{"x": x, "y": y} for x, y in points]
            self.tab.call("Input.dispatchTouchEvent", type=f"touch{kind}", touchPoints=points)
            self.settle()

    def edit(self, link):
        """Puts a home-made puzzle in the workshop, and waits for its verdict."""
        self.visit(f"/{link}")
        self.click("[aria-label=Edit]")
        self.wait_until("$$('.verdict:not(.pending)').length")

    def pick(self, colors):
        pick_one = {
            "mouse": lambda kite: self.click(f"{kite} .note"),
            "keyboard": lambda kite: self.press("Enter", on=kite),
            "screen reader": self.activate,
        }[self.picks_by]
        for color in colors.split():
            pick_one(f".kite.{color}")
