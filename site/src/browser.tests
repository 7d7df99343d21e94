// Tests in a real browser, with the real speaker.
import test_tabs { open_tab, wait }
import ./reading { pick, stars }

with test_tabs

test "Web Audio accepts everything that the flutes ask of it" {
  tab = open_tab("/")
  tab.click("Target: G major. Listen")
  wait(4s)
  pick(tab, ["white", "red"])
  tab.click("Mute")
  expect stars(tab) == 3
}
