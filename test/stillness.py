#!/usr/bin/env python3
"""Checks on the built page, scroll bars and all, that a last throw moves neither chart nor gauge."""
import sys
import unittest

sys.dont_write_bytecode = True
from support.chromium import BrowserTest
from support.pixels import Screen

# In the tall ones, the page may need its scroll bar only some of the time.
WINDOWS = [(width, 844) for width in [*range(320, 600, 14), *range(600, 1300, 29), 860]]
WINDOWS += [(1000, height) for height in range(700, 1100, 25)]


def places(screen):
    """The chart and the gauge's place in each window, measured from the top of the page."""
    found = {}
    for window in WINDOWS:
        screen.resize(*window)
        page, *boxes = screen.boxes(".page, .plot, .instruments")
        found[window] = [(box["x"], box["y"] - page["y"], box["width"], box["height"]) for box in boxes]
    return found


class Stillness(BrowserTest):
    def assert_holds_still(self, piece, steps):
        for has_touch in [False, True]:
            with Screen(self.browser, 1280) as screen:
                self.browser.call("Emulation.setTouchEmulationEnabled", screen.session, enabled=has_touch)
                self.assertEqual(screen.run("() => matchMedia('(pointer: coarse)').matches"), has_touch)

                # This takes away the instructions, and seats a singer.
                screen.set_up(41, 166, 90, 70)
                screen.throw_and_land()
                screen.click(piece)
                before = places(screen)
                for name, step in steps.items():
                    step(screen)
                    moved = [window for window, place in places(screen).items() if place != before[window]]
                    with self.subTest(name, has_touch=has_touch):
                        self.assertEqual(moved, [])

    def test_in_a_song(self):
        self.assert_holds_still("Boing", {
            "a throw": Screen.throw_and_land,
            "moving the listener": lambda screen: screen.set_up(40, 60, 100, 80),
            "the choir": lambda screen: screen.click("Together"),
        })

    def test_in_the_workshop(self):
        self.assert_holds_still("Write a song", {
            "a throw": Screen.throw_and_land,
            "moving the listener": lambda screen: screen.set_up(40, 60, 100, 80),
            "changing the square": lambda screen: screen.click("Remove awning 1"),
        })


unittest.main()
