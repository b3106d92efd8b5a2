#!/usr/bin/env python3
"""Checks from screenshots of the built page that what looks solid is what darts bounce on."""
import math
import os
import sys
import unittest

sys.dont_write_bytecode = True
from support.chromium import Browser
from support.pixels import Screen

SQUARE = "[aria-label='The square']"
ALL_BUT_THE_SQUARE = ".trail, .dart, .ring, .arrow, .listener, .thrower, .instructions, .moment-dot, .marker"


def in_meters(screen, points):
    box = screen.box(SQUARE)
    scale = 24 / box["width"]
    return [((x - box["x"]) * scale, 12 - (y - box["y"]) * scale) for x, y in points]


class Awnings(unittest.TestCase):
    @classmethod
    def setUpClass(cls):
        cls.browser = Browser(os.environ["SITE"])
        cls.addClassCleanup(cls.browser.close)
        cls.bare = {}
        for width in [390, 1280]:
            with Screen(cls.browser, width, "?dare=barrel_0.40.60.185.80") as screen:
                cls.bare[width] = screen.shoot(SQUARE, without=ALL_BUT_THE_SQUARE)

    def solid_in(self, screen, width):
        """The points that stand out, and wouldn't in a square with no awnings."""
        shot = screen.shoot(SQUARE, without=ALL_BUT_THE_SQUARE)
        return in_meters(screen, screen.differences(shot, self.bare[width]))

    def test_the_first_throw_is_seen_to_pass_under_the_first_awning(self):
        for width in self.bare:
            with self.subTest(width=width), Screen(self.browser, width) as screen:
                screen.throw_and_land()
                screen.look_at(0.76)
                dot = screen.box(".moment-dot")
                [(x, y)] = in_meters(screen, [(dot["x"] + dot["width"] / 2, dot["y"] + dot["height"] / 2)])
                self.assertEqual((round(x, 1), round(y, 1)), (5.6, 3.0))

                near = [point for point in self.solid_in(screen, width) if math.dist(point, (x, y)) < 0.5]
                in_line = [point for point in near if abs(point[0] - x) < 0.05]
                self.assertGreater(min(up for _, up in in_line), y, "the dart is inside the awning")
                hidden = set(in_line) & set(in_meters(screen, screen.painted(".moment-dot", SQUARE)))
                self.assertEqual(hidden, set(), "the dot hides the awning")


unittest.main()
