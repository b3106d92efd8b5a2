#!/usr/bin/env python3
"""Checks from screenshots of the built page that what looks solid is what darts bounce on."""
import itertools
import math
import random
import sys
import unittest

sys.dont_write_bytecode = True
from support.chromium import BrowserTest
from support.pixels import Screen
from support.songs import USUAL_SQUARE

SQUARE = "[aria-label='The square']"
ALL_BUT_THE_SQUARE = ".trail, .dart, .ring, .arrow, .listener, .thrower, .instructions, .moment-dot, .marker"

# How far from an awning's line something may look solid, in meters. It's about half the trail's
# width, and half a pixel on a phone.
LEEWAY = 0.06

# A song and an aim, when the dart meets the first awning, and 1 for its top or -1 for its underside.
BOUNCES = [("First Flight", (25, 100), 0.36, -1), ("Boing", (-26, 91), 0.64, 1)]


def in_meters(screen, points):
    box = screen.box(SQUARE)
    scale = 24 / box["width"]
    return [((x - box["x"]) * scale, 12 - (y - box["y"]) * scale) for x, y in points]


def dotted(screen):
    dot = screen.box(".moment-dot")
    return in_meters(screen, [(dot["x"] + dot["width"] / 2, dot["y"] + dot["height"] / 2)])[0]


def along(awning, share):
    left, left_up, right, right_up = (tenths / 10 for tenths in awning)
    return left + share * (right - left), left_up + share * (right_up - left_up)


def distance(point, awning):
    (x, y), (to_x, to_y) = along(awning, 0), along(awning, 1)
    share = ((point[0] - x) * (to_x - x) + (point[1] - y) * (to_y - y)) / math.dist((x, y), (to_x, to_y)) ** 2
    return math.dist(point, along(awning, min(max(share, 0), 1)))


def random_awnings(seed):
    """Three of any size, slope and height, side by side, by their ends in tenths of a meter."""
    chance = random.Random(seed)
    awnings = []
    for start in [35, 105, 175]:
        left, span, up = start + chance.randint(0, 10), chance.randint(20, 50), chance.randint(10, 80)
        awnings.append((left, up, left + span, min(max(up + chance.randint(-span, span), 10), 80)))
    return awnings


def link_to(awnings):
    return "?dare=barrel_0" + "".join("_" + "-".join(map(str, awning)) for awning in awnings) + ".40.60.185.80"


class Awnings(BrowserTest):
    @classmethod
    def setUpClass(cls):
        super().setUpClass()
        cls.bare = {}
        for width in [390, 1280]:
            with Screen(cls.browser, width, link_to([])) as screen:
                cls.bare[width] = screen.shoot(SQUARE, without=ALL_BUT_THE_SQUARE)

    def solid_in(self, screen, width):
        """The points that stand out, and wouldn't in a square with no awnings."""
        shot = screen.shoot(SQUARE, without=ALL_BUT_THE_SQUARE)
        return in_meters(screen, screen.differences(shot, self.bare[width]))

    def assert_just_the_lines_look_solid(self, screen, width, awnings):
        solid = self.solid_in(screen, width)
        furthest = max(min(distance(point, awning) for awning in awnings) for point in solid)
        self.assertLess(furthest, LEEWAY, "a dart can fly through something that looks solid")
        places = [along(awning, step / 20) for awning in awnings for step in range(21)]
        barest = max(min(math.dist(place, point) for point in solid) for place in places)
        self.assertLess(barest, 2 * LEEWAY, "a dart can bounce off nothing")

    def test_in_any_square_just_what_darts_bounce_on_looks_solid(self):
        extremes = [(35, 10, 85, 10), (95, 80, 145, 30), (150, 80, 200, 80), (215, 10, 235, 30)]
        for awnings in [USUAL_SQUARE, extremes, *map(random_awnings, range(4))]:
            for width in self.bare:
                with self.subTest(awnings, width=width), Screen(self.browser, width, link_to(awnings)) as screen:
                    self.assert_just_the_lines_look_solid(screen, width, awnings)

    def test_that_holds_while_an_awning_wobbles_from_a_hit_on_either_side(self):
        for song, aim, bounce, _ in BOUNCES:
            with self.subTest(song), Screen(self.browser, 1280) as screen:
                screen.click(song)
                screen.set_up(*aim, 130, 40)
                screen.click("Throw")
                for seconds in [bounce + 0.01, 0.1]:
                    screen.advance(seconds)
                    self.assert_just_the_lines_look_solid(screen, 1280, USUAL_SQUARE)

    def test_the_first_throw_is_seen_to_pass_under_the_first_awning(self):
        for width in self.bare:
            with self.subTest(width=width), Screen(self.browser, width) as screen:
                screen.throw_and_land()
                screen.look_at(0.76)
                x, y = dotted(screen)
                self.assertEqual((round(x, 1), round(y, 1)), (5.6, 3.0))

                near = [point for point in self.solid_in(screen, width) if math.dist(point, (x, y)) < 0.5]
                in_line = [point for point in near if abs(point[0] - x) < 0.05]
                self.assertGreater(min(up for _, up in in_line), y, "the dart is inside the awning")
                hidden = set(in_line) & set(in_meters(screen, screen.painted(".moment-dot", SQUARE)))
                self.assertEqual(hidden, set(), "the dot hides the awning")

    def test_a_bounce_that_is_looked_back_at_is_seen_on_its_own_side(self):
        for (song, aim, bounce, side), width in itertools.product(BOUNCES, self.bare):
            with self.subTest(song, width=width), Screen(self.browser, width) as screen:
                screen.click(song)
                screen.set_up(*aim, 130, 40)
                screen.throw_and_land()
                screen.look_at(bounce)
                x, y = dotted(screen)
                self.assertLess(distance((x, y), USUAL_SQUARE[0]), LEEWAY)
                burst = in_meters(screen, screen.painted(".burst", SQUARE))
                self.assertGreater(len(burst), 20)
                self.assertTrue(all(abs(across - x) < 0.7 and 0 < side * (up - y) < 0.7 for across, up in burst))


unittest.main()
