#!/usr/bin/env python3
"""Checks from screenshots of the built page that it can be read in a high-contrast theme."""
import math
import sys
import unittest

sys.dont_write_bytecode = True
from support.chromium import BrowserTest
from support.pixels import Screen

THEMES = ["light", "dark"]
CHART = "[aria-label='Pitch chart']"

# With no words in it, one of these has only its colors to be seen by.
WORDLESS = "div:empty, span:empty"


class Contrast(BrowserTest):
    def stars_in(self, screen, frame):
        """How many of each three look earned. All have to be seen, and those are filled in."""
        painted = screen.painted(".stars", frame)
        filled = []
        for star in screen.boxes(f"{frame} .stars svg"):
            middle = (star["x"] + star["width"] / 2, star["y"] + star["height"] / 2)
            nearest = min((math.dist(middle, point) for point in painted), default=math.inf)
            self.assertLess(nearest, star["width"] / 2, "a star can't be seen")
            filled.append(nearest < 1)
        return [sum(filled[i:i + 3]) for i in range(0, len(filled), 3)]

    def test_just_the_earned_stars_look_earned(self):
        for theme in THEMES:
            with self.subTest(theme), Screen(self.browser, 1280, theme=theme) as screen:
                throws = [(40, 60, 185, 80), (-26, 91, 160, 40), (-26, 91, 130, 70), (-26, 91, 130, 40)]
                for earned, score in enumerate(["No match", "86% match", "96% match", "100% match"]):
                    screen.click("Boing")
                    screen.set_up(*throws[earned])
                    screen.throw_and_land()
                    self.assertEqual(screen.run("() => document.querySelector('.score').innerText"), score)
                    self.assertEqual(self.stars_in(screen, ".score"), [earned])
                    self.assertEqual(self.stars_in(screen, ".songs"), [0, earned, 0, 0, 0, 0, 0, 0])
                    screen.click("Hiccup")
                    self.assertEqual(self.stars_in(screen, ".songs"), [0, earned, 0, 0, 0, 0, 0, 0])

    def test_the_phrase_has_its_triangle_and_the_moment_its_line(self):
        for theme in THEMES:
            with self.subTest(theme), Screen(self.browser, 1280, theme=theme) as screen:
                screen.click("Boing")
                screen.throw_and_land()
                self.assertGreater(len(screen.painted(".bounce.of-phrase", ".plot")), 200)
                self.assertGreater(len(screen.painted(".moment-line", ".plot")), 600)

    def assert_every_mark_is_seen(self, screen, frame, marks):
        """Each element that matches `marks` has to stand out along at least half of its length."""
        names = screen.run("""marks => {
          for (const old of document.querySelectorAll("[data-mark]")) delete old.dataset.mark
          const drawn = [...document.querySelectorAll(marks)].filter(it => it.checkVisibility() && it.offsetWidth !== 0)
          return drawn.map((it, i) => {
            it.dataset.mark = i
            return `${it.localName} "${it.getAttribute("class")}" in "${it.parentNode.getAttribute("class")}"`
          })
        }""", f"{frame} :is({marks})")
        self.assertNotEqual(names, [])
        whole = screen.shoot(frame)
        for i, name in enumerate(names):
            mark = f"[data-mark='{i}']"
            box, painted = screen.box(mark), screen.differences(whole, screen.shoot(frame, without=mark))
            reach = max((max(places) - min(places) for places in zip(*painted)), default=0)
            with self.subTest(name):
                self.assertGreaterEqual(reach, max(box["width"], box["height"]) / 2)

    def test_every_mark_on_the_chart_is_seen(self):
        for theme in THEMES:
            with self.subTest(theme=theme), Screen(self.browser, 600, theme=theme) as screen:
                screen.click("Boing")

                # It cracks a little after the phrase does, so neither's dashes lie on the other's.
                screen.set_up(-26, 90, 150, 40)
                screen.throw_and_land()
                screen.set_up(-26, 90, 20, 80)
                screen.look_at(1.5)
                self.assert_every_mark_is_seen(screen, CHART, ".plot div, .plot svg :not(g)")
                screen.click("Together")
                screen.advance(0.3)
                self.assert_every_mark_is_seen(screen, CHART, ".plot div:not(.level, .second), .plot svg :not(g)")

    def test_so_is_every_mark_over_the_picture_and_in_the_help(self):
        for theme in THEMES:
            with self.subTest(theme=theme), Screen(self.browser, 600, theme=theme) as screen:
                screen.set_up(85, 180, 185, 80)
                screen.throw_and_land()
                for seconds in [0.3, 2.0]:
                    screen.look_at(seconds)
                    self.assert_every_mark_is_seen(screen, ".scene", WORDLESS)
                screen.click("How to play")
                self.assert_every_mark_is_seen(screen, ".ladder", WORDLESS)


unittest.main()
