#!/usr/bin/env python3
"""Records what the built page sends to the loudspeakers, and compares it with what the page draws."""
import itertools
import statistics
import sys
import unittest

sys.dont_write_bytecode = True
from support.chromium import BrowserTest
from support.recording import recorded_tab
from support.songs import SONGS, singer

CENTS = {"F4": 6500, "C5": 7200, "F5": 7700, "A5": 8100}

# Chromium's limiter holds the sound back by this many seconds, and the last echo by this many.
LATENCY = 0.006
ECHO = 0.211

SILENT = 0.001
AUDIBLE = 0.05


class Sound(BrowserTest):
    def open(self, choir=(), has_echoes=True):
        """The audio's clock is already at 1 s, so that a sound which ignores it comes out wrong."""
        self.tab = recorded_tab(self.browser, choir)
        self.addCleanup(self.tab.close)
        if not has_echoes:
            self.tab.run("recorder.dampEchoes")
        self.tab.run("recorder.runUntil", 1.0)

    def charted(self, curve):
        """Each stretch of a curve as (seconds, cents) pairs, read against the chart's own labels."""
        levels, second, stretches = self.tab.run("""curve => {
          const all = selector => [...document.querySelectorAll(selector)]
          return [
            all(".level").map(level => [level.textContent.split(" ").at(-1), parseFloat(level.style.top)]),
            parseFloat(all(".second").find(label => label.textContent === "1 s").style.left),
            all(`.plot ${curve} polyline`).map(line => [...line.points].map(point => [point.x, point.y])),
          ]
        }""", curve)
        (low, low_y), (high, high_y) = levels[0], levels[-1]
        scale = (CENTS[high] - CENTS[low]) / (high_y - low_y)
        return [[(x / second, CENTS[low] + (y - low_y) * scale) for x, y in line] for line in stretches]

    def peak(self, start, end):
        return max(self.tab.run("recorder.peaks", start, end))

    def assert_sings(self, stretches, start):
        """From `start` on, the recording is that curve and nothing else."""
        for stretch in stretches:
            # A crack or a bounce has no one pitch, so it's measured where the line is smooth.
            for i in range(2, len(stretch) - 3, 3):
                seconds, cents = stretch[i]
                if abs(stretch[i + 1][1] - stretch[i - 1][1]) > 100:
                    continue
                moment = start + LATENCY + seconds
                heard = self.tab.run("recorder.pitch", moment)
                self.assertAlmostEqual(heard, cents, delta=10, msg=f"at {seconds:.2f} s")
                self.assertGreater(self.tab.run("recorder.strength", moment, heard), AUDIBLE)

        end = start + LATENCY + stretches[-1][-1][0]
        self.assertGreater(self.peak(end - 0.02, end), AUDIBLE)
        self.assertLess(self.peak(end + 0.01, 12), SILENT)

    def test_each_phrase_is_heard_as_it_is_drawn(self):
        for title in SONGS:
            with self.subTest(title):
                self.open(has_echoes=False)
                self.tab.click(title)
                self.tab.click("Hear the phrase")
                self.tab.run("recorder.finish")
                self.assert_sings(self.charted(".phrase"), start=1.0)

    def test_a_throw_cuts_off_the_phrase_and_is_heard_as_it_is_drawn(self):
        self.open(has_echoes=False)
        self.tab.click("Encore")
        self.tab.click("Hear the phrase")
        self.tab.run("recorder.runUntil", 1.2)
        self.tab.click("Throw")
        self.tab.wait_for(".score")
        self.tab.run("recorder.finish")
        self.assert_sings(self.charted(".solo"), start=1.2)

    def test_with_its_echoes_each_phrase_is_still_centered_on_its_line(self):
        for title in SONGS:
            with self.subTest(title):
                self.open()
                self.tab.click(title)
                self.tab.click("Hear the phrase")
                self.tab.run("recorder.finish")
                points = [point for stretch in self.charted(".phrase") for point in stretch[2:-3:3]]
                errors = [self.tab.run("recorder.pitch", 1.0 + LATENCY + at) - cents for at, cents in points]
                self.assertLess(statistics.median(map(abs, errors)), 5)

    def test_the_echo_is_faint_and_brief(self):
        self.open()
        self.tab.click("Hear the phrase")
        self.tab.run("recorder.finish")
        end = 1.0 + LATENCY + self.charted(".phrase")[-1][-1][0]
        self.assertTrue(SILENT < self.peak(end + 0.01, 12) < self.peak(end - 0.1, end) / 2)
        self.assertLess(self.peak(end + ECHO + 0.01, 12), SILENT)

    def test_the_second_singer_comes_in_at_once_together_and_later_in_a_round(self):
        for button, entrance in [("Together", 1.0), ("In a round", 1.6)]:
            with self.subTest(button):
                self.open([singer("First Flight"), singer("Boing")])
                self.tab.click(button)
                self.tab.run("recorder.finish")

                # First Flight opens near 8425 cents and Boing near 7375, so each can be picked out.
                # The mix gives each of two voices half of a solo's power.
                audible = AUDIBLE / 2**0.5
                self.assertGreater(self.tab.run("recorder.strength", 1.04, 8425), audible)
                self.assertGreater(self.tab.run("recorder.strength", entrance + 0.04, 7375), audible)
                for tick in range(50, round(entrance * 50)):
                    self.assertLess(self.tab.run("recorder.strength", tick / 50, 7375), audible / 5)

    def assert_keeps_time(self, button, before_ms=0, after_ms=0):
        """Presses a button on a page that's busy just before its sound starts, or just after."""
        least, shown, most = self.tab.run("""async (label, before, after) => {
          const all = selector => [...document.querySelectorAll(selector)]
          const left = element => parseFloat(element.style.left)
          const stall = ms => { for (const end = performance.now() + ms; performance.now() < end;); }
          const frames = async count => { while (count--) await new Promise(requestAnimationFrame) }
          const start = AudioBufferSourceNode.prototype.start
          let started
          AudioBufferSourceNode.prototype.start = function (when) {
            stall(before)
            started = performance.now()
            start.call(this, when)
          }

          all("button").find(button => button.textContent.trim() === label).click()
          const pressed = performance.now()
          stall(after)
          await frames(2)
          const least = performance.now() - pressed
          await frames(3)
          const second = left(all(".second").find(label => label.textContent === "1 s"))
          return [least, 1000 * left(all(".playhead")[0]) / second, performance.now() - started]
        }""", button, before_ms, after_ms)

        # Both bounds are read from the clock, so they hold on any machine, but for some rounding.
        self.assertTrue(least - 2 <= shown <= most + 2, f"{shown:.0f} ms isn't {least:.0f} to {most:.0f}")

    def test_the_picture_waits_for_a_sound_that_is_slow_to_make(self):
        self.open([singer("Encore")])

        # While the phrase plays, the next frame is already asked for, and keeps its earlier time.
        # A full choir takes about 600 ms to synthesize on a phone.
        self.tab.click("Hear the phrase")
        self.assert_keeps_time("Together", before_ms=600)

    def test_every_show_is_drawn_at_the_moment_that_is_heard(self):
        buttons = ["Hear the phrase", "Throw", "Together", "In a round"]
        for button, interrupts, stall in itertools.product(buttons, [False, True], ["before_ms", "after_ms"]):
            with self.subTest(button, interrupts=interrupts, stall=stall):
                self.open([singer("Encore")])
                self.tab.click("Encore")
                self.tab.set_up(*SONGS["Encore"][1:])
                if interrupts:
                    self.tab.click("Hear the phrase")
                self.assert_keeps_time(button, **{stall: 200})
                self.doCleanups()

    def test_a_singer_is_louder_on_its_listeners_side(self):
        for title, side in [("Headwind", 0), ("Downstairs", 1)]:
            with self.subTest(title):
                self.open([singer(title)])
                self.tab.click("Together")
                self.tab.run("recorder.finish")
                peaks = self.tab.run("recorder.peaks", 1.0, 1.045)  # That's before the first echo.
                self.assertGreater(peaks[side], 1.05 * peaks[1 - side])

    def test_a_full_choir_is_heard_and_does_not_clip(self):
        self.open([singer(title, moved_by) for title in SONGS for moved_by in (-1, 0, 1)])
        self.assertEqual(self.tab.run("() => document.querySelector('.voices').textContent"), "24 voices")
        self.tab.click("Together")
        self.tab.run("recorder.finish")
        self.assertTrue(0.2 < self.peak(0, 12) < 1.0, self.peak(0, 12))

    def test_muting_ends_the_sound_within_a_tenth_of_a_second_but_for_its_echo(self):
        self.open()
        self.tab.click("Hear the phrase")
        self.tab.run("recorder.runUntil", 1.6)
        self.tab.click("Mute")
        self.tab.run("recorder.finish")
        self.assertGreater(self.peak(1.55, 1.6), AUDIBLE)
        self.assertLess(self.peak(1.7 + ECHO, 12), SILENT)

    def test_each_sound_wakes_audio_that_the_browser_has_suspended(self):
        self.open()
        for button in ["Hear the phrase", "Throw"]:
            self.tab.run("recorder.suspend")
            self.tab.click(button)
            self.assertTrue(self.tab.run("recorder.isAwake"))


unittest.main()
