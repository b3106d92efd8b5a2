#!/usr/bin/env python3
"""Records the loudest choirs that kept songs can make, on the built page."""
import itertools
import sys
import unittest

sys.dont_write_bytecode = True
from support.chromium import BrowserTest
from support.recording import recorded_tab
from support.songs import SONGS, USUAL_SQUARE, singer

TUNNEL = [(left, up, left + 50, up) for left in (35, 95, 155) for up in (17, 27)]


def copies(perch, wind, awnings, angle, speed, across, up):
    """Eight kept songs with one phrase, and their singers. Those are in step, which is the loudest."""
    spans = [{"left": {"across": a, "up": b}, "right": {"across": c, "up": d}} for a, b, c, d in awnings]
    throws = [
        {"aim": {"angle": angle, "speed": speed}, "listener": {"across": across, "up": up + higher}}
        for higher in range(3)]
    songs = [
        {"id": f"00000000-0000-7000-8000-00000000000{i}", "title": f"Copy {i}", "throw": throws[0],
         "square": {"perch": perch, "wind": wind, "spans": spans}}
        for i in range(8)]
    return songs, [{"song": song["id"], "throw": throw} for song in songs for throw in throws]


class Clipping(BrowserTest):
    def test_a_choir_with_eight_kept_songs_does_not_clip_even_if_they_are_all_alike(self):
        eight = [singer(title, moved_by) for title in SONGS for moved_by in (-1, 0, 1)]
        phrases = {
            "Boing again": copies("balcony", 0, USUAL_SQUARE, *SONGS["Boing"][1:]),
            "a rattle at the left ear": copies("barrel", -4, TUNNEL, 12, 180, 10, 22),
            "a rattle at the right ear": copies("barrel", 4, TUNNEL, -10, 180, 230, 22),
            "six seconds": copies("balcony", 2, [(60, 20, 100, 20), (180, 30, 220, 50)], 0, 50, 120, 60),
        }
        for (name, (kept, singers)), others in itertools.product(phrases.items(), [eight, []]):
            with self.subTest(name, others=len(others)):
                tab = recorded_tab(self.browser, others + singers, kept)
                self.addCleanup(tab.close)
                voices = tab.run("() => document.querySelector('.voices').textContent")
                self.assertEqual(voices, f"{len(others) + 24} voices")
                tab.click("Together")
                tab.run("recorder.finish")
                peak = max(tab.run("recorder.peaks", 0, 12))
                self.assertTrue(0.2 < peak < 1.0, peak)
                self.doCleanups()


unittest.main()
