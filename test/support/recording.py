"""Opens the page with a saved choir, and with its sound recorded."""
import json
import pathlib

from .chromium import Tab

RECORDER = (pathlib.Path(__file__).parent / "recorder.js").read_text()


def recorded_tab(browser, choir, kept=()):
    stored = {f"kept/{song['id']}": json.dumps(song) for song in kept}
    stored["choir"] = json.dumps({"entries": choir})
    return Tab(browser, f"{RECORDER}; Object.assign(localStorage, {json.dumps(stored)})")
