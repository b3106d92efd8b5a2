#!/usr/bin/env python3
"""Dares a friend on the built page, in a Chromium that really refuses the clipboard."""
import sys
import unittest

sys.dont_write_bytecode = True
from support.chromium import BrowserTest, Tab


class Clipboard(BrowserTest):
    def assert_selects_the_link(self, tab):
        self.addCleanup(tab.close)
        tab.click("There and Back")
        tab.set_up(-17, 90, 115, 80)
        tab.click("Throw")
        link = tab.run("() => location.href") + "?dare=there_and_back.-17.90.115.80"
        for _ in range(2):
            tab.run("() => document.querySelector('#dare').focus()")
            self.browser.call("Input.dispatchKeyEvent", tab.session, type="keyDown", key="Enter", text="\r")
            self.browser.call("Input.dispatchKeyEvent", tab.session, type="keyUp", key="Enter")
            tab.wait_for("#dare-link:focus")

            # This also undoes the selection, so that the next press has to make it again.
            selected = tab.run("""() => {
              const field = document.activeElement
              const selected = field.value.slice(field.selectionStart, field.selectionEnd)
              field.setSelectionRange(3, 3)
              return selected
            }""")
            self.assertEqual(selected, link)
            self.assertNotIn("Link copied", tab.run("() => document.body.textContent"))

    def test_the_link_is_selected_when_permission_is_denied(self):
        tab = Tab(self.browser, "")
        for unsanitized in [False, True]:
            permission = {"name": "clipboard-write", "allowWithoutSanitization": unsanitized}
            self.browser.call("Browser.setPermission", permission=permission, setting="denied", **tab.context)
        self.assert_selects_the_link(tab)

    def test_the_link_is_selected_when_there_is_no_way_to_copy(self):
        # With no clipboard, as on plain http, Stet tries the older command.
        preamble = "delete Navigator.prototype.clipboard; document.execCommand = () => false"
        self.assert_selects_the_link(Tab(self.browser, preamble))


unittest.main()
