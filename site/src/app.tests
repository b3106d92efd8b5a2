import test_tabs { css, open_tab, wait }

with test_tabs

test "each song puts the thrower on its own perch" {
  tab = open_tab("/")
  expect tab.texts(css("h2")).first() == "First Flight"
  expect tab.attribute(css(".thrower"), "transform") == "translate(88 392) scale(1 1)"
  tab.click(css("[role=tab]", text: "Hiccup"))
  expect tab.texts(css("h2")).first() == "Hiccup"
  expect tab.attribute(css(".thrower"), "transform") == "translate(880 104) scale(-1 1)"
}

test "the browser's own audio plays the phrase and a throw without complaint" {
  tab = open_tab("/")
  tab.click("Hear the phrase")
  wait(200ms)
  tab.click("Throw")
  wait(2s)
  expect tab.count(css(".score")) == 1 and tab.browser_messages().is_empty()
}
