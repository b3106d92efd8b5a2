"""Finds what can be seen on the page, by comparing screenshots."""
from .chromium import Tab

# The contrast that WCAG asks of a graphic. What has less is taken for background.
PLAIN = 3.0

# The screen's pixels across each of the page's, so that a thin line fills some.
DENSITY = 2


class Screen(Tab):
    """The page in a window that's `width` wide. Its clock stands still, but for `advance`.

    `theme` is "light" or "dark" for forced colors.
    """

    def __init__(self, browser, width, query="", theme=None):
        super().__init__(browser, "window.now = 0; performance.now = () => window.now", query)
        self.resize(width, 900)
        browser.call("Emulation.setEmulatedMedia", self.session, features=[
            {"name": "prefers-reduced-motion", "value": "reduce"},
            {"name": "forced-colors", "value": "active" if theme else "none"},
            {"name": "prefers-color-scheme", "value": theme or "dark"}])

    def __enter__(self):
        return self

    def __exit__(self, *_):
        self.close()

    def resize(self, width, height):
        self.browser.call(
            "Emulation.setDeviceMetricsOverride", self.session,
            width=width, height=height, deviceScaleFactor=DENSITY, mobile=False)

    def advance(self, seconds):
        self.run("""async seconds => {
          window.now += 1000 * seconds
          for (let i = 0; i < 3; i++) await new Promise(requestAnimationFrame)
        }""", seconds)

    def throw_and_land(self):
        self.click("Throw")
        self.advance(7)

    def look_at(self, seconds):
        self.run("""tick => {
          const slider = document.querySelector("[aria-label=Moment]")
          slider.value = tick
          slider.dispatchEvent(new Event("input", { bubbles: true }))
        }""", round(50 * seconds))
        self.advance(0)

    def boxes(self, selector):
        return self.run("""selector =>
          [...document.querySelectorAll(selector)].map(it => it.getBoundingClientRect().toJSON())""", selector)

    def box(self, selector):
        return self.boxes(selector)[0]

    def shoot(self, frame, without=":not(*)"):
        """A picture of the element `frame`, with what matches `without` left out."""
        self.run("""without => {
          document.adoptedStyleSheets = [new CSSStyleSheet()]
          document.adoptedStyleSheets[0].insertRule(`${without} { opacity: 0 !important }`)

          // A dialog fades in by the real clock.
          for (const animation of document.getAnimations()) animation.finish()
        }""", without)
        box = self.box(frame)
        clip = {side: round(box[side]) for side in ["x", "y", "width", "height"]}
        return clip, self.browser.call("Page.captureScreenshot", self.session, clip={**clip, "scale": 1})["data"]

    def differences(self, shot, other):
        """The middle of each pixel that plainly differs between two pictures, in the page's pixels."""
        (clip, first), (other_clip, second) = shot, other
        assert clip == other_clip, (clip, other_clip)
        found = self.run("""async (pictures, plain) => {
          const linear = Array.from({ length: 256 }, (_, i) =>
            i <= 10 ? i / 255 / 12.92 : ((i / 255 + 0.055) / 1.055) ** 2.4)
          const [a, b] = await Promise.all(pictures.map(async picture => {
            const image = await createImageBitmap(new Blob([Uint8Array.from(atob(picture), c => c.charCodeAt(0))]))
            const canvas = new OffscreenCanvas(image.width, image.height).getContext("2d")
            canvas.drawImage(image, 0, 0)
            return canvas.getImageData(0, 0, image.width, image.height)
          }))
          const light = (data, i) =>
            0.05 + 0.2126 * linear[data[4 * i]] + 0.7152 * linear[data[4 * i + 1]] + 0.0722 * linear[data[4 * i + 2]]
          const found = [], first = a.data, second = b.data
          for (let i = 0; i < first.length / 4; i++) {
            const ratio = light(first, i) / light(second, i)
            if (Math.max(ratio, 1 / ratio) >= plain) found.push([i % a.width, Math.floor(i / a.width)])
          }
          return found
        }""", [first, second], PLAIN)
        return [(clip["x"] + (x + 0.5) / DENSITY, clip["y"] + (y + 0.5) / DENSITY) for x, y in found]

    def painted(self, selector, frame):
        """Where what matches `selector` stands out from what's behind it."""
        return self.differences(self.shoot(frame), self.shoot(frame, without=selector))
