# Reviews

## 2027-01-09, of fd477e0

Three bugs, all small. None gives a wrong score or airspeed, and none loses anything. A throw is given as angle, speed, listener across and listener up.

**Tried,** on the built page in Chromium, with touch screens emulated and no real phone:

- The ticket's readings, and "Moment" by mouse, touch and keys. Windows from 320 to 1920 px wide, with a mouse and with touch.
- 120 dares in random squares, whose scores and readings all agreed with a separate model of the rules. In 60,000 of that model's flights, no dart crossed an awning.
- About 7,000 random clicks, drags and keys in two tabs, with keeping, deleting and reloading among them. Nothing panicked, and looking back changed nothing.
- A frozen tab, the Back button, storage that's full, refused or cut short, broken links, odd titles, a ninth song, and 48 voices, which start within a second. I didn't listen to the sound, or record it.

### Bugs

**1. On a touch screen, the page jumps as the workshop's gauge comes and goes.**

- Input: a touch screen of 390x844, which in Chromium needs touch emulation and not just a narrow window. Throw once in any song, press "Write a song", and throw. Then change the wind.
- Right: nothing moves. The ticket and README.md say that the coming and going of the gauge, slider and marks doesn't shift the rest of the page.
- Seen: the chart and everything under it drop 10 px at the throw, and jump back at the change of wind. That recurs with each change of the square and the next throw. The chart moved at all 18 sizes that I tried with touch, and at none with a mouse.
- A song's first throw does it too, at a few widths. In Boing, after a throw in another song, the chart drops 40 px with touch at 320 px and at 861 to 880 px, and 30 px with a mouse at 861 to 870 px.

**2. On a phone, the look-back dot can be far off the trail.**

- Input: a new browser, 390 px wide. Open the game and throw nothing. In that tab, go to `?dare=balcony_2_60-20-100-20_180-30-220-50.0.50.120.60`, keep it as "Mine", and throw 0°, 5.0 m/s, 12.0 m, 6.0 m. Press the browser's Back, choose "Mine", and move "Moment" to 1.16 s.
- Right: the dot is on the trail, where the dart meets the first awning, 2 m up. It is after a reload.
- Seen: it's 42 px lower, under the ground and outside the picture, among the first instructions, which are still showing. The gauge's figures are right.

**3. With storage full, a deleted song's singer stays in the save, and is reported for good.**

- Input: keep "Mine" and throw as in bug 2, which seats a singer. Fill the site's storage to the last character, under another key. Seat three singers in each of First Flight, Boing, Long Sigh and Hiccup, none of which can be saved. Delete "Mine", and reload.
- Right: README.md says that deleting a song takes its singers. That needs no room, since the stored choir only gets shorter. Losing the twelve unsaved singers is a settled limit, and isn't the bug.
- Seen: the page says that the song is gone, and that changes couldn't be saved. After the reload, its singer is still stored, and the choir's panel says "1 saved singer no longer earns a seat." That can't be dismissed, and stays after room is made and another singer is saved. With only six unsaved singers, the deletion worked.

### For the owner to decide

I saw each of these. They look deliberate, or could fairly be wanted.

- **Which register should the gauge name on the way down?** This is README.md's open question. At 0.40 s, First Flight's own throw reads 13.80 m/s and Squeak, where the ticket's list gives Head. I'd keep it, since it's what SPEC.md asks for and what's heard.
- **Should a built square be harder to lose?** "The usual square" replaces it and its last throw at one press, with no question and no undo. Moving a slider in an older tab that's on the workshop also stores that tab's square over it, by the rule that the last change wins.
- **Should the first throw of all move the page on a phone?** The instructions go as the gauge comes, and the chart rises 53 px. It did so before there was a gauge, but the ticket makes no exception.
- **Should a link that couldn't be copied go at the next throw or song?** "Link to your dare" still had First Flight's link after a throw in Boing, so a player could send the wrong dare.
- **Should titles that look blank, or like another's, be refused?** A zero-width space alone is accepted. So are "A Dare", and "First Flight" with two spaces, which the list shows with one.
