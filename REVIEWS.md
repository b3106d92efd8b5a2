# Reviews

Nothing here is still open. Each bug has been fixed or is a limit in README.md, and the owner has settled the questions as the page was.

## 2027-01-09, of fd477e0

Three bugs, all small. None gives a wrong score or airspeed, and none loses anything. A throw is given as angle, speed, listener across and listener up.

**Tried,** on the built page in Chromium, with touch screens emulated and no real phone:

- The ticket's readings, and "Moment" by mouse, touch and keys. Windows from 320 to 1920 px wide, with a mouse and with touch.
- 120 dares in random squares, whose scores and readings all agreed with a separate model of the rules. In 60,000 of that model's flights, no dart crossed an awning.
- About 7,000 random clicks, drags and keys in two tabs, with keeping, deleting and reloading among them. Nothing panicked, and looking back changed nothing.
- A frozen tab, the Back button, storage that's full, refused or cut short, broken links, odd titles, a ninth song, and 48 voices, which start within a second. I didn't listen to the sound, or record it.

### Bugs

**1. On a touch screen, the page jumps as the workshop's gauge comes and goes.**

- Input: a touch screen of 390x844, which in Chromium needs touch emulation and not just a narrow window. Throw once in any song, press "Write a song", and throw. Then change the wind.
- Right: nothing moves. The ticket and README.md say that the coming and going of the gauge, slider and marks doesn't shift the rest of the page.
- Seen: the chart and everything under it drop 10 px at the throw, and jump back at the change of wind. That recurs with each change of the square and the next throw. The chart moved at all 18 sizes that I tried with touch, and at none with a mouse.
- A song's first throw does it too, at a few widths. In Boing, after a throw in another song, the chart drops 40 px with touch at 320 px and at 861 to 880 px, and 30 px with a mouse at 861 to 870 px.

**2. On a phone, the look-back dot can be far off the trail.**

- Input: a new browser, 390 px wide. Open the game and throw nothing. In that tab, go to `?dare=balcony_2_60-20-100-20_180-30-220-50.0.50.120.60`, keep it as "Mine", and throw 0°, 5.0 m/s, 12.0 m, 6.0 m. Press the browser's Back, choose "Mine", and move "Moment" to 1.16 s.
- Right: the dot is on the trail, where the dart meets the first awning, 2 m up. It is after a reload.
- Seen: it's 42 px lower, under the ground and outside the picture, among the first instructions, which are still showing. The gauge's figures are right.

**3. With storage full, a deleted song's singer stays in the save, and is reported for good.**

- Input: keep "Mine" and throw as in bug 2, which seats a singer. Fill the site's storage to the last character, under another key. Seat three singers in each of First Flight, Boing, Long Sigh and Hiccup, none of which can be saved. Delete "Mine", and reload.
- Right: README.md says that deleting a song takes its singers. That needs no room, since the stored choir only gets shorter. Losing the twelve unsaved singers is a settled limit, and isn't the bug.
- Seen: the page says that the song is gone, and that changes couldn't be saved. After the reload, its singer is still stored, and the choir's panel says "1 saved singer no longer earns a seat." That can't be dismissed, and stays after room is made and another singer is saved. With only six unsaved singers, the deletion worked.

### For the owner to decide

I saw each of these. They look deliberate, or could fairly be wanted.

- **Which register should the gauge name on the way down?** This is README.md's open question. At 0.40 s, First Flight's own throw reads 13.80 m/s and Squeak, where the ticket's list gives Head. I'd keep it, since it's what SPEC.md asks for and what's heard.
- **Should a built square be harder to lose?** "The usual square" replaces it and its last throw at one press, with no question and no undo. Moving a slider in an older tab that's on the workshop also stores that tab's square over it, by the rule that the last change wins.
- **Should the first throw of all move the page on a phone?** The instructions go as the gauge comes, and the chart rises 53 px. It did so before there was a gauge, but the ticket makes no exception.
- **Should a link that couldn't be copied go at the next throw or song?** "Link to your dare" still had First Flight's link after a throw in Boing, so a player could send the wrong dare.
- **Should titles that look blank, or like another's, be refused?** A zero-width space alone is accepted. So are "A Dare", and "First Flight" with two spaces, which the list shows with one.

## 2027-01-09, a second look, of aae0a72

The code is the same as above, and this looks where that review didn't. Three more small bugs. None gives a wrong percentage, airspeed or pitch, and none loses anything that's saved.

**Tried,** on the built page in Chromium, with touch, high contrast and text sizes emulated:

- The sound, recorded but not listened to. Six dares, among them one with 42 bounces and one with 36 cracks, kept within 10 cents of a separate model between cracks and bounces, and within 26 with the echoes. Nineteen part choirs didn't clip, together or in a round's first 12 s. Stopping or muting a round silences the voices still to come.
- A long sitting: 600 throws, and a 48-voice round started 15 times over. No audio nodes piled up, and the choir ran at 60 frames a second.
- The advice. In the model, 1,920 searches for the listener's place, made as the coach makes them, never gave up more than a point short of the best on a grid.
- Keys in dialogs and lists, typed numbers, drags that leave the picture or use two buttons, a phone held sideways, a save that's damaged twice, and no Web Audio. In 1,400 random actions, each slider's thumb agreed with its figure. (A script's own `input` event can leave a thumb behind once a song is kept. No mouse, finger or key did.)

### Bugs

**1. The game's very first throw is drawn going through an awning.**

- Input: in a new browser, press "Throw" in First Flight without moving anything. Then move "Moment" to 0.76 s.
- Right: the dart is seen to bounce or to miss. README.md says that awnings are solid and that no dart passes through one, and its only exception is another singer's awning in the choir.
- Seen: the dart enters the first awning's striped cloth near the top of its left end, flies inside it for about 1.5 m, and comes out underneath, with no bounce. At 0.76 s the dot is on the cloth, as it would be at a bounce. Long Sigh and the workshop start with the same flight, and in the model 1 to 2% of each song's aims do the like.
- It's the picture that's wrong. The flight clears the line that darts bounce on by 7 cm, and has to stay as it is for old saves and the ticket's case 2.

**2. In a high-contrast theme, stars that aren't earned look earned.**

- Input: turn on forced colors, light or dark, as Windows' contrast themes do. In a new browser, press "Throw" in Boing without moving anything.
- Right: no stars, since they come at 80%, 90% and 97%. A line marks the moment on the chart, and a triangle marks the phrase's bounce, as Boing's tip says.
- Seen: "No match" has three solid stars, just as "100% match" does, and so has each of the other songs in the list, never played. The moment's line has the background's color, and the triangles can't be seen.

**3. Deleting a song wipes the throw at the dare that it was kept from.**

- Input: open `?dare=balcony_2_60-20-100-20_180-30-220-50.0.50.120.60`, and throw 0°, 5.0 m/s, 12.5 m, 6.0 m, for 99%. Keep it as "Mine". "A Dare" still has that throw. In "Mine", delete the song.
- Right: the link's dare keeps its sliders and its throw. README.md says that deleting takes a song's singers and setup "and nothing else", and that a deleted song "doesn't replace a link's dare".
- Seen: there's one "A Dare", with the starting sliders and "Throw the dart to see how well it matches."

### For the owner to decide

I saw each of these. They look deliberate, or could fairly be wanted.

- **Should a link that has lost its last character be noticed?** `?dare=boing.-26.91.130.8` opens with no warning, and the throw that made it, with the listener 8.0 m up, scores 76%. Any height from 8.0 m reads as a tenth of itself, and 8.0 m is where the listener starts.
- **Should T throw while "Perch" has the focus?** Every choice there starts with "the", so T picks the next perch and clears the last throw. The focus is there just after a perch is chosen.
- **Should the sliders be longer?** README.md calls them finer than a drag, which with a mouse they aren't. At 1280 px, "Listener across" reaches 113 of its 221 places, and dragging the balloon reaches all. The arrow keys do too.
- **Should the page follow the browser's text size further?** At 24 px, which is Chromium's "Very large", the sliders are 56 px long and the page scrolls sideways, at 1280 px wide. It scrolls at 390 px too. At 32 px and 1280, the sliders have no length at all.
- **Should the coach say when a phrase skips a register?** At `?dare=encore.-80.54.75.75`, a throw at -79° and 5.4 m/s sings Chest, Head, Squeak. It's told "After Chest it has to crack up to Squeak. A fall or a bounce adds speed", though it got to Squeak, and no fall can skip Head.
