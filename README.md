# The Whistle's Flying Solo

A game in a web page. You hear a short sliding phrase, place a listener in a market square, and throw a whistling foam dart among the awnings so that it sings the phrase back. The page synthesizes all of its sound.

It's written in Stet, whose pages are experimental. It has only been tried in Chromium.

    stet run --watch      # serves it at http://127.0.0.1:8080, and needs Node 22.15 or later
    stet prove            # proves the claims
    stet test             # runs the tests, some of them in Chromium
    stet test --scripts   # also checks the built page in Chromium, and needs Python 3.10 or later
    stet release          # writes the site to site/dist

## How to play

1. **Hear the phrase.** It's drawn on the chart too, in the colors of its registers.
2. **Drag the balloon** to place the listener.
3. **Drag anywhere else to aim,** and let go to throw. Escape calls a drag off. The sliders do the same, a step at a time with the arrow keys, and `?` lists the keys.

Your solo is drawn over the phrase, with a line of advice, and **Moment** goes back through it to show the airspeed. Get the registers right with your aim first. Then move the balloon, and a dotted line shows how the same flight would sound there. **Hint** shows a path that works, and then where to listen.

There are eight songs. A match of 80% earns a star and a place in **the choir,** which replays your good throws together or in a round. **Dare a friend** copies a link that makes your last throw their phrase. If the browser won't copy it, it's shown in a field, ready to copy by hand.

**Write a song** opens the workshop. Drag an awning by its middle or by an end. Or tab to one of its handles, and the arrow keys move it by 0.1 m, or 1 m with Shift. The pencil beside it in the list takes both ends as numbers.

**Only an awning's bright, striped rail is solid.** Its dim cloth and its stall are scenery, which darts fly in front of. The cloth wobbles when the rail is hit, and the rail stays where darts meet it. A burst on the trail marks each bounce, on the side that was hit.

## The gauge, and looking back

**The gauge** is under the chart, in every song, on dares and in the workshop. It follows the player's dart as it flies, and gives:

- the time and the dart's airspeed, each to two decimal places
- the register that's sung, by name and in its color. That's Hum, or Chest from 6.5 m/s, Head from 10.5 and Squeak from 14.5, unless the whistle is still holding a higher one as it slows
- how far short of the next register up that speed is, except in Squeak.

**Looking back.** Once the flight is over or stopped, the slider "Moment" goes through the last throw in steps of 0.02 s, by mouse, touch or keyboard, and the gauge reads that moment. A line marks it on the chart, and a hollow dot on the trail, or the usual marker if it's above the picture. Both are in their place in the picture, whatever else is showing. Moving the slider makes no sound. It starts at the throw's last moment, and goes back there after a new throw, a change of song or a reload.

There's no gauge, slider or mark without a last throw, or while the phrase or the choir is playing. Their coming and going doesn't shift the rest of the page, and they can be read and used on a phone. The chart and the gauge's place hold still as a last throw comes and goes, at any width from 320 px, with touch or a mouse. The one exception is that the page may close up once, when the first instructions go.

**These must always hold:**

- The gauge reads the throw that was made, whatever the aim and the listener have been set to since.
- Looking back never changes a score, a singer or anything that's remembered.

## Songs of your own

**The workshop.** "Write a song" has the usual sliders, trail and chart, but no phrase, score or hint. It starts with the usual five awnings, the barrel and no wind, and a button brings those back. It's remembered, square included, as a song's setup is.

- The writer chooses a perch, and a wind in whole m/s, up to 4 either way.
- There may be up to six awnings, or none. Each can be added, removed, moved whole or moved by an end, by mouse, touch or keyboard alone. Escape calls a drag off.
- Ends lie on tenths of a meter, 3.5 to 23.5 m across and 1.0 to 8.0 m up. An awning spans 2.0 to 5.0 m across, and slopes 45° at most. No two come closer than 1.0 m anywhere. A change that breaks a limit is refused, with the reason.
- Changing the square clears the last throw.

**Keeping a song.** "Keep as a song" asks for a title, and makes the last throw's solo a phrase. On a dare, it keeps the dare's phrase and square.

- A title has 1 to 24 characters once trimmed, and differs from every other song's, ignoring case. The solo must last a second or more, and change register. A player keeps eight songs at most. A refusal gives its reason and loses nothing.
- The song is listed after the others, and opens with the starting sliders and no stars or singers. It then works as the eight do: hints, advice, stars, three seats and a remembered setup. Its square can't be changed.
- Kept songs outlast a reload and appear in every browser tab. One that can't be read stays in storage, is reported, and costs no other song anything. If a song can't be stored, the page says so.
- Deleting a kept song, after a confirmation, takes its singers and setup, and nothing else. A later song of that title inherits nothing. Any browser tab that's on it carries on with it as a dare, with the sliders unmoved. That's listed beside any other dares, even one with the same phrase.

**The choir.** Each singer flies in its own square, whose awnings are drawn while its dart is in the air. All 48 voices together don't clip.

**Dares.** "Dare a friend" works in the workshop and in kept songs. The link carries the square, and works in a browser that has never seen it. A link whose square breaks a limit is reported as unreadable. Opening a link keeps nothing. The eight songs' links have no square in them.

**The list of songs** stays usable with sixteen, and brings the chosen one into view.

**These must always hold:**

- A kept song's phrase never changes, and the throw that made it always scores 100%, here or through a link.
- No dart passes through an awning, in any square that can be built.
- Deleting a song changes no other song, and no dare that's already listed: each keeps its sliders, throw and hints.
- The eight songs, old saves and old links fly, sound and score as they did.

## What the owner has settled

**A song's setup outlasts a reload.**

- The browser remembers the chosen song, and each song's four sliders and last throw. They come back with that throw's trail, chart, score and advice. Hints start hidden.
- Coming back is silent, and seats nobody. Remembering a setup, or failing to, never adds, removes or changes a singer or a star.
- A drag is remembered when it's let go, so one that's called off leaves nothing behind.
- A dare's link opens on the dare. Nothing done at a dare is remembered, or changes what's remembered of its song.
- An open tab's sliders and chosen song never move because of another tab. A song is remembered as it is in the tab that changed it last, so that's what a reload shows in any tab. A change to one song never undoes another's.
- A song whose setup can't be read starts as new, with no notice, and costs no other song its own. If the browser won't store anything, the game still plays.

**A dart above the picture has a marker.** While a dart is higher than 12 m, a marker at the top edge shows how far across it is, in its register's color, with its height to the nearest meter. The choir's darts have them too, and "Hear the phrase" has none. A marker can be read on a phone, at either side of the square, and where the wind's sign is.

**The echoes stay,** though they aren't in the curve that's scored. In the eight phrases they take the measured pitch over 20 cents from the line at 3 of 1,068 ticks, and 26 at the most.

**In a high-contrast theme,** light or dark, earned stars are solid and the rest are hollow. The chart takes the theme's colors, and the picture keeps its own.

**A notice about a saved singer can't be dismissed.** It stays as long as its entry does.

**"The usual square" asks no question,** and can't be undone. A link that couldn't be copied stays through later throws and songs. A title may look blank, or like another's. While "Perch" has the focus, T chooses a perch and doesn't throw.

**A limit: in the choir, a dart can seem to cross another singer's awning.** The singers' squares share one picture, and each dart bounces only off its own awnings.

**A limit: a singer thrown seconds before the browser is killed may be lost.** In Chromium one was lost after 3 s and kept after 8 s. Two tabs that save within a few milliseconds can lose a singer too.

**A limit: nearly full storage may have no room for a new singer.** Setups and kept songs share that room. The page says that the save failed, and the singer is gone after a reload.

**A limit: with storage full, a deleted song's singer may stay in the save,** and be reported.

**A limit: a link that has lost its last digit may open as another dare.**

**A limit: with very large text, the page may scroll sideways and the sliders shrink.**

**A limit: the advice may be poor for a phrase that skips a register.**

## The rules, and what's proved

A *solo* is what a throw sings, and a *phrase* is what it has to match. Each has one *note* for every *tick* of 0.02 s. A *singer* is a throw that has a *seat* in the choir, and *the save* is the list of them that the browser keeps.

**The proofs are mostly about the rules, and not the page around them.** In every row, it's only tested that the page gives a rule the right throw, song and square, shows its answer, and gets it into and out of the browser's storage. Nor do the proofs rule out an error that stops a rule before it answers.

| Rule | Proved | Only tested |
|-|-|-|
| The whistle is always in exactly one of four registers, and airspeed chooses it | Each note of a solo has one register, chosen by the dart's speed through the air and the register just before. It jumps to a higher one exactly at 6.5, 10.5 or 14.5 m/s. Moving the listener never changes it | That the dart's velocity agrees with how it moves from tick to tick |
| It drops back at a lower speed than it jumped | It holds those registers until it's below 5, 9 or 13 m/s. Right after a crack, a change of less than 1.5 m/s can't crack it back | |
| Motion toward or away from the listener bends the pitch | Each note of a solo is its register's pitch, plus 20 cents for each m/s of the dart's speed toward the listener, and nothing else | Each register's own pitch. That this speed really is how fast the dart gets nearer, and not, say, further away: the proof uses the same formula as the code |
| Sound and score use the same pitch curve | Each voice is synthesized from its own solo's notes, and lasts exactly as long as they do | That the sound has those notes' pitch, that the solo that's played is the one that's drawn and scored, and what the browser makes of it (see below) |
| Matching requires the register changes in order | A solo gets a percentage exactly when it goes through the phrase's registers in order, with none added or left out | |
| Matching forgives small timing differences | A solo whose registers are in order scores 100% exactly when every note, its own and the phrase's, has a partner in the other: one in the same register, within 0.16 s and 20 cents. So an exact copy always does. A lower score is at least the share of notes that have a partner, and at most the share that would if 120 cents were allowed. Stars come at 80%, 90% and 97% | Where between those two shares a score falls |
| Good throws can be replayed as a choir | Each song seats at most three of its own throws, all different and all of 80% or more. A throw that good is left out only for three that are as good, and it never unseats one that it ties. No seat's score ever falls, and a song has its best singer's stars. The list of singers for saving and replaying has each of them once and nobody else. In a round, each comes in 0.6 s after the last | That a singer's score is against its own song's phrase, and the replay itself |
| A save's good singers outlast a bad one | A new throw takes nothing out of the save but a seated singer that it beats at the same song. A good throw is added unless its song has three as good | That the beaten singer is taken out. That a saved throw which can't be read, or no longer earns a seat, is reported and costs no other its seat |
| Saved singers, stars and dares keep their meaning | The code in a dare's link reads back as the same throw in the same square | That a throw still sings and scores what it did (see below), and the rest of the link |
| The gauge reads the throw that was made | A solo's reading at any tick has the dart's place, its airspeed to the nearest 0.01 m/s, and the register that's sung. That's the register for that speed, or a higher one that's still held. The shortfall is above zero and is just what's missing to 6.5, 10.5 or 14.5 m/s, whichever is next, and only Squeak has none | That it's the last throw that's read, at the right moment, whatever the sliders have been set to since. The figures as they're shown, the marks and the layout |
| Looking back changes nothing | The "Moment" slider itself plays no sound and stores nothing | That nothing else on the page plays or stores anything when the moment changes, and that the score and the singers stay as they were |
| A built square keeps to its limits | Every square, even from a link or storage, has at most six awnings, a wind of at most 4 m/s, and ends, spans and slopes within their limits. Awnings are accepted exactly when they keep to those limits, and no two are found to be too close | That "too close" means less than 1.0 m apart. The reasons for a refusal, finding room for a new awning, and the controls |
| No dart passes through an awning | In any square, each step of a flight is checked against the awnings, and none is taken that the check calls a crossing | That the check catches every crossing. It's compared with another, on random squares and on the tightest. That the picture shows what's solid, and each bounce |
| What can be kept as a song | A song is accepted exactly when its solo lasts a second or more and changes register, fewer than eight are kept, and its trimmed title has 1 to 24 characters and is no other song's. It has the very throw and square that were offered | Which reason is given for a refusal, and refusing a song that can't be stored |
| A kept song's phrase never changes, and its throw scores 100% | What's written for storage reads back as the same song. Its own throw, in its own square, scores 100% against it and against a dare that's made from it | That the page stores it once and never changes it, and that the physics stays as it is |
| Deleting a song takes its singers and nothing else | The list to be saved loses that song's singers, and no other that can be read | The confirmation, removing the song and its setup, leaving the other songs and dares alone, and carrying on as a dare. If storage is full, its singers can stay in the save |
| The page never says that a link was copied when it wasn't | "Dare a friend" says "Link copied" only after the clipboard has accepted something | That it's the right link, and that a refused one is shown, focused and selected. test/clipboard.py has Chromium itself refuse it |

It's also proved that a solo's path is the flight of its own throw, which starts at its own perch, stays above the ground and between the square's sides, and lasts at most six seconds. The chart and the trail are drawn a register at a time, from pieces that are proved to have each note once, in its own register.

The rest is only tested: the physics of the flight and its bounces, muting, remembering setups, listing kept songs and sharing them between tabs, the markers, the advice, the controls and all that the page draws. An aim and a listener's place are checked against their ranges whenever they're read from a save, a link or a slider. That a phrase has at least one note is checked whenever it's judged.

**What's heard.** test/sound.py opens the built page in Chromium, and records its Web Audio output on an offline context. With the echoes off, every phrase and one throw have to be within 10 cents of the line on the chart, at every third tick but for cracks and bounces. With them on, each phrase's median error has to be under 5 cents. It also checks that the picture keeps time with the start of the sound on a page that stalls, a round's entrance, the panning, the echo, muting, and that 24 voices don't clip. test/clipping.py checks that 48 don't, even if all eight kept songs are one loud phrase. No test uses a real loudspeaker, or judges the tone.

**What's seen.** Three scripts check the built page in Chromium. From screenshots, test/awnings.py checks that just the line that darts bounce on looks solid, in six squares and during a wobble, and test/contrast.py that stars can be counted and marks seen with forced colors. Both count a contrast of 3 to 1 as standing out. test/stillness.py checks that the chart holds still in over sixty windows. Touch and forced colors are emulated, and no test uses a real phone or theme.

**What's pinned.** site/src/pinned.tests has the recorded notes of all eight phrases and of about a thousand throws for each song, some scores, an old save and an old dare. A change to the physics, the square, a song or the judge fails there if it alters any of those, since it would change what players have earned.

## Where the brief was silent

- The registers are Hum, Chest, Head and Squeak, on F4, C5, F5 and A5. A hard bounce can skip one.
- The bend is much larger than in real air, and sound reaches the listener at once. The listener is half a meter to one side of the flight, so a direct hit is a quick slide and not a jump. Wind changes the airspeed and the flight, and doesn't carry the sound.
- Only the awnings' rails and the ground are solid. A flight ends on the ground, at either side of the square or after six seconds.
- The whole solo is judged, so singing on after the phrase costs as much as stopping short. Stars come at 80%, 90% and 97%.
- A tie for a seat in the choir goes to the earlier throw. Throws at a dare don't join it.
- The coach asks to move the listener only when it has found a place that scores more, and otherwise points to the aim.
- The choir and the mute button are saved in the browser, and shared by its tabs. Unmuting takes effect from the next sound.
- The song that's remembered as chosen is the last that was chosen or changed, in any tab. It's under the key "song", and each setup under one such as "setup/boing".
- The workshop's setup and square are under "setup/workshop". A kept song is under "kept/ID" and its setup under "setup/ID", and its singers are in the choir's save with the rest.
- "Keep as a song" is in the workshop and on dares, and not in a song. A title's characters are counted as a reader would, so an emoji is one.
- A kept song that can't be read is reported in the choir's panel, and holds neither its title nor one of the eight places. If it comes back it's listed, even as a ninth or with a title that has since been taken.
- A deleted song becomes a dare in the tab that deleted it too, so it can be kept again until that tab is reloaded. A tab whose song can no longer be read does the same. Dares after the first are "A Dare (2)" and so on.
- A dragged awning can pass over others, and is judged where it's let go. A new one is 2.0 m wide, and goes in the first place that has room.
- In the choir, an awning that several singers share is drawn once, and the last dart to land leaves its awnings there until the show ends.
- A choir with a kept song in it is turned down if its voices could add up to more than full scale. A choir of just the eight songs is as loud as it always was.
- A built square's link has its perch, its wind and its awnings in tenths of a meter, and then the throw, as in `?dare=balcony_2_60-20-100-20.0.50.120.60`.
- A good throw that comes back without its singer, as when the choir's save was lost, says "Not in the choir".
- On a phone, the wind's sign steps down while there's a marker, even one for a moment that's looked back at. In a wide window, the first instructions do.
- While the dart flies there's a gauge, but no slider, line or dot. They come with the score. A throw that's stopped can be looked back at to its very end.
- "Moment" stays where it is while the phrase or the choir plays, and when a deleted song carries on as a dare.
- The gauge's room under the chart stays blank while there's none. At the picture's edge the dot stops a few pixels short, so that it's whole.
- A singer is saved as its throw and flown again, so changing the square, the physics or a song can cost it its seat. It then stays in the save, and the choir's panel says how many have none.
- If some of a save's entries can't be read, the choir's panel says how many, for as long as they're there. They're kept for a page that can read them, such as a newer one with more songs. If the save can't be read at all, the panel says so, and the next good throw starts a new one and sets the old text aside under the key "choir.unread".

## The code

It's all in site/src, but for the scripts in test/.

| | Files |
|-|-|
| Rules, with no vars or views | register, curve, square, layout, flight, solo, reading, judging, songs, songbook, dare, piece, choir, save, part, coach, synth, mixing, aiming, grasp, plot, picture, vector |
| State | game, stage, moment, roster, concert, grip, arranging, commands, memory, library, and the ports speaker, to Web Audio, and copier, to the clipboard |
| Views | app, song_list, scene, scenery, awnings, handles, figures, darts, guides, chart, gauge, result, controls, square_panel, keeping, choir_panel, sharing, help |

The page uses Stet's look, icons, tabs, dialog, toasts and shortcuts. It leaves extra/gestures, which pans and zooms, since a drag here aims or carries. It leaves extra/data_table, since the choir and the awnings are short lists with nothing to sort or filter. "Write a song" is a button beside the tabs and not one of them, so that it stays in sight when they scroll. A link that can't be copied is in the chart's panel and not in a dialog, which would cover the score.
