# The Whistle's Flying Solo

This is a game in a web page, about making a toy sing by the way that you throw it. You hear a short sliding phrase, place a listener in a market square, and throw a whistling foam dart among the awnings. The dart's airspeed chooses its register, and its motion toward or away from the listener bends its pitch. You win a song by making it sing the phrase back.

There are eight songs. You can also replay your good throws as a choir, write songs of your own, and dare a friend to match a throw. The page synthesizes all of its sound.

## Start it, and win a first song

You need Stet, and Node 22.15 or later. Run this, and open http://127.0.0.1:8080.

    stet run --watch

The game opens on First Flight. The arrow keys move a slider a step at a time.

1. Press **Hear the phrase.** It's drawn on the chart too, and goes from Squeak down to Head.
2. Press **Throw.** That's "No match", and the advice is "The phrase starts in Squeak, so throw harder."
3. Set **Angle** to 41° and **Speed** to 16.6 m/s, and throw. The registers are right now, and that's a "52% match".
4. Set **Listener across** to 9.0 m and **Listener up** to 7.0 m, and throw. That's a "100% match", which earns three stars and a seat in the choir. **Next song** leads on to Boing.

Any song is won in that way: get the registers right with your aim, and then tune the pitch with the listener. In place of the sliders, you can drag the listener's balloon, and drag anywhere else to aim and let go to throw. **Hint** shows a path that works, and then where to listen, and `?` lists the keys.

## What's proved, and what's only tested

A *solo* is what a throw sings, and a *phrase* is what it has to match. Each has one *note* for every *tick* of 0.02 s. A *singer* is a throw that has a *seat* in the choir, and *the save* is the list of them that the browser keeps.

    stet prove            # proves the claims
    stet test             # runs the tests, some of them in Chromium
    stet test --scripts   # also checks the built page in Chromium, and needs Python 3.10 or later

**The proofs are mostly about the rules, and not the page around them.** It's only tested that the page gives a rule the right throw, song and square, shows its answer, and gets it into and out of storage. Nor do the proofs rule out an error that stops a rule before it answers.

| Subject | Proved | Only tested |
|-|-|-|
| Registers | Each note has exactly one, chosen by the airspeed and the register just before, at the speeds given below. Right after a crack, a change of less than 1.5 m/s can't crack it back. Moving the listener never changes it. | The dart's velocity agrees with how it moves from tick to tick. |
| Pitch | A note is its register's pitch, plus 20 cents for each m/s toward the listener, and nothing else. | Each register has the right pitch. The speed really is toward the listener, since the proof shares the code's formula. |
| The flight | A solo's path is its own throw's flight. It starts at its perch, stays above the ground and between the sides, and lasts six seconds at most. It takes no step that a check calls a crossing of an awning. | The physics is right, and that check catches every crossing. |
| Sound and chart | Each voice is synthesized from its own solo's notes, and lasts exactly as long. The pieces that the chart and the trail are drawn from have each note once, in its own register. | The sound has those notes' pitch. The solo that's played is the one that's drawn and scored. |
| The score | A solo gets a percentage exactly when its registers are in the phrase's order. That's 100% exactly when every note of both has a partner, so an exact copy always gets it. Otherwise it's at least the share of notes with a partner, and at most the share if 120 cents were allowed. Stars come at 80%, 90% and 97%. | A score falls at the right place between those shares. |
| The choir | A song seats at most three of its own throws, all different and of 80% or more. A throw that good is left out only for three as good, and never unseats one that it ties. No seat's score falls, and a song has its best singer's stars. The list for saving and replaying has each singer once, and a round's come in 0.6 s apart. | A singer is scored against its own song's phrase, and the replay is right. |
| The save | A throw takes nothing out but a seated singer that it beats at the same song. A good throw is added unless its song has three as good. Deleting a song takes out its singers, and no other that can be read. | The beaten singer is taken out. An entry that can't be read, or earns no seat, is reported and costs no other. The rest of deleting works. |
| The gauge | A reading has the dart's place, its airspeed to 0.01 m/s and the register that's sung. Its shortfall is just what's missing to the next register, and only Squeak has none. The "Moment" slider itself plays and stores nothing. | It's the last throw that's read, at the right moment. Nothing else plays or changes when the moment does. |
| Squares | Every square, even from a link or storage, keeps to the limits on its wind and its awnings' number, ends, spans and slopes. Awnings are accepted exactly when they do, and no two are found too close. | "Too close" means less than 1.0 m apart. Refusals give the right reason, and room is found for a new awning. |
| Kept songs | A song is accepted exactly when its solo and title meet the rules below and fewer than eight are kept. It has the very throw and square that were offered. What's written for storage reads back as the same song. Its own throw scores 100% against it, and against its dare. | Refusals give the right reason, and a song that can't be stored is refused. The page stores a song once, and never changes it. |
| Dares | The code in a link reads back as the same throw in the same square. "Link copied" is said only after the clipboard has accepted something. | It's the right link, and a refused one is shown and selected. |

Everything else is only tested, including muting, remembering, sharing between tabs, the advice, the controls and all that the page draws. An aim and a listener's place are checked against their ranges whenever they're read, and a phrase is checked for having a note whenever it's judged.

- **That saves and links keep their meaning is tested** by site/src/pinned.tests. It has the recorded notes of the eight phrases and about a thousand throws for each, some scores, an old save and an old dare.
- **The sound is recorded** in Chromium by test/sound.py and test/clipping.py. With the echoes off, each phrase has to be within 10 cents of the chart at every third tick, but for cracks and bounces. With them on, its median error has to be under 5 cents. They also check timing, panning, muting and clipping.
- **The picture is measured** by test/awnings.py for what looks solid, and by test/contrast.py with forced colors. Both ask for a contrast of 3 to 1. test/stillness.py checks that the chart holds still in over sixty windows.

No test judges the tone, or uses a real loudspeaker, phone or contrast theme.

## Rules that must always hold

- The whistle is in exactly one of four registers, and drops back at a lower speed than it jumped.
- Sound and score use the same pitch curve.
- Saves and links keep their meaning: a song, a singer or a dare always flies, sounds and scores the same.
- A kept song's phrase never changes, and the throw that made it scores 100%, here or through a link.
- No dart passes through an awning, in any square that can be built.
- The gauge reads the throw that was made, whatever the sliders have been set to since.
- Looking back never changes a score, a singer or anything that's remembered.
- Deleting a song changes no other song, and no dare that's already listed. Each keeps its sliders, throw and hints.

## The other rules

### The whistle and its flight

- The registers are Hum, Chest, Head and Squeak, on F4, C5, F5 and A5. The whistle jumps to the higher three at 6.5, 10.5 and 14.5 m/s, and holds them down to 5, 9 and 13 m/s. A hard bounce can skip one.
- The pitch bends much more than in real air, and sound reaches the listener at once. The listener is half a meter to one side, so a direct hit is a quick slide and not a jump.
- Wind changes the airspeed and the flight, and doesn't carry the sound.
- Only the ground and an awning's bright, striped rail are solid. A flight ends on the ground, at either side of the square or after six seconds.
- The square has faint echoes, which aren't scored. They take the eight phrases 26 cents off the line at the most.
- Muting is remembered, and shared by the browser's tabs. Unmuting takes effect from the next sound.

### The score and the advice

- A solo has to go through the phrase's registers in order, with none added or left out. A note's partner is one in the same register, within 0.16 s and 20 cents.
- The whole solo is judged, so singing on after the phrase costs as much as stopping short. Stars come at 80%, 90% and 97%.
- The advice asks to move the listener only when it has found a place that scores more, and otherwise points to the aim.
- If the listener is moved after a throw, a dotted line shows how the same flight would sound there.

### The picture and the controls

- Escape calls off any drag, which then leaves nothing behind.
- An awning's dim cloth and its stall are scenery, which darts fly in front of. The cloth wobbles at a hit, and the rail stays still. A burst on the trail marks each bounce, on the side that was hit.
- While a dart is higher than 12 m, a marker at the top edge shows how far across it is, in its register's color, with its height to the nearest meter. The choir's darts have them too, and "Hear the phrase" has none.
- A marker can be read on a phone, and at either side of the square. The wind's sign steps down out of its way on a phone, and the first instructions do in a wide window.
- The list of songs stays usable with sixteen, and brings the chosen one into view.
- In a high-contrast theme, earned stars are solid and the rest are hollow. The chart takes the theme's colors, and the picture keeps its own.

### The gauge, and looking back

- The gauge is under the chart, and follows the player's dart. It gives the time and the airspeed to two decimal places, and the register that's sung, by name and color. Except in Squeak, it says how far short of the next register that speed is.
- Once the flight is over or stopped, "Moment" goes silently through the whole throw, a tick at a time, by mouse, touch or keyboard. A line marks the moment on the chart. A hollow dot marks it on the trail, whatever else is showing, and stops just short of the picture's edge. Above the picture it has a marker.
- "Moment" starts at the throw's end, and goes back there after a new throw, a change of song or a reload. It stays put while the phrase or the choir plays, and when a deleted song carries on as a dare.
- There's no gauge, slider or mark without a last throw, or while the phrase or the choir is playing. Their room stays blank.
- They can be read and used on a phone. They never shift the page, and a last throw never moves the chart or the gauge, at any width from 320 px. The page may close up once, when the first instructions go.

### The choir

- Each song seats its best three throws of 80% or more, and a tie goes to the earlier one. Throws at a dare don't join. The choir is shared by the browser's tabs.
- It sings together or in a round. Each singer flies in its own square, whose awnings are drawn while its dart is in the air. A shared awning is drawn once, and the last dart to land leaves its awnings until the show ends.
- Even 48 voices don't clip. Only a choir with a kept song in it is turned down further, if its voices could add up to more than full scale.
- A singer is saved as its throw, and flown again. One that no longer earns a seat, or can't be read, stays in the save for a page that can use it. The choir's panel counts those, in a notice that can't be dismissed.
- If the save can't be read at all, the panel says so. The next good throw starts a new one, and sets the old text aside.
- A good throw that comes back without its singer, as when the save was lost, says "Not in the choir".

### The workshop

- "Write a song" has the usual sliders, trail and chart, but no phrase, score or hint. It starts with the usual five awnings, the barrel and no wind. "The usual square" brings those back, with no question and no undo.
- The writer chooses a perch, and a wind in whole m/s, up to 4 either way. While "Perch" has the focus, T chooses a perch and doesn't throw.
- There may be up to six awnings, or none. Their ends lie on tenths of a meter, 3.5 to 23.5 m across and 1.0 to 8.0 m up. Each spans 2.0 to 5.0 m across and slopes 45° at most, and no two come closer than 1.0 m. A change that breaks a limit is refused, with the reason.
- An awning can be added, removed or moved by mouse, touch or keyboard alone. It's dragged by its middle or an end, can pass over others, and is judged where it's let go. At a handle, the arrow keys move it by 0.1 m, or 1 m with Shift. Its pencil takes both ends as numbers.
- A new awning is 2.0 m wide, and goes in the first place that has room.
- Changing the square clears the last throw.

### Kept songs

- "Keep as a song" asks for a title. In the workshop it makes the last throw's solo a phrase, and on a dare it keeps the dare's phrase and square. A song doesn't offer it.
- The solo must last a second or more, and change register. A player keeps eight songs at most. A refusal gives its reason and loses nothing, even if the song couldn't be stored.
- A title has 1 to 24 characters once trimmed, and an emoji counts as one. It differs from every other song's, ignoring case, though it may look blank or like another's.
- The song is listed after the others, in every tab and after a reload. It opens with the starting sliders and no stars or singers, and then works as the eight do. Its square can't be changed.
- One that can't be read stays in storage, is reported in the choir's panel, and costs no other song anything. It holds neither its title nor one of the eight places. If it comes back it's listed, even as a ninth or with a title that has since been taken.
- Deleting one, after a confirmation, takes its singers and its setup. A later song of that title inherits nothing.
- A tab whose song is deleted, or can no longer be read, carries on with it as a dare, with the sliders unmoved. It can be kept again until that tab is reloaded.

### Dares

- "Dare a friend" copies a link that makes the last throw a phrase, in any browser. If the browser won't copy it, it's shown in a field, which stays through later throws and songs.
- A link names one of the eight songs and then the throw, as in `?dare=boing.-26.91.130.40`. From the workshop or a kept song it has the perch, the wind and the awnings in tenths of a meter, as in `?dare=balcony_2_60-20-100-20.0.50.120.60`. One whose square breaks a limit is reported as unreadable.
- A link opens on its dare, and keeps nothing. Nothing that's done at a dare is remembered, or changes what's remembered of its song.
- Dares are listed side by side, even with the same phrase. Those after the first are "A Dare (2)" and so on.

### What's remembered

- A *setup* is the four sliders and the last throw, and in the workshop the square too. After a reload it comes back with that throw's trail, chart, score and advice, and the hints start hidden. A drag is remembered when it's let go.
- Coming back is silent. Remembering a setup, or failing to, never adds, removes or changes a singer or a star.
- An open tab's sliders and chosen song never move because of another tab. A reload shows the song that was last chosen or changed in any tab, and each song as it is in the tab that changed it last. A change to one song never undoes another's.
- A setup that can't be read starts as new, with no notice, and costs no other. If the browser won't store anything, the game still plays.
- The keys in storage are "song" for the chosen one, "setup/boing", "setup/workshop" and "setup/ID" for setups, "kept/ID" for a kept song, and "muted". The save, with every song's singers, is "choir", and an unreadable one is set aside as "choir.unread".

## Limits

- Stet's pages are experimental, and this one has only been tried in Chromium.
- In the choir, a dart can seem to cross another singer's awning, since their squares share one picture.
- A singer thrown seconds before the browser is killed may be lost. In Chromium one was lost after 3 s and kept after 8 s. Two tabs that save within a few milliseconds can lose one too.
- Nearly full storage may have no room for a new singer, since setups and kept songs share it. The page says that the save failed, and the singer is gone after a reload.
- With storage full, a deleted song's singer may stay in the save, and be reported.
- A link that has lost its last digit may open as another dare.
- With very large text, the page may scroll sideways and the sliders shrink.
- The advice may be poor for a phrase that skips a register.

## The code

The code is in site/src, with each file's tests and styles beside it. The tests share site/src/helpers, and the scripts are in test/. `stet release` writes the site to site/dist.

A square is a `Layout`, and a `Throw` in one sings a `Solo`. A `Piece` is whatever can be practiced: a `Song`, a `Kept` song, a `Dare` from a link, or the workshop. Each has a `Practice`, which is where the player has got to with it.

| | Files |
|-|-|
| Rules, with no vars or views | register, curve, square, layout, flight, solo, reading, judging, songs, songbook, dare, piece, practice, choir, save, part, coach, synth, mixing, aiming, grasp, plot, picture, bounds, vector |
| State | game, throwing, repertoire, stage, moment, roster, concert, grip, arranging, commands, keys, memory, library |
| Ports | speaker, to Web Audio, and copier, to the clipboard |
| Views | app, song_list, scene, scenery, awnings, handles, figures, darts, wind, hints, instructions, markers, chart, gauge, result, stars, controls, square_panel, keeping, choir_panel, sharing, help |

The page uses Stet's look, icons, tabs, dialog, toasts and shortcuts. It leaves extra/gestures, which pans and zooms, since a drag here aims or carries. It leaves extra/data_table, since the choir and the awnings are short lists with nothing to sort or filter. "Write a song" is a button beside the tabs, so that it stays in sight when they scroll. A link that can't be copied is in the chart's panel, since a dialog would cover the score.
