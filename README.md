# The Whistle's Flying Solo

A game in a web page. You hear a short sliding phrase, place a listener in a market square, and throw a whistling foam dart among the awnings so that it sings the phrase back. The page synthesizes all of its sound.

It's written in Stet, whose pages are experimental. It has only been tried in Chromium.

    stet run --watch    # serves it at http://127.0.0.1:8080, and needs Node 22.15 or later
    stet prove          # proves the claims
    stet test           # runs the tests, some of them in Chromium
    stet release        # writes the site to site/dist

## How to play

1. **Hear the phrase.** It's drawn on the chart too, in the colors of its registers.
2. **Drag the balloon** to place the listener.
3. **Drag anywhere else to aim,** and let go to throw. Escape calls a drag off. The sliders do the same more finely, and `?` lists the keys.

Your solo is drawn over the phrase, with a line of advice. Get the registers right with your aim first. Then move the balloon, and a dotted line shows how the same flight would sound there. **Hint** shows a path that works, and then where to listen.

There are eight songs. A match of 80% earns a star and a place in **the choir,** which replays your good throws together or in a round. **Dare a friend** copies a link that makes your last throw their phrase.

## The rules, and what's proved

| Rule | Proved | Only tested |
|-|-|-|
| The whistle is always in exactly one of four registers, and airspeed chooses it | Each note has one register, which follows from the last note's and the airspeed alone. It reaches a higher one exactly at that one's jumping speed | That those speeds are 6.5, 10.5 and 14.5 m/s, and working out the airspeed from the flight and the wind |
| It drops back at a lower speed than it jumped | It holds a register until it's below a speed that's lower than the one it jumped at. Right after a crack, a change of less than 1.5 m/s can't crack it back | That those speeds are 5, 9 and 13 m/s |
| Motion toward or away from the listener bends the pitch | A note is its register's pitch, plus a bend in proportion to its speed toward the listener, and nothing else | That the bend is 20 cents for each m/s, and working out that speed from the flight and the listener's place |
| Sound and score use the same pitch curve | Just that the sound lasts as long as the curve | The sound, the chart and the score all read one list of notes. Tests measure the pitch of each song's samples against it, to within 10 cents |
| Matching requires the register changes in order | A solo gets a percentage exactly when it goes through the phrase's registers in order, with none added or left out | |
| Matching forgives small timing differences | Such a solo scores 100% exactly when each note of either curve has one in the other that's in the same register, within 0.16 s and 20 cents. A note earns nothing unless there's one within 0.16 s and 120 cents | The percentages in between |
| Good throws can be replayed as a choir | Each song seats at most three throws, all different and all with a star. A new throw of 80% or more takes a free seat or a worse throw's, and no seat's score ever falls | Saving the choir, reading it back and replaying it |

It's also proved that a flight lasts at most six seconds. The rest is only tested: the flight and its bounces, that each song can be sung in full, the advice, the dares and all that the page draws. A test checks that the browser takes the sound without an error, but none listens to what comes out of it.

## Where the brief was silent

- The registers are Hum, Chest, Head and Squeak, on F4, C5, F5 and A5. A hard bounce can skip one.
- The bend is much larger than in real air, and sound reaches the listener at once. Wind changes the airspeed and the flight, and doesn't carry the sound.
- Only the awnings and the ground are solid. A flight ends on the ground, at either side of the square or after six seconds.
- The whole solo is judged, so singing on after the phrase costs as much as stopping short. Stars come at 80%, 90% and 97%.
- A tie for a seat in the choir goes to the earlier throw. Throws at a dare don't join it.
- The choir and the mute button are saved in the browser. A singer is saved as its throw and flown again, so changing the square, the physics or a song can cost players their singers.

## The code

It's all in site/src.

| | Files |
|-|-|
| Rules, with no vars or views | register, curve, square, flight, solo, judging, songs, piece, choir, part, coach, synth, aiming, plot, picture, vector |
| State | game, stage, roster, concert, grip, commands, and speaker, which is the port to Web Audio |
| Views | app, scene, scenery, awnings, figures, darts, guides, chart, result, controls, choir_panel, sharing, help |

The page uses Stet's look, icons, tabs, dialog, toasts and shortcuts. It leaves extra/gestures, which pans and zooms, since a drag here aims or carries. It leaves extra/data_table, since the choir is a short list of checkboxes with nothing to sort or filter.
