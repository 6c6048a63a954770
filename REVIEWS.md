# Reviews

## 2027-01-09, of 04b9122

I played the built site in headless Chromium, by mouse, emulated touch and keys, and found two bugs.

### Bugs

**1. Once the browser has reset its graphics, the canvas is never wiped, and the game can't be played.**

- *Input.* At 900 by 620, open `?vigil=7&look=3`, press *Keep a vigil*, and give up. While the verdict shows, restart the GPU process, as a driver's crash would. Five seconds later, press *On to 25°*. I sent DevTools' `Browser.crashGpuProcess` to a Chromium that was started with `--enable-gpu --use-gl=angle --use-angle=swiftshader --enable-unsafe-swiftshader --ignore-gpu-blocklist --enable-gpu-rasterization`. The canvas got `contextlost`, and then `contextrestored`.
- *Right answer.* The second sky shows on its pale river for three seconds, and then goes. SPEC.md gives the player "a short look", and README.md says that a bird stands out from the river (rule 3) and that there's one look (rule 6).
- *What it did.* There's no river. The new flock is drawn on near black, and over the first sky's bridge, which stays as a solid orange band. The whole flock is still there under "The moon has gone". After the next verdict the fleeing birds leave trails that fill the canvas, and the third sky's birds can't be made out. Nothing warns the player, and the verdicts still count toward the reading. Resizing the window put it right.

**2. In a window that's 640 by 360, the buttons under the sky are off the screen.** That's a 360 by 640 phone on its side.

- *Input.* At 640 by 360 with touch, open `?night=7&look=3`, press *Begin*, and tap the bridge's twenty birds in turn.
- *Right answer.* *Start over* and *Cross here* show, as they do at 639 and 641 across. The words say "Press Cross here", and taps alone never give a verdict, so the player needs that button.
- *What it did.* The buttons run from 355 to 396 down, so only their top 5 pixels show, with no label. Swiping up on the sky to scroll to them is judged as a drag: mine, from (320, 250) to (320, 100), turned the perfect trace into a miss, "You followed 20 of its 20 birds, but strayed too far". Only a swipe on the words scrolls, which takes the moon and the lanterns off the top, and the next sky scrolls back. *I can’t find it* is cut off in the same way, in a vigil too, and so are the buttons at 640 by 280, 400 and 480.

### For the owner to decide

Each of these looks deliberate, or is a stated limit. I saw each one, and it could hurt a player.

- **A night's dawn can cost a remembered vigil.** It offers *Keep a vigil*, but not *Go on*, and no way to the title. One press there turned "12 of 16 played" into "0 of 16 played", with no warning.
- **A vigil can stop being remembered while it's played, and its bar doesn't say "not saved".** That happens when another tab begins a vigil, or presses *Leave* in the same one. A reload then loses it.
- **A reload gives a second look.** I let a vigil's first look run out, reloaded, went on, and found the same bridge. On a night's link I gave up, saw the bridge, reloaded and traced it, and that was saved as a best.
- **With one vigil open in two tabs, the sixteenth sky can get two verdicts.** One dawn said "about 53°" and the other "about 54°", and only the first was kept. If ten more vigils are finished before the second tab answers, the vigil is kept a second time, though the ticket says "at most once".
- **A reading can't be looked up.** After a reload at the sixteenth verdict it's in the history, but that shows only at the dawn of another vigil with the same look.
- **If storage is full at the sixteenth verdict, the vigil is forgotten and its reading isn't stored.** A notice says that changes couldn't be saved, but the dawn lists the reading as if it had been kept.

### Tried, and found right

- The ticket's first vigil, by touch, with five reloads. It read "about 54°", and was kept once.
- Six garbled or impossible remembered vigils, eight odd links, and a page served without HTTPS.
- Coming back by the Back button to a vigil that another tab had played on in. It gave way.
- Double taps on *Go on*, *I can’t find it*, *On to*, *Leave* and *See the dawn*, and a held Enter.
- The proved rules of the page: taps gave no verdict, no note began while muted, a link's look wasn't saved, a miss or a vigil saved no best, and the river had the same pixels after the look as before it.
- All 65,536 runs of verdicts, in a separate model. Their readings are just the ones that the history accepts.
- Tapping every bird in turn, from each end, on the seven skies of nights 0 to 149. All 2,100 threads won, so joining the nearer end cost nothing there.
- The title and the play screen in 27 sizes of window, from 320 by 480 to 1920 by 1000. No button was cut off except as in bug 2.

I didn't try another browser or a real phone, measure the blind guesses again, or search for a better one.
