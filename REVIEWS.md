# Reviews

## 2027-01-09, of 04b9122

I played the built site in headless Chromium, by mouse, emulated touch and keys, and found two bugs.

### Bugs

**1. Once the browser has reset its graphics, the canvas is never wiped, and the game can't be played.**

- *Input.* At 900 by 620, open `?vigil=7&look=3`, press *Keep a vigil*, and give up. While the verdict shows, restart the GPU process, as a driver's crash would. Five seconds later, press *On to 25°*. I sent DevTools' `Browser.crashGpuProcess` to a Chromium that was started with `--enable-gpu --use-gl=angle --use-angle=swiftshader --enable-unsafe-swiftshader --ignore-gpu-blocklist --enable-gpu-rasterization`. The canvas got `contextlost`, and then `contextrestored`.
- *Right answer.* The second sky shows on its pale river for three seconds, and then goes. SPEC.md gives the player "a short look", and README.md says that a bird stands out from the river (rule 3) and that there's one look (rule 6).
- *What it did.* There's no river. The new flock is drawn on near black, and over the first sky's bridge, which stays as a solid orange band. The whole flock is still there under "The moon has gone". After the next verdict the fleeing birds leave trails that fill the canvas, and the third sky's birds can't be made out. Nothing warns the player, and the verdicts still count toward the reading. Resizing the window put it right.

**2. In a window that's 640 by 360, the buttons under the sky are off the screen.** That's a 360 by 640 phone on its side.

- *Input.* At 640 by 360 with touch, open `?night=7&look=3`, press *Begin*, and tap the bridge's twenty birds in turn.
- *Right answer.* *Start over* and *Cross here* show, as they do at 639 and 641 across. The words say "Press Cross here", and taps alone never give a verdict, so the player needs that button.
- *What it did.* The buttons run from 355 to 396 down, so only their top 5 pixels show, with no label. Swiping up on the sky to scroll to them is judged as a drag: mine, from (320, 250) to (320, 100), turned the perfect trace into a miss, "You followed 20 of its 20 birds, but strayed too far". Only a swipe on the words scrolls, which takes the moon and the lanterns off the top, and the next sky scrolls back. *I can’t find it* is cut off in the same way, in a vigil too, and so are the buttons at 640 by 280, 400 and 480.

### For the owner to decide

Each of these looks deliberate, or is a stated limit. I saw each one, and it could hurt a player.

- **A night's dawn can cost a remembered vigil.** It offers *Keep a vigil*, but not *Go on*, and no way to the title. One press there turned "12 of 16 played" into "0 of 16 played", with no warning.
- **A vigil can stop being remembered while it's played, and its bar doesn't say "not saved".** That happens when another tab begins a vigil, or presses *Leave* in the same one. A reload then loses it.
- **A reload gives a second look.** I let a vigil's first look run out, reloaded, went on, and found the same bridge. On a night's link I gave up, saw the bridge, reloaded and traced it, and that was saved as a best.
- **With one vigil open in two tabs, the sixteenth sky can get two verdicts.** One dawn said "about 53°" and the other "about 54°", and only the first was kept. If ten more vigils are finished before the second tab answers, the vigil is kept a second time, though the ticket says "at most once".
- **A reading can't be looked up.** After a reload at the sixteenth verdict it's in the history, but that shows only at the dawn of another vigil with the same look.
- **If storage is full at the sixteenth verdict, the vigil is forgotten and its reading isn't stored.** A notice says that changes couldn't be saved, but the dawn lists the reading as if it had been kept.

### Tried, and found right

- The ticket's first vigil, by touch, with five reloads. It read "about 54°", and was kept once.
- Six garbled or impossible remembered vigils, eight odd links, and a page served without HTTPS.
- Coming back by the Back button to a vigil that another tab had played on in. It gave way.
- Double taps on *Go on*, *I can’t find it*, *On to*, *Leave* and *See the dawn*, and a held Enter.
- The proved rules of the page: taps gave no verdict, no note began while muted, a link's look wasn't saved, a miss or a vigil saved no best, and the river had the same pixels after the look as before it.
- All 65,536 runs of verdicts, in a separate model. Their readings are just the ones that the history accepts.
- Tapping every bird in turn, from each end, on the seven skies of nights 0 to 149. All 2,100 threads won, so joining the nearer end cost nothing there.
- The title and the play screen in 27 sizes of window, from 320 by 480 to 1920 by 1000. No button was cut off except as in bug 2.

I didn't try another browser or a real phone, measure the blind guesses again, or search for a better one.

## 2027-01-09, of ca4e5f6

The code is as the review above found it, so its two bugs still stand. I played the released site in headless Chromium, looked where that review didn't, and found two smaller bugs.

### Bugs

**3. If the browser won't copy a link, later dawns offer that old link as their own.**

- *Input.* Deny the page the clipboard, as DevTools' `Browser.setPermission` does for `clipboard-write`. At 900 by 620, open `?night=7&look=3`, press *Begin*, and give up three times. At the dawn press *Share these skies*, and leave its notice open. Press *Keep a vigil*, and play that to its dawn.
- *Right answer.* The vigil's dawn shows no link until it's asked for one, and then its own. README.md says that a link deals the same skies, "so a friend can try yours".
- *What it did.* The notice went away for the vigil, and came back by itself at the dawn, beside *Share these skies*: "This browser wouldn’t copy the link, so here it is: …/?night=7&look=3". A friend who's sent that gets the earlier night, and not this vigil. Pressing *Share these skies* then showed both links, in the same words. It happens after *Another night* too, and with no permission changed when the game is in a frame of another site.

**4. In a light high-contrast theme, the lanterns read backward.**

- *Input.* Turn on forced colors with a light scheme, which is what a white contrast theme does on Windows. I used DevTools' `Emulation.setEmulatedMedia`. Open `?night=7&look=3`, press *Begin*, and give up twice.
- *Right answer.* One lantern is alight, since README.md says that "each miss puts out one of three lanterns".
- *What it did.* Each miss lit one. The two that were spent were bright white, and the one that was left was a black outline on the night sky. So a player on the last lantern seems to have two. The *Mute* button was black on the night sky too, and could hardly be seen. With a dark scheme no lantern looks alight: the spent ones are black, and the others are hollow.

### For the owner to decide

I saw each of these, and each follows from a rule that looks deliberate.

- **After a reload, the main button can be the one that wipes the vigil.** With vigil 7 remembered, I opened `?vigil=8`, pressed *Go on*, gave a verdict and reloaded. The link was still in the address, so *Keep a vigil* was the main button and had the focus. Enter turned "12 of 16 played" into "0 of 16 played".
- **A second tap on *See the dawn* can skip the dawn for good.** At 375 by 667 and 390 by 664, a vigil's dawn puts *Another night* under the finger. A second tap within half a second is ignored, but one after 0.7 seconds began a night while the dawn was still fading in. There's no way back to the chart or the link.
- **Tracing from each bank toward the middle can be a miss.** On the first sky of `?night=26`, I dragged along the left half of the bridge, and then from its right end back along the other half. Letting go gave "You followed 19 of its 19 birds, but strayed too far", since the second drag is joined to the first by a straight thread. That loses the first sky of 11 of nights 0 to 1,999. README.md's limit speaks only of taps on sharp bridges.
- **A thumb that rests on the edge of the screen takes the thread.** With one held on the dark margin, a perfect drag by another finger drew nothing, and *Cross here* then said "You followed 0 of its 20 birds".
- **There's a better blind guess, which wins 9.5 in 100 at 80°.** README.md says that the best one known wins about 8. A search of seven minutes found it, and the game's own judge gave it 759 wins on the last skies of nights 100,000 to 107,999, which it wasn't tuned on. It's a drag through these points of the sky:

      (21, 237), (-30, 230), (-30, 468), (14, 484), (-30, 467), (-30, 331), (162, 396), (142, 500),
      (181, 571), (210, 591), (279, 599), (283, 415), (627, 548), (631, 659), (774, 642), (640, 654),
      (709, 724), (447, 717), (388, 564), (455, 568), (462, 583), (781, 720), (824, 726), (727, 638),
      (634, 669), (741, 639), (625, 649), (738, 647), (633, 663), (851, 542), (937, 685), (997, 658),
      (1010, 636), (960, 463), (1068, 432), (1082, 430), (1127, 606), (1203, 586), (1215, 552),
      (1232, 508), (1229, 483), (1202, 380), (1301, 314)

### Tried, and found right

- 64,000 dealt skies, at all thirteen bends, with a separate model of the thread and the judge. A drag from star to star always won, and so did tapping every bird or every other bird, from either end. No four background birds lined up. The slowest deal took 86 ms, as native code.
- README.md's odds for the four tuned guesses, on those skies. Each was within 0.7 of the table.
- Storage that was really full as a vigil began, and was then freed, with and without a second tab. Storage that was blocked altogether, and a tab that was frozen while another played on in its vigil.
- The history's date in four time zones, from 12 hours behind UTC to 14 ahead.
- The length of a 3-second look by the real clock, after three dawns, and with the processor slowed six times. It was within 40 ms.
- A pen, quick taps, a right click in the middle of a drag, a zoomed page, a scribble of 450 strokes, and where the focus goes for a player who has only keys.
- The title, the tracing words and two verdicts in 22 more sizes of window, nearly all small. Nothing in play was cut off by more than 6 pixels, and the title's buttons needed scrolling to only at 240 high or less.

I didn't try another browser, a real phone, a real Windows theme or a screen reader, or listen to the sound.
