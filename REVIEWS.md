# Reviews

## 2027-01-08, after "Hold this pose" (4f5412b)

I tried the release build in Chromium, with real mouse, key and touch events, and found three bugs. All are on filled-in pages. No key drawing was lost or altered, and nothing panicked.

These were right:

- Holding twice, at page 999, in an old book and with identical strokes. Some 350 random steps of drawing, posing, holding, and making, moving and tearing out keys, with reloads and saved copies.
- The sample with its strokes shuffled and reversed, a download compared with each page, and poking the guard at random.
- Two tabs, a killed browser, damaged copies, and a phone's screen.
- A book of 999 keys, and holding a drawing of 300 strokes. No step took over about 2 seconds. The browser stops keeping a book at about 5 MB, the page says so, and a copy still saves and opens.

### Bugs

Each starts from a new book. Places are on the paper's grid of 1200 by 800.

**1. When a statue raises both arms, one comes off its shoulder.**

- Input: with Body, draw (600,290) to (600,430) and a dot at (600,185). With Limb, draw (560,295) to (500,445), and (640,295) to (700,445). Turn the page and press "Trace it all". Drag (500,445) to (500,145), and (700,445) to (700,145). Open page 7.
- Right: the second arm runs from (640,295) to (802,295). Its shoulder is at (640,295) in both drawings, the torso is still, and SPEC.md has limbs swing through arcs. It does just that if it's the only arm raised.
- Seen: it runs from (590,295) to (751,295). The shoulder slides 50 across the chest and back, while the first arm swings rightly. It's the same if page 13 is drawn afresh. A quarter turn of each arm gives 23, and 160 degrees gives 66. Making the page a key keeps the fault, and the pairs are already right, so Fix pairings can't mend it.

**2. When a statue with an outlined head is tipped over, its face falls out.**

- Input: draw a Limb from (400,700) to (400,400). With Line, draw a head in one stroke through (400,400), (300,400), (300,200), (500,200), (500,400) and (400,400). Add dots at (375,280) and (425,280), and a mouth from (375,330) to (425,330). Turn the page and press "Trace it all". Gather by a loop through (200,100), (600,100), (600,780) and (200,780), and drag (400,450) to (650,700). Open page 7.
- Right: the statue leans by 45 degrees, with its eyes at about (679,385) and (715,421). The whole of it was swung as one piece, and the face has the same place in the head in both drawings. README.md excepts only what sits on a dot.
- Seen: the body and the head lean rightly, but the head is empty. The eyes are at (598,478) and (623,503), which is 123 out, and the mouth lies across the neck, outside the head. A smaller, round head with its mouth nearer to the neck kept its face.

**3. A U-shaped stroke pinches shut as it's swung.**

- Input: draw a Limb from (600,400) to (600,300). With Slim, draw a fork in one stroke through (555,40), (555,300), (645,300) and (645,40). Turn the page and press "Trace it all". Gather by a loop through (300,10), (900,10), (900,500) and (300,500), and drag (600,330) to (640,470). Open page 7.
- Right: the fork's tips are 90 apart, as they are in both drawings. It was only swung, by 150 degrees.
- Seen: they're at (945,296) and (951,319), so they're 23 apart and their ink all but touches. A fork that's 120 wide narrows to 85 in a quarter turn.

### For the owner to decide

The first two use this book. Page 1 has Limbs from (300,200) to (500,200) and from (300,500) to (500,500). Page 13 has both drawn afresh, 20 to the right and 20 lower. To *cross* them is to pair stroke 1 with stroke 2 by hand. README.md allows both results, but SPEC.md says that a pairing made by hand is never overruled.

1. **Should a pairing made by hand outlast taking a hold out again?** Hold page 1, cross pages 7 and 19, and tear out the repeat on page 7. The same two poses are now paired automatically, 1 with 1, and nothing says so. That also happens if you hold twice and tear out the second repeat to shorten the hold. It happens too if you cross pages 1 and 13, hold page 13 and tear out the original.
2. **Should a choice that you've replaced come back?** Cross pages 1 and 13, and hold page 1. Change your mind, and pair 1 with 1 by hand between pages 7 and 19. Tear out page 7. They're crossed again, "by hand", and your later choice is gone.
3. **Is 100 steps of Undo enough?** After 105 dots, Undo leaves 5. So a book that was replaced by "Start over" can't be got back after 100 strokes. README.md said only that Undo lasts until you reload.
4. **May a brim pass through its head?** README.md names this limit. Swing a statue by 170 degrees, and on page 7 a brim that sat 50 from the middle of a Body dot is 5 from it.

Two other limits are as the owner has already ruled: a pairing waits while a third drawing is between, and guarded playback rewinds with the guard's eyes open.

## 2027-01-08, a second look at the same code (29eaa4e)

I tried the release build in Chromium, with real mouse, key and touch events, where the review above didn't go, and found three more bugs. The three above are still open. Nothing panicked.

These were right:

- Making a key on a random page of 170 moves whose strokes were drawn afresh, in either direction, and of a statue that's turned round. I saw no stroke start to spin.
- Going Back to a tab, or waking a frozen one, after another had drawn. A tab that can't save keeps its book when another tab saves. A stored book that's cut short is set aside, and not overwritten.
- Shortcuts in dialogs and on the slider, odd page numbers, drawing off the paper's edge, and resizing or pressing the right button in mid-stroke. A phone on its side, and a short window.
- Two drawings of 300 strokes that all move, where no step took 2 seconds. With 800, each pairing takes about 9. A download of 999 pages of 60 moving strokes took 7 seconds, and is 119 MB.

### Bugs

Each starts from a new book. They're numbered on from those above.

**4. When a statue raises an arm and moves its head, the head sinks into its chest.**

- Input: with Body, draw (600,290) to (600,430) and a dot at (600,185). With Limb, draw (565,295) to (500,445). Turn the page and press "Trace it all". Drag (500,445) to (470,160), and (600,185) to (575,185). Open page 7.
- Right: the head is at (588,185). It was only slid 25 to the left, on a torso that's still. It's just there if the arm isn't raised.
- Seen: it's at (576,252), which is 67 too low, with its middle inside the torso, and it comes back up by page 13. Swinging the arm a quarter turn gives 41. If the head is slid by 15, it stays level. The pairs are right, so Fix pairings can't mend it, and making the page a key keeps the fault. Try bug 1's cure on this too.

**5. When a statue steps forward and bows, its legs go backward and through the floor.**

- Input: with Body, draw (300,300) to (300,470) and a dot at (300,195). With Limb, draw (300,470) to (240,680), and (300,470) to (360,680). With Slim, draw a floor from (50,715) to (1150,715). Turn the page and press "Trace it all". Gather by a loop through (150,100), (600,100), (600,690) and (150,690), drag (300,385) to (340,385), and press Escape. Tap (340,385) and (340,195), and drag (340,300) to (510,470). Open page 7.
- Right: the feet are at (260,680) and (380,680). The legs were only slid 40 to the right, along the floor, and the torso swings about the hip. The same bow with no step leaves the legs still.
- Seen: the feet are at (225,715) and (345,715), and stick out under the floor. They're 35 too low, and 15 to the left of where they started. A step of 100 sinks just as far.

**6. A tap with Erase on an eye rubs out the whole head too, if the finger wobbles.**

- Input: on a phone 390 pixels wide, draw a Body dot at (600,300), and Line dots at (580,290) and (620,290). With Erase, touch (580,290), move 3 pixels of the screen down, and lift.
- Right: only that eye goes, as it does with no wobble. README.md says that a press is a tap until it has strayed 10 pixels with a finger, or 5 with a mouse, and Pose does take this press as a tap.
- Seen: the eye and the head are both erased, and the other eye is left in the air. Undo brings them back, until you reload. It's the same with 9 pixels, and with 4 pixels of a mouse in a window of 1024 by 560. With Trace, the same tap on the guide's eye copies the head too.

### For the owner to decide

5. **Should a zigzag that's drawn again fade, if its teeth don't line up?** With Line, draw a zigzag of five peaks from (500,450) to (700,450), with its peaks at y = 300, as for hair or grass. Turn the page, and draw one of six peaks in the same place. They're paired, and on page 7 it's a level line with a knot at each end, from x = 437 to 763. "Let it fade" is a way out, and eight peaks against nine fade by themselves.

## 2027-01-08, the owner's answers

Bugs 1 to 6 are mended, and each has a test. A torn-out drawing now passes its choices to its twin, which answers questions 1 and 2. 100 steps of Undo are enough. The brim and the zigzag stay, and README.md names them as limits.
