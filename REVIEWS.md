# Reviews

## 2027-01-08, at 1278390

### Bugs
**1. After ten ordinary digs, "Start again" takes minutes.**
- *Input:* open the page, set "Dampen the sand" to 0, and leave it for 120 s. Press the dune at 600, 50 above the ground (below Mabel and Kenji), ten times at two presses a second. Press "Start again".
- *Right answer:* the next afternoon begins in about 21 s, as it does in the same run without the presses. Only 40,000 grains were dug, at a pace that any hand can give. README.md warns of half a minute only at twenty digs a second, and of minutes only at "a machine's sixty a second".
- *What it did:* in the browser, the gust took 147 s. For at least the first 50 s no dune sand went back: "in toddlers" stayed at 260,933. From 110 s on it was waiting for the last 6,400 grains. Nothing can be dug or scored meanwhile.
- *Also:* at the default dampness, the same ten presses at 200 s, in the nap, made the gust take 75 s in the browser, where an undug one, run natively, takes 26 s. "On the move" still read 120,268 ten seconds after the last press. With the world's code built natively, `World(1)` and ten `:dig(:column(600))` 30 steps apart gave 180 s for dry sand at 120 s, 224 s for dry sand at 170 s, and 193 s for dampness 10 at 160 s. Five digs gave 35 to 54 s. The gust that comes by itself after the nap stalls in the same way.

**2. "Dig" can dig outside the picture, so the spade isn't seen.** This is minor. The last closing note mentioned it, but README.md doesn't.
- *Input:* at 1280 by 800, turn on "Teacher sits still", slide her to 1300, and set the dampness to 0. After 15 s, press "Dig".
- *Right answer:* "I see the spade dig there" (TICKET.md).
- *What it did:* the spade vanished from the sandpit, and was nowhere in pictures taken about 0.3 s and 0.8 s later. About 3,100 grains flew in from the left. The tallest point is then column 0, and the picture starts at 240.

### For the owner to decide
- **Some dune that's in plain view can't be dug.** Left alone for 160 s, a press on the sand between Mabel's and Kenji's boots (591, 165) tickles Mabel and costs her a kilogram. That's the top of the dune that props the plank, and the pointer looks the same for both. Presses on bare dune about 40 widths from the stand's legs, at (795, 140) and (915, 130), dig nothing. Should the toddlers and the stand keep presses that miss their drawings by so much?
- **A spadeful doesn't always reach the bucket.** The ticket says that it's there within two seconds. README.md makes an exception for a full or tipped bucket, and four spadefuls fill it, so a fifth quick dig falls to the dunes beneath her end.

### What was tried
- **Whole afternoons, natively:** 272 with random controls. They included the extremes, tickling everyone empty, changing everything once the sand had run out, a teacher who just balances the empty toddlers, and 60 to 260 digs at a human pace. None panicked, and every gust ended. Where the gust wasn't called early, her cup was empty within about 40 s of the sand running out or the last command. Twelve afternoons in a row, left alone, gave 141 to 154 ml and needed no breeze.
- **In the browser:** the card left alone (145 ml and 49 s), a new best saved over rubbish and reloaded, a finger run along the row at a phone's size, presses at the edges of the toddlers and the stand, and 300 random steps. The GPU was software, so no frame rate was measured.
- **The claims,** read against README.md. A scratch copy still proved with four slips in it: a press that digs 300 widths from the pointer, tossed sand that never lands, toddlers that never scoot, and a breeze that lifts nothing. README.md now says that those are only tested.

## 2027-01-08, a second look, at 48fd96f
The code is as it was for the review above, whose two bugs are still open.

### Bugs
**1. After half a minute of digging dry sand, she waits three minutes for her tea.** It may share a cause with the stalled gust above, but it breaks another rule, so check both after a fix.
- *Input:* open the page, turn on "Teacher sits still", slide her to 1300, and set "Dampen the sand" to 0. From 165 s, press the foot of the dunes three times a second for 30 s: five times at 1100, five at 600, and so on. Then touch nothing.
- *Right answer:* "Wherever the controls are left, her cup is empty within two minutes of the last toddler emptying or the last command" (README.md, and the ticket in d49005f). README.md says that this is tested even after ten digs a second for ten seconds. Undug, her cup is empty 23 s after the toddlers are.
- *What it did:* with the world's code built natively, her cup was empty 186 s after the last dig for `World(1)`, and 182 s after it for `World(2)`. The digs were `:dig(:column(…))`, 20 steps apart, from step 9,900. The first 60 of them alone gave 127 s. At the default dampness, from 194 s, the 90 gave 22 s.
- *In the browser:* 446,944 grains, over half of all the sand, were "on the move" at the last press. After 92 s more, 334,443 still were, she hadn't had a sip, and she was still saying "What a helpful breeze!". That run then reached my limit of an hour, so the times beyond two minutes are native only.

**2. On a small upright phone, her speech bubble covers the figures, and the figures cover her.** This is minor.
- *Input:* open the page at 375 by 553, which is about what a small phone's browser leaves. Turn on "Teacher sits still", slide her to 1330, and wait 5 s.
- *Right answer:* the teacher and the tea's figures can both be seen. The ticket in dcd4d0f puts the figures in the empty sky, and README.md only has them hidden by the card.
- *What it did:* the figures' panel hid her from the waist up, with her face and cup. "Put me down, please!" lay over "Drunk" and "Spilt", so neither could be read, just while the tea was spilling.
- *Also:* with nothing touched, the greeting already lies across both best scores. Looking once a second for 100 s, the bubble overlapped the panel 29 times at that size, and 67 times at 360 by 560. It never did at 360 by 640, 390 by 664 or 390 by 844.

### What was tried
- **Afternoons with no digging, natively:** 135, over a grid of pivots, seats and dampness, with spires dried all at once, the stand rolled through tall dunes, and everyone tickled empty. No gust took over 30 s, and her cup was empty within 41 s of the sand running out, unless the gust was called first.
- **Afternoons with digging, natively:** 65. Thirty presses of "Dig" didn't stall the gust. Sixty-four digs in dry sand, at four a second in two to four places, made it take up to 334 s.
- **README.md's gap on resting:** in none of those 200 did a plank that leaned on a dune earn a whole second as held level.
- **In the browser, with nothing wrong:** 24 to 240 frames a second gave the same pace, and 10 gave slow motion. I also tried a hidden tab, a lost GPU with the card closed, arrow keys on a slider at 15 to 60 frames a second, a drag that leaves the picture, "Start again" twice, two cards in a row, and bests that were erased under an open page. The card fitted the window at nine sizes, from 320 by 568 to 2560 by 700.
- **Too slight to count:** on a steep plank, a press on the downhill rim of a hood tickles the next toddler. Two clicks on a switch within one frame count as one. At 320 wide, the end of "Winnie 14.0 kg" is cut off.
