# Nine Toddlers Full of Sand

This is a game for a browser. A teacher tries to hold a seesaw level while nine toddlers leak 864,000 grains of coloured sand from their boots, cuffs and hoods. The sand slides along the plank, runs into her bucket whenever her end dips, and spills into striped dunes. Your job is to mind her tea until the dunes prop the plank level and she can drink it.

## Your first afternoon
Run this, and open http://127.0.0.1:8080 in a browser that has WebGPU.

    stet run

1. Watch for a while. She overcorrects, so the plank wobbles, and her tea slops whenever it's steep.
2. Turn on "Teacher sits still", and drag her along the plank yourself. Keep the bubble in the stand's spirit level between its marks.
3. After two or three minutes the dunes prop the plank, she drinks, and you get a report card. Left alone, she earns one star. A steady hand earns three.
4. The empty toddlers nap, until a gust blows every grain back into them and the next afternoon begins.

You can also play without a browser. This plays one afternoon untouched, and one with her stranded in the air. It takes about ten seconds.

    stet eval --for 2m site/src/world.stet <<'END'
    fn play(commands: [Command]) -> Card { var world = afternoon_with(commands); card_after(edit world) }
    play([])
    play([:sit_still(true), :slide_teacher(1150)])
    END

It prints their report cards, with the millilitres drunk and the seconds held level.

    play([]) => Card { drunk: 145, seconds: 48, is_wriggly: false }
    play([:sit_still(true), :slide_teacher(1150)]) => Card { drunk: 50, seconds: 0, is_wriggly: false }

## The controls
All of these are in the tray below the picture, where a keyboard can reach them. On a touch screen, each finger can do one of them in the picture. What they do is only tested, except where a rule below is proved.

- **Tickle a toddler** to release a pocketful, which is a kilogram. Run a finger along the row to get them all.
- **Drag the teacher.** Six seconds later she goes back to her own ideas, unless "Teacher sits still" is on.
- **Drag the stand** to shift the pivot.
- **Dampen the sand.** Damp sand leaks slowly, clings to the plank and builds spires, which slump when they dry.
- **Press the bucket** to tip it out. She does that herself when it overflows.
- **Press a dune,** or "Dig", to toss a spadeful into her bucket.
- **Press "Start again"** to call the gust early.
- **Turn on "Wriggly toddlers"** for a harder afternoon.

## The rules
Each subject lists what `stet prove --thorough` proves, and then what `stet test --thorough --scripts` only tests. The world takes 60 steps a second, and distances are in grains' widths.

All the proofs rely on two things that are only tested: that a step never panics, and that it moves each loose grain once, by the rule for what that grain is doing.

### The sand
**Proved:**
- Sand never appears or vanishes. For each colour, the grains in its toddler, on the move, in the bucket and in the dunes add up to 96,000. The tally that's handed to the tray comes to 864,000.
- A child gets lighter by exactly what falls out, and each grain that it loses becomes one falling grain of its colour. Without a gust, no grain goes back or is on its way back.
- A sliding grain is always between the plank's ends.
- A falling grain only starts to slide at the plank's surface, and always does if it comes to that from above. One that has left the plank, or is beneath it, drops past it however it swings.
- A sliding grain only goes into the bucket when it's at the bucket. A falling or tumbling one never does.

**Only tested:**
- The toddlers do leak. No proof says how fast, or how grains move.
- A heap on the plank is no taller than its grains make it.
- The bucket holds 16,000 grains, and none while it's tipped.

### The seesaw
**Proved:**
- The turning force is exactly the sum of weight times whole widths from the pivot. It counts the riders, wherever they've scooted to, and each grain that's pocketed, sliding or in the bucket. Other sand adds nothing, and sand in the bucket only ever pulls her end down.
- A sliding grain counts at the column that it's in. That's proved for the CPU, which does the weighing, and not for the GPU.
- Each step turns the plank once, by that force. It weighs the sand and the toddlers after they've moved, about the pivot's new place, and the teacher before she shuffles. A control moves none of them until the next step.
- From level and still, the heavier end goes down unless a dune holds it, if it's heavier by at least what she adds by sliding about two widths.
- The plank never ends a step sunk into the ground or a dune, and the dunes never block it from coming level. The exception is sand that's above the axle or within 90 widths of the pivot. The plank can swing into that, and has pushed it aside a step later.

**Only tested:**
- The riders and the bucket's grains weigh where they're drawn, to the nearest width.
- No proof says how far or how fast the plank swings, or where the teacher chooses to sit.

### The dunes
**Proved:**
- Dunes have no holes and no floating grains. A grain lands on top with its colour and tone, and changes none below it.
- In a step with no gust, each grain in a dune stays as it is or comes off the top, and each new one has that step's tone.
- A tumbling grain settles on the column that it's over, or on a lower one. A crowd tumbles faster, so that can be four columns away for each 32 grains that have left its column ahead of it in the step.
- The tone follows the plank once in each step. While an end dips by 0.006 a second or more, the tone only moves that end's way, which is paler for the toddlers' and deeper for hers.
- Every wobble shows, however far from level it is. If the slope changes by 0.05 or more and comes back, taking up to five seconds each way, the tone ranges over at least a third of the way from palest to deepest.
- A plank that has been still for ten seconds lays one even tone, which depends only on its tilt.

**Only tested:**
- Sand does land during a wobble, and an afternoon left alone has a pair of bold, clean stripes for each.
- A still plank's tone is deeper the further her end is down.
- A dune at rest doesn't crumble. Tumbling sand settles within 30 seconds, even if it's half of all the sand.

### The tea
**Proved:**
- Cup, drunk and spilt always make 250 ml, and no more than 200 is ever spilt. That also holds for the whole millilitres that are handed to the page, where the cup only reads 0 when it's empty.
- Until the gust, a slope beyond 0.05 either way makes the cup lose 2 ml a second for each 0.1 beyond, but it never slops below 50 ml.
- She only drinks while the plank is exactly level, with a dune under its heavier end. That dune is as tall as the axle, and at least 90 widths from the pivot. A step of drinking takes a 960th of a cupful, or all that's left.

**Only tested:**
- She does drink, once in each step, so a full cup takes 16 seconds.
- While the tea slops, drops fall, the spirit level warns you, and she complains in turns with her other remarks.
- However you've dug, and wherever the controls are left, her cup is empty within two minutes of the last toddler emptying or the last command, whichever is later, unless you call the gust.

### The breeze
**Proved:**
- A breeze blows just when the toddlers have been empty for four seconds, there's tea left, the plank isn't propped level, and no gust has been called. It's aimed at whichever end is now the heavier.
- Each puff takes at most one grain from the top of a column, and none once that end's tallest dune reaches the axle. It only lowers either end's tallest dune while that's above the axle.

**Only tested:**
- It puffs once a step, lifts sand, heaps that under the heavier end, and takes little more than the heap needs.
- Left wholly alone, she needs no breeze.

### The score
**Proved:**
- Until the gust, a step counts as held level just when the slope is within 0.05, the plank isn't resting on sand or ground, some toddler has sand, and there's tea left.
- A report card comes just when she finishes her cup before the gust. It has that step's figures, and doesn't change until the next afternoon begins.
- The score is the millilitres drunk plus the whole seconds held level. It earns one star, two from 270, or three from 360.
- A card is never a wriggly one if the switch was off at any time after the first ten seconds.
- There's one best score for calm afternoons and one for wriggly, and neither goes down. Only a card of its kind raises it, and just when the card is the first or scores more. Adding what another tab has saved gives the better of the two.

**Only tested:**
- A plank that isn't level knows when it's resting.
- A card is a wriggly one if the switch was on from ten seconds in until the last sip. An afternoon with digging is scored like any other.
- The card stays up until you close it or the next afternoon begins.
- The page counts each card toward the bests, and keeps them in the browser. If they can't be read, it opens with none. If they can't be saved, they last until it's closed.

### Wriggly toddlers
**Proved:**
- A scoot only begins after they've shown which way for a second and a half. It's to the place that was shown, which is at least 10 widths away and within 20 of their usual seats. The next is due 8 to 14 seconds after it begins.
- No scoot begins while the plank is propped level, or once they're all empty.
- They make for home whenever the switch is off or the gust has been called, even on a propped plank. That isn't a scoot.

**Only tested:**
- They do scoot when one is due, and the first is due 8 to 14 seconds after the switch goes on. One that was put off gets a whole new warning.
- They go together at 8 widths a second, get there, and leak and are tickled there.

### The spade
**Proved:**
- The mouse or a finger asks for a dig as it's pressed on a dune, and never as it's held, moved or lifted. Until the gust, each dig that's asked for is done once, in the next step, however quickly it follows the last.
- A dig is at the column that was asked for. "Dig" chooses the tallest from 265 to 1615, or the leftmost of those that tie, and takes nothing if they're all bare.
- A dig takes 4,000 grains, or half a kilogram, off the top of a strip that's 50 widths wide and centred on that column. The edge of the ground cuts the strip short, and one that holds less is left bare. Each column gives the same, to within a grain, unless it runs out.
- All that's dug is tossed, on a flight that's set to last under two seconds, and only goes into the bucket while that's upright.
- If you don't dig, the spade moves no sand and draws no random numbers.

**Only tested:**
- A press can dig any dune that you can see, at the column under the pointer, and every window shows 265 to 1615. The page passes each press on just once, and holding a key down on "Dig" digs no more.
- The toddlers, the teacher and the bucket keep their presses, even with a dune behind them. The gaps between the toddlers' boots belong to the toddlers.
- In front of a dune, the stand keeps only the presses that are between its legs, or within 20 widths of its legs, wheels or spirit level, not counting the warning. With no dune behind it, it keeps any within 65 widths of the pivot.
- The sides of a hole slump.
- Tossed sand arrives in time, wherever the bucket has moved to. The bucket keeps what it can, and the rest falls to the dunes below.

### The gust
**Proved:**
- Unless it's called, a gust only comes once every toddler and her cup are empty.
- Once it's called, nothing more is dug, spilt, counted or scored, no child gets lighter, and no dune grows. A sliding or tumbling grain is sent home as soon as it's next moved.
- After 35 seconds there are no dunes left, however much sand is on the move.
- It ends just when the toddlers are all full. The next afternoon then begins, with no seconds and 250 ml, and that's the only time that her cup is refilled.

**Only tested:**
- It does come, after a nap of 25 seconds. Any command, such as a dig, restarts the nap.
- She may go on drinking in it, and sand that's already tossed flies on.
- However you've played, it empties the bucket and has every grain home within 40 seconds, whether it was called or came by itself.

### Whole afternoons
These figures are **only tested,** to within one, with seed 1 and no digging. world.tests also has the dunes' outlines. Bold sand has one of the two palest or two deepest tones, and is counted at 200 seconds.

| Afternoon | Drunk | Held level | Bold sand | The gust lasts |
|-|-|-|-|-|
| She's left alone. | 145 ml | 48 s | 62% | 26.7 s |
| She sits still at 1300. | 50 ml | 13 s | 77% | 27.6 s |
| She sits there with dry sand and wriggly toddlers, and Zuri is tickled. | 50 ml | 26 s | 62% | 27.5 s |

### The window
**Only tested,** as all of the drawing is:
- In an upright window that's at least 320 wide and 550 tall, the figures cover no rider at any tilt. Her speech bubble stops short of the figures, and wraps at the window's left edge.
- Where an upright window has little sky, the figures make a bar along the top, and the hint moves down to the grass. A short window that's wider than 375 may get a taller picture, so that more of the tray has to be scrolled to.
- In a window that has little sky, the report card stands in for the title, and on a short upright phone for the figures too.
- The tray is at most 395 pixels tall in a window that's 320 wide, 328 at 390, 185 at 576, and 105 at 1280.

## How far the tests go
- Six whole afternoons are played at random, two of them wriggly and two with digging.
- Her two minutes are tried for ten settings, two wriggly afternoons, fifteen random plays, and ten plays of heavy digging.
- The gust is timed after digging, after random play, and with up to half of all the sand tumbling.
- Tests in a browser look at the picture, read back the page, use three fingers at once, and lose the GPU in mid-drag. They check the figures in 150 upright windows, and that the card is clear of the riders in three.
- Their GPU is software, so no real frame rate has been measured. The card is in a live region, but no real screen reader has been tried.

## Liberties
- The pivot has a weak spring, so a small imbalance leans the plank without grounding it.
- Sand that gathers under the low end lifts it.
- A plank that stalls with its heavier end a few millionths above level is helped the rest of the way.
- Sand runs along the plank more eagerly than gravity would pull it.
- Sand also spills over the plank's side, which looks like falling through it.
- Pocketed sand weighs at its toddler's seat, however the child leans or giggles.
- The toddlers scoot a whole width at a time, so that they weigh just where they're drawn.
- Tea weighs nothing and wets nothing. Its drops pass in front of everything, and are gone when they reach the dunes or the ground.
- Only the plank meets the dunes and the ground. Legs and the bucket pass in front of them.
- The breeze blows toward its heap from both sides, and its sand passes in front of the plank and the bucket.
- Tossed sand passes in front of everything, and her speech bubble is see-through meanwhile.
- The spade leaves the sandpit while it digs, and quick presses each show one.
- Sand stops at the edges of the ground, or turns back if there's no room, and no dune grows more than 50 widths above the axle.
- A pixel of dune covers several grains, and shows the colour that most of them have, if there is one.

## The code
It's all in site/src. Start with world.stet, which obeys commands, steps everything and ends each afternoon. Each proved rule is a `claim` there, or in its subject's file. The world runs on the CPU, so that the grains that are proved about are the ones that are drawn.

- layout.stet says where things are, and camera.stet how much of that a window shows.
- sand.stet and dunes.stet hold the grains, and shade.stet gives them their tone. flow.stet, breeze.stet, gust.stet, spade.stet and toss.stet move them.
- balance.stet weighs the plank, and seesaw.stet turns it.
- toddlers.stet, row.stet and teacher.stet move the people, and remarks.stet chooses her words.
- tea.stet, afternoon.stet and bests.stet keep the score.
- app.stet, hand.stet, tray.stet and scoreboard.stet are the page, and site/style.css lays it out. stand.stet has the shapes by which the stand is drawn and pressed.
- art/ draws with the GPU, starting from art/scene.stet. There are no images, since each figure is a list of ovals, slabs and arcs.

A subject's tests are beside its code, as gust.tests is beside gust.stet. teatime.tests checks that she always gets her tea, play.tests has the random player, and helpers.tests has what they all share. The tests that need a browser are in page/ and app.tests. All of them together take about 25 minutes, so run one file as you work, as in `stet test site/src/spade.tests`.

Some spec functions and test models, such as `turning_force`, `is_held_level` and `fair_shares`, look like copies of the code that they check. Keep them apart from it, so that one slip can't change both.

The tray uses Stet's look and the browser's own sliders. Her remarks aren't widgets/toasts, since they have to follow her head and last as long as their cause does. The report card isn't widgets/dialog, which would block the page, or a toast, which is a line of text in a corner of the window.
