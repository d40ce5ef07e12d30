# Nine Toddlers Full of Sand

A teacher tries to hold a seesaw level while nine toddlers leak 864,000 grains of coloured sand from their boots, cuffs and hoods. The sand slides along the plank, runs into her bucket whenever her end dips, and spills into dunes. It lands pale as the toddlers' end dips and deep as hers does, so every wobble leaves a pair of stripes. After two or three minutes the dunes prop the plank level, and she drinks her tea. If the sand runs out first, a breeze heaps it under the heavier end for her. The empty toddlers nap, until a gust blows every grain back into the child that it came from. Your job is to mind the tea: hold the plank level, spill as little as you can, and beat your best report card.

    stet run    # serves it at http://127.0.0.1:8080, for a browser that has WebGPU

## What you can do
- **Tickle a toddler** to release a pocketful, which is a kilogram. Run a finger along the row to get them all.
- **Drag the teacher.** Six seconds later she goes back to her own overcorrecting, unless you turn on "Teacher sits still" and do the balancing yourself.
- **Drag the stand** to shift the pivot. Its spirit level shows how you're doing.
- **Dampen the sand.** Damp sand leaks slowly, clings to the plank and builds spires, which slump when they dry.
- **Press the bucket** to tip it out. She does that herself when it overflows.
- **Press a dune** to dig a spadeful into her bucket. "Dig" in the tray digs at the tallest point that's in sight.
- **Start again** calls the gust early.
- **Turn on "Wriggly toddlers"** for a harder afternoon.

All of these are in the tray below the picture, where a keyboard can reach them. On a touch screen, each finger can do one of them in the picture.

## The game
**The tea slops.** Her cup holds 250 ml. While the slope is beyond 0.05 either way, it loses 2 ml a second for each 0.1 beyond, but never slops below 50 ml. Drops fall, the spirit level warns you, and she complains, in turns with whatever else she has to say. Tea weighs nothing and wets nothing. She drinks 250 ml in 16 seconds, once a dune has propped the plank level.

**Time held level** is counted while the slope is within 0.05, the plank isn't resting on sand or ground, some toddler has sand, and there's tea left.

**Wriggly toddlers** scoot along the plank together, once every 8 to 14 seconds, counted from the switch going on and then from the start of each scoot. They show which way for a second and a half first. They go at 8 widths a second, to a place at least 10 widths away and within 20 of their usual seats, and they weigh, leak and are tickled there. No scoot begins while the plank is propped level or once they're all empty, and one that was put off gets a whole new warning. When the switch goes off or the gust is called, they set off home at once, even on a propped plank.

**Each press on a dune digs one spadeful,** however quickly it follows the last. Holding or dragging digs no more, and nor does holding a key down on "Dig". "Dig" digs at the tallest point from 265 to 1615, which every window shows, or the leftmost of those that tie. With no sand there, it does nothing. A press can dig any dune that you can see. Digging restarts the nap's 25 seconds, and an afternoon with digging is scored like any other.

**The toddlers, the teacher and the bucket keep their presses,** even with a dune behind them. The gaps between the toddlers' boots belong to the toddlers, so that a finger can run along the row. In front of a dune, the stand keeps only the presses that are between its legs, or within 20 widths of its legs, wheels or spirit level, not counting the warning. The rest dig. With no dune behind it, it keeps any within 65 widths of the pivot.

**A spadeful** is 4,000 grains, or half a kilogram. It comes off the top of a strip 50 widths wide, centred on the press and cut short by the edge of the ground. Each column gives the same, to within a grain, unless it runs out, and a strip that holds less gives what it has. The sides then slump. The sand reaches her bucket within two seconds, wherever that has moved to, and weighs nothing on the way. A bucket still holds only 16,000 grains, and none while it's tipped. What a full or tipped bucket can't take falls to the dunes below it.

**The report card** comes as she finishes her cup. The score is the millilitres drunk plus the whole seconds held level, and earns one star, two from 270, or three from 360. The card stays until you close it or the next afternoon begins. In a window that has little sky, it stands in for the title while it's up, and on a short upright phone for the figures too.

**In an upright window** that's at least 320 wide and 550 tall, the figures cover no rider at any tilt, and her speech bubble covers no figure. Where there's little sky, the figures make a bar along the top, and the hint moves down to the grass. Her bubble stops short of the figures, and wraps at the window's left edge. A short window that's wider than 375 may get a taller picture, so that more of the tray has to be scrolled to.

**Best scores** are kept in the browser, one for calm afternoons and one for wriggly. An afternoon is wriggly only if the switch was on from ten seconds in until the last sip. The first score of each kind is a new best, and a tie isn't. If they can't be read, the page opens with none, and if they can't be saved, they last until it's closed.

**Once the gust is called,** nothing more is dug, spilt, counted or scored, though she may go on drinking, and sand that's already tossed flies on. However you've played, it's over within 40 seconds, whether it was called or came by itself. The next afternoon begins when it ends, with 250 ml and no seconds.

## Its rules
These are proved, by `stet prove --thorough`. The world moves on in steps, 60 to a second. Two gaps run through them all, and are only tested: that a step never panics, and that each loose grain is moved once in each step, by the rule for what it's doing, such as falling or sliding.

- **Sand never appears or vanishes.** For each colour, the grains in its toddler, on the move, in the bucket and in the dunes always add up to 96,000 (sand.stet), and the tally that's handed to the tray comes to 864,000 (report.stet).
- **A child gets lighter by exactly what falls out.** Each grain that a toddler loses becomes one falling grain of its colour (toddlers.stet). Without a gust, no grain goes back or is on its way back, and during one, no child gets lighter (flow.stet, world.stet). That they leak at all, how fast, and the size of a pocketful are only tested.
- **Unless it's called, a gust only comes once every toddler and her cup are empty,** and it ends just when the toddlers are all full (world.stet). That it does come, after a nap of 25 seconds, is only tested.
- **No dune grows in a gust, and 35 seconds after it's called there are none left,** however much sand is on the move (world.stet). In a gust, a sliding or tumbling grain is sent home as soon as it's next moved (flow.stet). That the bucket is emptied, and that every grain is home within 40 seconds, are only tested.
- **The breeze is on just when she needs it:** the toddlers have been empty for four seconds, there's tea left, the plank isn't propped level, and no gust has been called. It's aimed at whichever end is now the heavier (world.stet). Each puff takes at most one grain from the top of a column, and none once that end's tallest dune reaches the axle. It only lowers either end's tallest dune while that's above the axle (breeze.stet). That it puffs once a step, lifts any sand, carries it to the heap, and takes little more than the heap needs are only tested.
- **Every grain weighs by its distance from the pivot.** The turning force is exactly the sum of weight times distance, over the riders and each grain that's pocketed, sliding on the plank or in the bucket. The toddlers count wherever they've scooted to. Other sand adds nothing, and sand in the bucket only ever pulls the teacher's end down (balance.stet). Distances are in whole grains' widths. A sliding grain counts at the column that it's in (layout.stet). That's proved for the CPU, which does the weighing, and not for the GPU. How the other distances are rounded is only tested.
- **A sliding grain is always between the plank's ends** (sand.stet). A falling grain only starts to slide at the plank's surface, and always does if it comes to that from above. One that has left the plank, or is beneath it, drops past it however it swings. A sliding one only goes into the bucket when it's at the bucket, and one that's falling or tumbling never does (flow.stet, world.stet). That the riders and each grain in the bucket weigh where they're drawn, and that a heap on the plank is no taller than its grains make it, are only tested.
- **Each step turns the plank once, by that turning force.** It weighs the sand and the toddlers after they've moved, about the pivot's new place, and the teacher before she shuffles. A control moves none of them until the next step (world.stet). From level and still, the heavier end goes down unless a dune holds it, if it's heavier by at least what she adds by sliding about two widths (seesaw.stet). How far and how fast the plank swings is only tested.
- **The plank never ends a step sunk into the ground or a dune** (world.stet), and the dunes never block it from coming level (seesaw.stet). That leaves out sand that's higher than the axle or within 90 widths of the pivot. The plank can swing into that sand, and has pushed it aside a step later (world.stet).
- **Tea is only drunk while the plank is exactly level, with a dune under its heavier end.** That dune is as tall as the axle, and at least 90 widths from the pivot. A step of drinking takes a 960th of a cupful, or all that's left (tea.stet, world.stet). That she does drink, once in each step, is only tested.
- **Tea never appears or vanishes.** Cup, drunk and spilt always make 250 ml, and no more than 200 is ever spilt. That also holds for the whole millilitres that are handed to the page, where the cup only reads 0 when it's empty (tea.stet, report.stet). Each step slops exactly what the rule above says, until the gust is called, and then nothing. The cup is only refilled when a gust ends (world.stet).
- **A step counts as held level just when the rule above says,** and never once the gust is called. Each afternoon starts from none (world.stet). That the plank knows when it's resting is only proved for a level one.
- **A card comes just when she finishes her cup before the gust,** with that step's figures, and doesn't change until the next afternoon begins (world.stet). Its stars go by 270 and 360 (afternoon.stet). It's never a wriggly one if the switch was off at any time after the first ten seconds (world.stet). That it is one otherwise is only tested.
- **A best score never goes down.** Only a card raises it, and just when the card is of that kind and scores more. Adding what another tab has saved gives the better of the two (bests.stet). That the page hands each card over, and saves and reloads the bests, is only tested.
- **A scoot begins only after its warning,** to the place that was shown, which is at least 10 widths away and within 20 of home. The next is due 8 to 14 seconds later (row.stet). None begins on a plank that's propped level or once they're all empty. Going home isn't a scoot: they make for it whenever the switch is off or the gust has been called (world.stet). That they do scoot when one is due, their speed, that they get there, and that they leak and are tickled there are only tested.
- **One press digs one spadeful at most, and only from its own strip.** The mouse or a finger asks for a dig as it's pressed on a dune, and never as it's held, moved or lifted (hand.stet). Each dig that's asked for is done once, in the next step, unless the gust has been called (world.stet). It's at the column that was asked for, or the leftmost of the tallest from 265 to 1615, and "Dig" takes nothing if those are all bare. It takes 4,000 grains off the top of that strip or leaves it bare, evenly to within a grain, and tosses them all (spade.stet). That the column asked for is the one under the pointer is only tested. So are that every window shows 265 to 1615, telling a dune from what's in front of it, that the page passes each press on just once, the slumping and the nap's restart.
- **Tossed sand only goes into the bucket while that's upright** (toss.stet, flow.stet, world.stet). Each grain's flight is set to last under two seconds (sand.stet). That it does arrive in that time, its path, and that a bucket with room keeps it are only tested.
- **If you don't dig, the spade moves no sand and draws no random numbers** (spade.stet). That an afternoon then looks and scores as it did before there was a spade is only tested, on three afternoons, by the dunes' outline, the boldness of their stripes, the card and the length of the gust (world.tests).
- **Dunes have no holes and no floating grains, and they keep their stripes.** A grain lands on top with its colour and tone, and changes none below it (dunes.stet). A tumbling grain only settles on the column that it's over, or in a crowd, up to four columns on for each 32 grains that have left that column ahead of it in the step (flow.stet). In a step with no gust, each grain in a dune stays as it is or comes off the top, and each new one has that step's tone (world.stet). That a dune at rest doesn't crumble is only tested.
- **Every wobble shows, however far from level it is.** If the slope changes by 0.05 or more and comes back, taking up to five seconds each way, the tone for landing sand ranges over at least a third of the way from palest to deepest. While an end dips by 0.006 a second or more, the tone only moves that end's way, which is paler for the toddlers' and deeper for hers (shade.stet). The tone follows the plank once in each step (world.stet). That sand does land meanwhile, and that an afternoon left alone has bold, clean stripes, are only tested.
- **A plank that has been still for ten seconds lays one even tone,** which depends on nothing but its tilt (shade.stet). That it's deeper the further her end is down is only tested.

The rest is only tested, by `stet test --thorough --scripts`: how grains move, what dampness does, what the teacher chooses to do, the controls, and all of the drawing.

- **Random play** goes through six whole afternoons, two of them wriggly and two with digging, with commands given amid tall dunes, a full bucket, a tipped one, teatime and the gust. As it goes, it looks at where the grains, the teacher and the bucket are (play.tests).
- **However you've dug, and wherever the controls are left, her cup is empty within two minutes** of the last toddler emptying or the last command, whichever is later, unless you call the gust. That's tested for ten settings, eight of which need the breeze, for two wriggly afternoons, and after fifteen random plays, five of them wriggly. It's also tested after ten digs a second for ten seconds, fifty at once, ninety in dry sand, and four plays that dig deep holes. Left wholly alone, she needs no breeze.
- **Tumbling sand settles, and a gust is over within 40 seconds.** Both are tested on drawn dunes with up to half of all the sand tumbling, which settles within 30 seconds. The gust is also timed after digging, and after each afternoon of random play.
- **Tests in a browser** look in the picture for the toddlers, the teacher, her cup and bucket, the plank, the stand, running sand, the breeze's sand, striped dunes, drops of tea, the spirit level's warning, a scoot with its arrows, the spade and its sand, and the playground. They read back the figures, the card, the bests and some of her remarks, and check that the card is clear of the riders at three window sizes, and the tray's height at ten. They check that the figures are clear of the riders and her words in 150 upright windows. The card is in a live region, but no real screen reader has been tried. They also use three fingers at once, and lose the GPU in the middle of a drag. Their GPU is software, so the frame rate on a real one hasn't been measured.

## Liberties
- The pivot has a weak spring, so a small imbalance leans the plank without grounding it.
- Sand that gathers under the low end lifts it.
- A plank that stalls with its heavier end a few millionths above level is helped the rest of the way.
- Sand runs along the plank more eagerly than gravity would pull it.
- Sand also spills over the plank's side, which looks like falling through it.
- Pocketed sand weighs at its toddler's seat, however the child leans or giggles.
- The toddlers scoot a whole width at a time, so that they weigh just where they're drawn.
- Drops of tea pass in front of everything, and are gone when they reach the dunes or the ground.
- Only the plank meets the dunes and the ground. Legs and the bucket pass in front of them.
- The breeze blows toward its heap from both sides, and its sand passes in front of the plank and the bucket.
- Tossed sand steers for the bucket, and passes in front of everything on the way. Her speech bubble is see-through meanwhile.
- The spade leaves the sandpit while it digs, and quick presses each show one.
- Sand tumbles faster in a crowd.
- Sand stops at the edges of the ground, or turns back if there's no room, and no dune grows more than 50 widths above the axle.
- A pixel of dune covers several grains, and shows the colour that most of them have, if there is one.

## The code
It's all in site/src. Start with world.stet, which steps everything. flow.stet, breeze.stet, gust.stet, spade.stet and toss.stet move the grains, and toddlers.stet, row.stet and teacher.stet the people. tea.stet, afternoon.stet and bests.stet keep the score. shade.stet gives the grains their tone. They run on the CPU, so that the grains that are proved about are the ones that are drawn. art/ draws them with the GPU, starting from art/scene.stet. There are no images: each figure is a list of ovals, slabs and arcs. app.stet, hand.stet, tray.stet and scoreboard.stet are the page, and stand.stet has the shape by which the stand is drawn and pressed.

The tray uses Stet's look and the browser's own sliders. Her remarks aren't widgets/toasts, since they have to follow her head and last as long as their cause does. The report card isn't widgets/dialog, which would block the page, or a toast, which is a line of text in a corner of the window.
