# Nine Toddlers Full of Sand

A teacher tries to hold a seesaw level while nine toddlers leak 864,000 grains of coloured sand from their boots, cuffs and hoods. The sand slides along the plank, runs into her bucket whenever her end dips, and spills into dunes. It lands pale while the toddlers are down and deep while she is, so every wobble leaves a pair of stripes. After two or three minutes the dunes prop the plank level, and she drinks her tea. The empty toddlers nap, until a gust blows every grain back into the child that it came from.

    stet run    # serves it at http://127.0.0.1:8080, for a browser that has WebGPU

## What you can do
- **Tickle a toddler** to release a pocketful, which is a kilogram. Run a finger along the row to get them all.
- **Drag the teacher.** Six seconds later she goes back to her own overcorrecting, unless you turn on "Teacher sits still" and do the balancing yourself.
- **Drag the stand** to shift the pivot. Its spirit level shows how you're doing.
- **Dampen the sand.** Damp sand leaks slowly, clings to the plank and builds spires, which slump when they dry.
- **Press the bucket** to tip it out. She does that herself when it overflows.
- **Start again** calls the gust early.

All of these are also in the tray below the picture, where a keyboard can reach them.

## Its rules
These are proved, by `stet prove --thorough`:
- **Sand never appears or vanishes.** For each colour, the grains in its toddler, on the move, in the bucket and in the dunes always add up to 96,000 (sand.stet).
- **A child gets lighter by exactly what falls out.** A leak takes one grain from that child alone, and makes one loose grain of its colour. Moving, pouring and crumbling take none from any child (sand.stet).
- **Every grain weighs by its distance from the pivot.** The turning force is exactly the sum of weight times distance, over the riders and each grain that's pocketed, on the plank or in the bucket. Sand in the air or on the dunes adds nothing, and sand in the bucket only ever pulls the teacher's end down (balance.stet). Deciding when a grain is on the plank, and how the force moves the plank, are only tested.
- **Dunes have no holes, and no floating grains** (dunes.stet).
- **The plank never sinks into the ground or a dune,** and the dunes never block it from coming level. That leaves out sand that's higher than the axle, which the plank pushes aside, and sand within 90 grains' widths of the pivot (seesaw.stet).
- **Tea is only drunk while the plank is propped exactly level** (teacher.stet), and that takes a dune as tall as the axle (seesaw.stet).

The rest is only tested, by `stet test --thorough --scripts`: how grains move, what dampness does, the stripes, the size of a pocketful, the controls, and that the parts above are wired together. That the tea gets drunk in the end is tested for eight settings of the controls, and isn't promised for every way of playing. Tests in a browser look in the picture for the toddlers, the teacher, her cup and bucket, the plank, the stand, running sand, striped dunes and the playground, and read back the figures and some of her remarks. Their GPU is software, so the frame rate on a real one hasn't been measured.

## Liberties
- The pivot has a weak spring, so a small imbalance leans the plank without grounding it.
- Sand that gathers under the low end lifts it.
- Sand runs along the plank more eagerly than gravity would pull it.
- A pixel of dune covers several grains, and shows the colour that most of them have.

## The code
It's all in site/src. Start with world.stet, which steps everything. flow.stet and gust.stet move the grains, and toddlers.stet and teacher.stet the people. They run on the CPU, so that the grains that are proved about are the ones that are drawn. art/ draws them with the GPU, starting from art/scene.stet. There are no images: each figure is a list of ovals, slabs and arcs. app.stet, hand.stet and tray.stet are the page.

The tray uses Stet's look and the browser's own sliders. Her remarks aren't widgets/toasts, since they have to follow her head and last as long as their cause does.
