# Between Two Tides

A slab of rocky coast, cut open so that you can see into its tide pools. It runs in a browser that has WebGPU.

Every 80 seconds the tide goes out and strands the pools. The sun turns shallow ones hot and briny, rain floats on top, and weedy corners grow stale at night. Stranded water is tinted: turquoise is a refuge for all three kinds of crab, and each other color is a trouble, which deepens with each kind that it drives out. The crabs crowd into what's left until the sea returns. None ever dies, but the page counts those that each tide drives out. Left alone, the first low tide falls at noon, the second at night and the third in the rain.

- **Chip** a hollow, or **fill** one in. A hollow that's chipped above the tide stays dry until water reaches it.
- Drag the **rocks** to shade a pool, plant or pull **weed**, and let more **crabs** out of the bucket. The keys 1 to 5 choose these tools.
- Point at water to read it, or tint the pools by heat, salt or oxygen alone.
- Call a shower, pause, or hurry time along.

Run it with:

    stet run     # serves it at http://127.0.0.1:8080
    stet prove   # proves the rules
    stet test    # runs the tests, which takes a few minutes

## The rules

These are proved, of whole numbers, for every call that returns:

- **Evaporation removes water and leaves every unit of salt behind.** It takes just the water that's asked for, or all that there is. The salt on the whole shore, dry crusts included, always equals what the sea has brought less what it has taken. Rain, sun, weed and the chisel never change the salt in a column of water.
- **Separate pools trade nothing until water joins them.** Where there's bare rock between two waters, a step of flowing and mixing leaves exactly as much water, salt, heat and oxygen on each side. The tide touches no column that isn't joined to the sea, and any other change touches one column alone. A trickle over a lip counts as joining.
- **A crab abandons its pool only when no cell there is within its limits.** While there's such a cell, the crab makes for one, and its step never ends outside the pool. Once there's none, it gives the pool up. Water under a quarter of a cell deep isn't a pool.

These are only tested:

- Water does flow and mix where it's joined, pools lie level, and the sea rinses them.
- Rain floats and brine sinks. Shallow pools overheat, shade saves them, and weed uses up oxygen at night.
- A crab that has given up finds other water, and its body paddles to the depth of the cell that it chose.
- The tools, the signs and the count of crabs driven out.
- The sky, rock, shadows, tints, weed and crabs show in the picture. Ornaments such as bubbles and gulls have only been looked at.

It isn't proved that no sum overflows. The rates are chosen to show in a minute what takes hours, and aren't measurements.

## The code

It's all in site/src. rules/ has the water and the crab's rule, with their claims. life/ has the weather, the living things and the tools, and can change the water only through the rules. draw/ has the shaders, starting from scene.stet. play.stet has the page's state and its loop, and app.stet, controls.stet and signs.stet have its views.

The page uses Stet's look, icons, tooltips and shortcuts. It leaves out extra/zoomable, because a drag belongs to the tools. A narrow window gets a slider to look along the shore.
