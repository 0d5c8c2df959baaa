# Between Two Tides

A slab of rocky coast, cut open so that you can see into its tide pools. It runs in a browser that has WebGPU.

It opens at high water, and waits while you build. Then the tide goes out for 80 seconds, and strands the pools. The sun turns shallow ones hot and briny, rain floats on top, and weedy corners grow stale at night. Stranded water is tinted: turquoise is a refuge for all three kinds of crab, and each other color names one of its troubles, and deepens with each kind that can't stay there, for whatever reason. The crabs crowd into what's left until the sea returns. None ever dies, but the page counts those that each tide drives out, and reports where and why. Left alone, the first low tide falls at noon, the second at night and the third in the rain.

- **Chip** a hollow, or **fill** one in. A hollow that's chipped above the tide stays dry until water reaches it.
- Drag the **rocks** to shade a pool, plant or pull **weed**, and let more **crabs** out of the bucket. The keys 1 to 5 choose these tools.
- Point at water to read it, or hold a finger on it with Chip chosen. Tint the pools by heat, salt or oxygen alone.
- With a keyboard, Tab to the shore, point with the arrows and hold Space or Enter to press. On a touch screen, each finger works by itself.
- **Let the tide go** when you're ready. Call a shower, pause, or hurry time along.
- Read the report, change something, and **try that tide again** with what you've built, or **undo your changes**. **Keep going** runs tide after tide without a stop.

Run it with:

    stet run     # serves it at http://127.0.0.1:8080
    stet prove   # proves the rules
    stet test    # runs the tests, which takes a few minutes

## Settled rules

- **A trickle joins pools only in the direction that it runs.** Two waters are one pool, for mixing, for the signs and for the crabs, once both stand a quarter of a cell over the rock between them. Until then the higher spills into the lower, and gets nothing back. So a pool's thin edge doesn't mix with it, and leaves a crust as it dries.
- **A crab is driven out** if it had settled in a hollow, and no cell is left for it there, whether the water went bad, dried up, drained away or was filled in. A crab that only wades through bad water doesn't count, nor one that the ebb leaves on a ledge.
- **It counts after a second's grace,** which is 60 steps of the world, unless by then that pool has had a cell for it again, it has reached other water that has one, or it has been scooped up. That goes for a cut-off corner too. If that cell is in water that's only running off, as from a pool that's being filled in, a new second starts when it's gone. A crab counts once a tide at most, in the tide in which its second ends. The grace delays only the count, and the crab sets off at once.
- **A crab whose pool is joined to the sea, or to one that suits it, isn't counted.**
- **A cell of any size is a refuge,** even one that the floor or the surface cuts to a sliver. Under the Refuges tint, each refuge in a pool that has a sign is underlined in turquoise, so that both the line and any crab on it show.
- **Crabs that share a spot are drawn in a heap,** and a little smaller, so that they can be counted. That doesn't change where they really are, and the bucket takes the one that's drawn under it. **A heap rises out of the water only where its crabs can't fit side by side in water that suits them,** or for half a second as one slips past.
- **A sign's heading goes by the share of its pool's water, by volume, that doesn't suit all three kinds.** Under a fifth is "Refuge", from a fifth to a half is "Partly hot", over a half is "Mostly hot", and only all of it is "Hot". Likewise for briny, fresh and stale, whichever the most cells have. Its second line goes by each kind alone, so one cell can make that "All can stay", even under plain "Hot".
- **Each sign is tied to its pool by a stem,** and takes the nearest free place under or over it. It covers no other sign, stem, pool or control. Where there isn't room for them all, **the widest pools choose first, and a pool with no place left goes without.** A pool that the slider has moved out of view takes its sign with it.
- **A reload gives a new shore.**

### Presses

- **A press on a control never uses a tool.** The heading, the report, the questions, the legend and the words of the tool's hint all count as controls. Signs and pins let a press through.
- **Nor does a press within half a second and 20 pixels of one on a control,** even if that control has gone, and however long it's then held. The half second starts again when the press on the control is lifted.
- **Chip does nothing until its press has been on the rock,** at or under the floor. **Fill does nothing until its press has been at most three cells above the uncut rock.** From then on, each works wherever it's dragged, until it's lifted. That goes for the mouse, the keys and fingers.
- **A finger can safely read water with Chip,** so long as it stays off the rock, **and with Rocks,** unless it lands on a boulder. Fill is safe only in the sea, more than three cells above the uncut rock, and so never in a pool. Weed and Crabs act wherever they're pressed.
- **Each finger works by itself, on the shore and on the controls.** A control answers once for each finger that lands on it and lifts from it. A finger on the shore keeps the tool that it began with, through any question. The probe gives one reading, for the pointer that moved last, and goes back to a finger that's still down when that one leaves.
- **A tap on a crab's name opens its card,** which stays until the next tap on that name or anywhere else. A mouse gets the same card by pointing, and the keys by Tab.

### Waiting

- **The world waits at each high water** for "Let the tide go", which also ends a pause. Keep going skips later waits and their reports, but not the first, or the one after Try that tide again or Start over.
- **While it waits, the clock and the weather stand still.** Nothing warms, dries, breathes or grows, no crab walks or is counted, and no shower can be called. Ripples, clouds and claws go on moving, but only in the picture.
- **Every tool works in a wait,** paused or not. Rocks fall. For ten seconds after Chip, Fill or the bucket, the water finds its level and crabs sink to the floor. Otherwise a wait changes nothing.
- **The forecast** gives the hour of low tide. It says "with a shower" if one is due in that tide, or if one that was called is still going.

### The report

- **Each counted crab is in one line,** for the loss that first counted it, even if it has since been scooped up. Crabs of one kind that lost the same pool in the same step share a line. The earliest loss comes first.
- **The hour and the reason are from the step of the loss,** and not from the end of its second. The reason is "pool gone" if no part of the pool is then a hollow with a quarter of a cell of water. Otherwise it's whichever of that kind's limits is broken by the most of the pool's water, by volume. Ties go to hot, briny, fresh and stale, in that order.
- **A line takes the earliest pin within its pool,** or else a new one at the pool's middle. The report and its pins stay until a tide is next let go.

### Trying again

- **Try that tide again keeps what was built.** It takes the clock, the weather, the water, the crabs and the count back to when that tide was let go, and waits. The rock stays as it's been chipped and filled, and the boulders and the weed stay where they are. A report that's showing stays.
- **Water and crabs settle on kept rock** for ten seconds, as they do after Chip or Fill. Each column gets back the water that it had, so a filling lifts that in a wave, and a very deep one can splash the rock above the tide.
- **The weed's growth goes back with the clock.** Each plant is as tall as it was when the tide was let go. One that was planted since is a stub, even where another was pulled up.
- **It asks first only if the bucket has been used** since the tide was let go, because that's the one tool whose work it undoes.
- **In the wait that it leads to, the button reads "Undo my changes".** It can be pressed if any tool has been used since that tide was last let go, before or after going back, even if that was only the bucket. It asks first, and a yes puts the whole world back as it was when that tide was last let go. Time stands still while either question is open.
- **It's a fair test.** Two unhelped tries, with nothing touched between them, go exactly alike. So if a rock was still falling when the tide was let go, it lands in the wait, but the next try starts with it in the air again.
- **A tool has been used only if it did something.** With Chip chosen, a press on the sky, or on water to read it, doesn't count.
- **The report lists this tide's last five finished tries.** One is "helped" if a tool was used or a shower called during it, so what was kept from an earlier try doesn't mark it. The next tide starts a new list. Start over clears the report and the list, and leaves Keep going as it's set.

### Limits

- The splash from a kept filling can leave a pool above the tide.
- Settling ends after ten seconds, even with a hollow unfilled.
- In a small window, a pin may be under the open report or out of view.
- The controls are laid out for the browser's usual text size, and the browser may still zoom.
- A shore with no pools counts no crab.
- The bucket alone lets "Undo my changes" be pressed.
- A finger that's still down goes on working after "Undo them" or "Get a new shore".
- A crab in a dense heap may be hidden for most of a second.

## The rules

Water under a quarter of a cell deep isn't a pool. A step is a sixtieth of a second, and a column is an upright slice of the shore, one cell wide.

The rules below are proved one step, or one use of a tool or a button, at a time. It's also proved that the page moves water and walks crabs in no other way, short of going back to an earlier shore. The rest of the page's wiring is only tested: that it passes on the right tool and place, leaves the clock alone in a wait, and shows what was worked out.

These are proved:

- **Evaporation removes water and leaves every unit of salt behind.** It takes just the water that's asked for, or all that there is. Rain, sun, weed and crabs never change the salt in a column, dry crusts included.
- **Only the tide changes how much salt the shore has.** In each step, the shore gains the salt of the seawater that came in, and loses that of the water that went out. The tide never makes water saltier or fresher than both the sea and the water that it found.
- **Separate pools trade nothing until water joins them.** Nothing crosses bare rock. Only water that stands above a lip crosses it, even in the rain. Between two pools, water, salt, heat and oxygen pass only from the higher to the lower, and not at all if they lie level.
  - The tide touches only water that's joined to the sea. It lifts none above the sea, and draws none down past a lip.
  - The sky, a weed and a crab's breath each change one column alone, and what the sky does to it depends on no other.
  - Those are proved of each part of a step. Of a whole step, it's proved that only overflow takes salt past a lip beyond the sea's edge. The same for water, heat and oxygen is only tested.
- **Only Chip and Fill change the rock.** A step leaves every floor exactly where it was, and so do the other tools and Try that tide again. Undo my changes and Start over put back an earlier shore, and Start over always asks first.
- **A crab abandons its pool only when no cell there is within its limits.** Each goes by its own kind's limits. While its pool has a cell for it, it never steps out. If the pool shrinks and leaves it dry, it heads back there. Once there's no such cell, it gives the pool up.
- **A crab walks toward a cell that suits it,** if the shore has one. Each step takes it at least a thousandth of a cell nearer, until it's there, and never moves it more than a tenth of a cell along the shore. A falling crab doesn't walk, and isn't held to this rule or the last until it lands.
- **No tool changes any column's water, salt, heat or oxygen,** or the count. Only the bucket touches crabs, one at a time.
- **Chip and Fill change nothing, and aren't help, until the press has come low enough.** Chip starts just when it's at or under the floor, and Fill just when it's at most three cells above the uncut rock. Neither then stops by itself. With Chip, a press that lands where the probe gives a reading changes nothing.
- **A sign goes by the crabs' own rule** for which kinds can stay in its pool. It says "All can stay" just when all three can, and "None can stay" just when none can. The share that its heading goes by is true of the pool's water. Its other words, such as "Only green can stay", are only tested.
- **Each cell that's chosen for underlining is a refuge for all three kinds,** by the crabs' own rule, and the bottom of every such refuge in the pool is chosen.
- **No sign is placed over another,** or over a stem, a pool or a control, and each one's stem reaches its own pool. That's for the sizes and places that the page measures.
- **The probe's figures are within a crab's limits just when the cell is,** and each is less than one from the truth.
- **The count gains just the crabs that lost the pool that they'd settled in, and whose second of grace has run out,** and starts again at high water. Telling a hollow from a ledge, or from water that's running off, is only tested.
- **In a wait, nothing warms, dries, breathes or grows.** Water only flows, mixes and is washed by the sea, by the rules above. The weather and the count stay as they are, no crab moves along the shore, and no crab's second of grace runs. No shower can be called. Once the settling is over, only a boulder can move by itself, but it isn't proved that the settling ends after ten seconds.
- **A tide that's tried again starts from exactly the same world,** however long the wait, if no tool has been used since it was last let go. That the two then end alike is only tested.
- **A try is marked "helped" just when a tool was used or a shower called during it.** A press that changes anything counts as using a tool. It's only tested that no other press does.
- **Trying a tide again loses nothing that was chipped, filled, dragged, planted or pulled.** Every floor, plant and boulder keeps its place along the shore, through the wait and as the tide is let go. The clock, the weather, the crabs, the count and each column's water, salt, heat and oxygen go back to just what they were when the tide was last let go. If the bucket has been used since, that takes a yes. How tall the kept weed is, and that water and crabs then settle, are only tested.
- **Undo my changes puts back exactly the world that the tide was last let go in, and only after a yes.** It works just in the wait after going back, and if a tool has been used since that tide was let go. It leaves the report and the tries. The button's words, and when it can be pressed, are only tested.
- **A report's lines add up to the tide's count,** and are in order of time. A counted crab keeps the pool and the moment of the loss that first counted it. Which reason a line gives, which crabs share it, and which pin it has and where, are only tested.

These are only tested:

- Water does flow and mix where it's joined, pools lie level, and the sea rises, falls and rinses them.
- Rain floats and brine sinks. Shallow pools overheat, shade saves them, and weed uses up oxygen at night.
- A falling crab lands. A crab keeps to a goal for long enough to get there, at a lively pace, and its body paddles to the depth of the cell that it chose.
- What the tools do to the rock, the boulders and the weed, whether by a mouse, the keys or two fingers at once.
- That a press on a control, or just after one and close by, uses no tool. It's proved only that the page checks each press before it starts a tool.
- That every control answers each finger once, and that a tap opens a crab's card. Touch is emulated in Chromium, and hasn't been tried on a real screen.
- Which pools get a sign, the words of its heading and the trouble that they name, and its number of crabs. Which cell the probe reads. The page shows the signs, the probe's figures and the count that were worked out, though a sign may be 0.4 seconds old. A refuge that has gone is taken off its sign in the same frame.
- In windows from 300 pixels wide, the controls are all in view, and the signs are whole and clear of them and of each other. A sign that has room gets a place, and the widest pools choose first.
- In a wait, the sea fills a hollow, rocks fall, crabs land and the picture moves. Three tides end exactly alike with waits and without.
- The forecast, the clock, the report's words, the list of tries, and that the page shows them and the pins. In windows from 300 pixels wide the report is in view, scrolls if it has to, and folds clear of the controls. At 1280 by 800 it ends above the highest rock.
- Each crab in a heap can be made out, though one may be hidden for a moment as it slips past another. No heap stays out of water that has room for it, through five tides and in pools of many shapes.
- The refuges' underlines show, and so do the crabs on them, and no water is turquoise unless its pool has a refuge. The tint takes a fraction of a second to fade.
- The sky, rock, shadows, waterline, tints, salt crusts, rain, weed and crabs show in the picture, and a narrow window's slider moves the picture, the signs and the tools together. Steam, bubbles, chips and the salt and oxygen tints are tested without the GPU. Other ornaments, such as gulls, have only been looked at.

slow/plant_mistakes.py plants 35 mistakes in the picture and the weather, one at a time, and expects a test to catch each. It takes many minutes, so run it by hand after changing those tests.

The proofs are about calls that return. Indexes and sums are checked as the page runs, so it isn't proved that a step never panics or that no sum overflows. The rates are chosen to show in a minute what takes hours, and aren't measurements.

## The code

It's all in site/src. rules/ has the water and the crab's rule, with their claims. life/ has the weather, the living things and the tools, and can change the water only through the rules. The claims about a whole step are in its world.stet, those about the tools in hand.stet, and those about waits and tries in session.stet. draw/ has the shaders, starting from scene.stet, and the signs' layout. play.stet has the page's state and its loop, and app.stet, controls.stet, signs.stet and report_card.stet have its views. presses.stet tells a stray press, and taps.stet clicks for the fingers.

The page uses Stet's look, icons, dialog, tooltips and shortcuts. A finger can't open a hover card, so a tapped one is drawn in widgets/floating. The signs leave that out, because it places one box at a time, and they have to avoid each other. The page leaves out extra/zoomable, because a drag belongs to the tools. The report is a few sentences that fold away, so it's the browser's own details element and not a table. A narrow window gets a slider to look along the shore.
