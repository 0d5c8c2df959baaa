# Between Two Tides

This is a slab of rocky coast for children at a seashore center, cut open so that they can see into its tide pools. They chip hollows, move rocks for shade, plant weed and let crabs out of a bucket. Then the tide goes out for 80 seconds, and they see which pools stay livable as sun, rain and seaweed change the stranded water. No crab ever dies, but the page counts those that each tide drives out, and reports where and why.

## Run it

You need Stet, and a browser that has WebGPU.

    stet run     # serves the page at http://127.0.0.1:8080
    stet prove   # proves the rules, in about a minute
    stet test    # runs the tests, in about twenty minutes

Here is how to save the first tide's three crabs.

1. Start `stet run`, and open the page in a wide window. It waits at high water, at 6 am.
2. Press **Let the tide go**. The shallow pool on the right changes color in the sun, and its crabs leave. At 7 pm the page waits again, sticks pin A in that pool, and reports:

       3 crabs driven out
       A · 9 am · 2 red crabs · too hot
       A · 10 am · 1 green crab · too hot
       Tries: 3

3. **Chip** is already chosen. Point at the rock under the pin, halfway from its foot to the bottom of the window, and hold the mouse's button down for two seconds. That makes the pool deep.
4. Press **Try that tide again**, and then **Let the tide go**. This time the report reads:

       No crab was driven out
       Tries: 3, 0

## What's proved, and what's only tested

The three rules of SPEC.md are proved.

1. **Evaporation removes water and leaves every unit of salt behind.** It takes just the water that's asked for, or all that there is.
2. **Separate pools trade nothing until water joins them.** Nothing crosses bare rock, and only water that stands above a lip crosses it, even in the rain. Between two pools, water, salt, heat and oxygen pass only from the higher to the lower, and not at all if they lie level.
3. **A crab abandons its pool only when no cell there is within its limits.** Each goes by its own kind's limits. While its pool has a cell for it, it never steps out, and if the pool shrinks and leaves it dry, it heads back there. Once there's no such cell, it gives the pool up.

Proofs also cover most of the rules about the count, the report, waiting, trying again and what a tool may change. How the water really behaves, how the controls answer and what the picture shows are only tested. The next section gives every other rule once, under **Proved** or **Only tested**.

A proof is about one step, or one use of a tool or a button. It's also proved that the page moves water and walks crabs in no other way, short of going back to an earlier shore. The rest of the page's wiring is only tested: that it passes on the right tool and place, leaves the clock alone in a wait, and shows what was worked out. The proofs are about calls that return. Indexes and sums are checked as the page runs, so it isn't proved that a step never panics or that no sum overflows.

## The rules

A step is a sixtieth of a second, and a column is an upright slice of the shore, one cell wide. The rates are chosen to show in a minute what takes hours, and aren't measurements.

### Water and rock

**Proved**

- Water under a quarter of a cell deep isn't a pool. Two waters are one pool, for mixing, for the signs and for the crabs, only once both stand a quarter of a cell over the rock between them.
- Only the tide changes how much salt the shore has. In each step, the shore gains the salt of the seawater that came in, and loses that of the water that went out. Rain, sun, weed and crabs never change the salt in a column, dry crusts included.
- The tide touches only water that's joined to the sea. It lifts none above the sea, draws none down past a lip, and never makes water saltier or fresher than both the sea and the water that it found.
- The sky, a weed and a crab's breath each change one column alone, and what the sky does to it depends on no other.
- Beyond the sea's edge, only overflow takes salt past a lip in a whole step.
- Only Chip and Fill change the rock, short of undoing or starting over.

**Only tested**

- A whole step keeps separate pools' water, heat and oxygen apart too. That's proved only of each of its parts.
- Water flows and mixes where it's joined, pools lie level, and the sea rises, falls and rinses them. A pool's thin edge leaves a crust as it dries.
- Rain floats and brine sinks. The sun turns shallow pools hot and briny, shade saves them, and weedy corners grow stale at night.
- Left alone, the first low tide falls at noon, the second at night and the third in the rain. A child can also call a shower, pause, or hurry time along.

### Crabs and the count

**Proved**

- A cell of any size is a refuge, even one that the floor or the surface cuts to a sliver.
- A crab walks toward a cell that suits it, if the shore has one. Each step takes it at least a thousandth of a cell nearer, until it's there, and never moves it more than a tenth of a cell along the shore. A falling crab doesn't walk, and isn't held to this rule or to the third of SPEC.md until it lands.
- A crab is driven out if it had made its home in a hollow, and no cell is left for it there, whether the water went bad, dried up, drained away or was filled in. So one that only wades through bad water doesn't count, nor one that the ebb leaves on a ledge.
- It sets off at once, but it counts only after a second's grace, which is 60 steps. It's spared if by then it has had a cell in that pool, in the sea or another pool that's joined to that, or in other water that it has reached. That goes for a cut-off corner too. If that cell is in water that's only running off, as from a pool that's being filled in, a new second starts when it's gone.
- A crab counts once a tide at most, in the tide in which its second ends. The count starts again at high water.

**Only tested**

- The program tells a hollow from a ledge, and from water that's running off. The proofs above rely on that.
- A crab that's scooped up within its second isn't counted.
- A falling crab lands. A crab keeps to a goal for long enough to get there, at a lively pace, and its body paddles to the depth of the cell that it chose.
- Crabs that share a spot are drawn in a heap, and a little smaller, so that each can be made out. That doesn't change where they really are, and the bucket takes the one that's drawn under it.
- A heap rises out of the water only where its crabs can't fit side by side in water that suits them, or for half a second as one slips past.

### Tools and presses

**Proved**

- No tool changes any column's water, salt, heat or oxygen, or the count. Only the bucket touches crabs, one at a time.
- Chip changes nothing until its press has been at or under the floor, and Fill nothing until its press has been at most three cells above the uncut rock. Each starts just then, and never stops by itself. So with Chip, a press that lands where the probe gives a reading changes nothing.
- A press that changes anything counts as using a tool.
- Before it starts a tool, the page checks that the press isn't a stray, as described below.

**Only tested**

- **Chip** cuts a hollow, and **Fill** fills one in. A hollow that's chipped above the tide stays dry until water reaches it. **Rocks** drags a boulder, **Weed** plants or pulls weed, and **Crabs** lets a crab out of the bucket or scoops one up. The keys 1 to 5 choose these tools.
- Once it has started, a tool works wherever it's dragged, until it's lifted. That goes for the mouse's left button, for fingers and for the keys. With the keys, Tab to the shore, point with the arrows, and hold Space or Enter to press.
- A press that changes nothing isn't a use of a tool.
- A press on a control never uses a tool. The heading, the report, the questions, the legend and the words of the tool's hint all count as controls. Signs and pins let a press through.
- A press within half a second and 20 pixels of one on a control is a stray, and uses no tool either, even if that control has gone, and however long it's then held. The half second starts again when the press on the control is lifted.
- Each finger works by itself, on the shore and on the controls. A control answers once for each finger that lands on it and lifts from it. A finger on the shore keeps the tool that it began with, through any question.
- A finger can safely read water with Chip, so long as it stays off the rock, and with Rocks, unless it lands on a boulder. Fill is safe only in the sea, high over the rock, and so never in a pool. Weed and Crabs act wherever they're pressed.

### Signs, tints and the probe

**Proved**

- A sign goes by the crabs' own rule for which kinds can stay in its pool. Its second line says "All can stay" just when all three can, and "None can stay" just when none can. One cell is enough for that, even under plain "Hot".
- A sign measures the share of its pool's water, by volume, that doesn't suit all three kinds. That's under a fifth, from a fifth to a half, over a half, or all of it.
- No sign is placed over another, or over a stem, a pool or a control, and each one's stem reaches its own pool. That's for the sizes and places that the page measures.
- Each cell that's chosen for underlining is a refuge for all three kinds, and the bottom of every such refuge in the pool is chosen.
- The probe's figures are within a crab's limits just when the cell is, and each is less than one from the truth.

**Only tested**

- Those four shares are headed "Refuge", "Partly hot", "Mostly hot" and "Hot". The same goes for briny, fresh and stale, whichever the most cells have. A sign also counts its crabs, and if only some kinds can stay, it names them. A pool under three columns wide gets none.
- A sign may be 0.4 seconds old, but a refuge that has gone is taken off it in the same frame.
- A sign takes the nearest free place under or over its pool. The widest pools choose first, and only a pool with no place left goes without.
- Stranded water is tinted, and the tint takes a fraction of a second to fade. Turquoise is a refuge for all three kinds, and no water is turquoise unless its pool has one. Each other color names one of the water's troubles, and deepens with each kind that can't stay there, for whatever reason. The pools can also be tinted by heat, salt or oxygen alone.
- Under the Refuges tint, each refuge in a pool that has a sign is underlined in turquoise, so that both the line and any crab on it show.
- The probe reads the cell that's pointed at. It gives one reading, for the pointer that moved last, and goes back to a finger that's still down when that one leaves.
- A tap on a crab's name opens the card with its limits, which stays until the next tap on that name or anywhere else. A mouse gets the same card by pointing, and the keys by Tab.

### Waiting

**Proved**

- The world waits at each high water for "Let the tide go". Keep going skips later waits, but never ends one that has begun, such as the one after Try that tide again.
- In a wait, the clock, the weather and the count stand still, and no shower can be called. Nothing warms, dries, breathes or grows, no crab moves along the shore, and no crab's second of grace runs.
- While things settle in a wait, water only flows, mixes and is washed by the sea, by the rules above. After that, only a boulder can move by itself.

**Only tested**

- A new shore begins in a wait, even with Keep going on. "Let the tide go" also ends a pause. A wait that's skipped shows no report.
- Every tool works in a wait, paused or not, and rocks fall. Things settle for ten seconds after Chip, Fill or the bucket, in which the water finds its level and crabs sink to the floor.
- Ripples, clouds and claws go on moving, but only in the picture. Three tides end exactly alike with waits and without.
- The forecast gives the hour of low tide. It says "with a shower" if one is due in that tide, or if one that was called is still going.

### The report

**Proved**

- A counted crab keeps the loss that first counted it. Its pool, its hour and its reason are from the step of the loss, and not from the end of its second.
- The reason is "pool gone" if no part of the pool is then a hollow with a quarter of a cell of water. Otherwise it's whichever of that kind's limits is broken by the most of the pool's water. Ties go to hot, briny, fresh and stale, in that order.
- A report's lines add up to the tide's count, and the earliest loss comes first. Each line is about one of the losses that the report was made from, and each of those has a line that's about it or that it can share.
- Each line has the earliest pin that's within its pool.
- Trying again and undoing leave the report, which goes when a tide is next let go.

**Only tested**

- The report is made from that tide's own losses, including those of crabs that have since been scooped up.
- The water that breaks each limit is measured by volume, and a pin is within a pool if it stands over one of its columns. The proofs above rely on both.
- Crabs of one kind that lost the same pool in the same step share a line, and each line counts just its own crabs.
- A new pin stands at its pool's middle. The pins show for as long as the report does, and its words and hours match its losses.

### Trying again, undoing and starting over

**Proved**

- **Try that tide again** takes the clock, the weather, the crabs, the count and each column's water, salt, heat and oxygen back to when that tide was last let go, and waits.
- It loses nothing that was chipped, filled, dragged, planted or pulled. Every floor, plant and boulder keeps its place along the shore, through the wait and as the tide is let go.
- It undoes the bucket's work, so if the bucket has been used since the tide was let go, it takes a yes.
- If no tool has been used since the tide was last let go, the next try starts from exactly the same world, however long the wait. So if a rock was still falling then, it lands in the wait, but the next try starts with it in the air again.
- **Undo my changes** puts back exactly the world that the tide was last let go in, and only after a yes. It works just in the wait after going back, and if any tool has been used since that tide was let go, before or after going back. It leaves the list of tries.
- A try is marked "helped" just when a tool was used or a shower called during it, so what was kept from an earlier try doesn't mark it.
- **Start over** always asks first.

**Only tested**

- Two unhelped tries that start alike end exactly alike.
- Water and crabs settle on kept rock as they do after Chip or Fill. A kept filling lifts its column's water in a wave.
- The weed's growth goes back with the clock. Each plant is as tall as it was when the tide was let go. One that was planted since is a stub, even where another was pulled up.
- Trying again asks nothing unless the bucket was used. In the wait that it leads to, its button reads "Undo my changes", and can be pressed just when that would work.
- Time stands still while either of those two questions is open, but runs on while Start over asks.
- The report lists this tide's last five finished tries, and the next tide starts a new list.
- Start over gives a new shore, as a reload does, and clears the report and the list. It leaves the tool, the tint, the pace and Keep going as they're set.

### The window and the picture

**Only tested**

- In windows from 300 pixels wide, the controls are all in view, and the signs are whole and clear of them and of each other. The report is in view, scrolls if it has to, and folds clear of the controls. At 1280 by 800 it ends above the highest rock.
- A narrow window gets a slider, which moves the picture, the signs and the tools together. A pool that's moved out of view takes its sign with it.
- The sky, rock, shadows, waterline, tints, salt crusts, rain, weed and crabs show in the picture. Steam, bubbles, chips and the salt and oxygen tints are tested without the GPU. Other ornaments, such as gulls, have only been looked at.

## Limits

- Chip cuts no lower than five cells up, and Fill builds no higher than the uncut rock. Neither changes the first eight columns, where the sea comes in. There are 24 crabs in all.
- A very deep filling that's kept can splash the rock above the tide, and leave a pool there.
- Settling ends after its ten seconds, even with a hollow unfilled.
- A shore with no pools counts no crab.
- A crab in a dense heap may be hidden for most of a second.
- The bucket alone lets "Undo my changes" be pressed.
- A finger that's still down goes on working after "Undo them" or "Get a new shore".
- In a small window, a pin may be under the open report or out of view.
- The controls are laid out for the browser's usual text size, and the browser may still zoom.
- Touch is emulated in Chromium, and hasn't been tried on a real screen.

## The code

It's all in site/src.

| Where | What's there |
|-|-|
| rules/ | This has the water, the crab's rule and the reason for a loss, with their claims. |
| life/ | This has the weather, the living things and the tools, and can change the water only through rules/. The claims about a whole step are in world.stet, the tools' in hand.stet, and those about waits and tries in session.stet. survey.stet works out the signs, tide_report.stet the report, and huddle.stet the heaps. |
| draw/ | This has the shaders, starting from scene.stet, and the signs' layout. |
| app.stet | This puts the page together, and has the claims about all of its handlers. |
| play.stet, frames.stet | The first has the page's state, and the second steps the world and draws it. |
| pointers.stet | This takes a press from its event to its tool, and asks strays.stet whether it's a stray. |
| controls.stet, questions.stet, taps.stet | These have the buttons, the three questions, and the clicks that the page makes for fingers. |
| heading.stet, crab_cards.stet, signs.stet, probe.stet, report_card.stet | These show the words that float over the shore. |
| page_tests/ | This has the tests that open the page, in a file for each subject. They all use helpers.tests. |

The other tests are beside the code that they check, and their helpers are in the sample.tests of rules/ and life/. slow/plant_mistakes.py plants 35 mistakes in the picture and the weather, one at a time, and expects a test to catch each. It takes many minutes, so run it by hand after changing those tests.

The page uses Stet's look, icons, dialog, tooltips and shortcuts. A finger can't open a hover card, so a tapped one is drawn in widgets/floating. The signs leave that out, because it places one box at a time, and they have to avoid each other. The page leaves out extra/zoomable, because a drag belongs to the tools. The report is a few sentences that fold away, so it's the browser's own details element and not a table.
