# Reviews

## 2027-01-09, at a656528

I found two bugs. In both, a press that wasn't meant for a tool changes the shore. Nothing panicked, and nothing that was built was lost.

Places are given as (column, height), in cells. Each case starts from a new page. Left alone, its first tide reports "3 crabs driven out" and "Tries: 3".

### What I tried

- **On the page,** in Chromium with the software GPU: double clicks and taps on the tide's buttons, a finger on the water, a drag that ends over a button, a tool's key after its focused button is disabled, 80 random steps, and windows from 390 to 1920 pixels wide.
- **Without the page:** 180 random visits of four tides each, with every tool, showers, trying again and undoing. Trying again kept every floor. No crab hung in the air, took 35 seconds to reach a refuge, or lost a settled pool uncounted.
- The same random building before and after going back, 80 times, which gave the same report each time. The ticket's case 4, after waits from none to ten seconds.
- The gaps that README.md names: the splash from a kept filling, and the ten seconds of settling.

### Bugs

**1. A double click on "Let the tide go" also uses the chosen tool on the shore.**

- Input: at 1024 by 768, choose Fill, and double-click "Let the tide go", 10 pixels from its right end. Touch nothing else.
- Right answer: "3 crabs driven out" and "Tries: 3", as after one click there. The child pressed only a button, and README.md calls a try helped only if a tool was used or a shower called.
- What it did: the report read "7 crabs driven out" and "Tries: 7 (helped)", with four more crabs lost from the middle pool.
- At 1280 by 800, a double click on the button's middle gives "Tries: 3 (helped)" with Fill or Weed, and lets a crab out with Crabs. With Weed, a double tap does the same.

**2. A press on the sky, or on water to read it, can change the rock and count as help.**

- Input A: let the tide go, with Chip chosen as it is at first. After 12 seconds, hold a finger for half a second on the shallow pool's water at (88, 24), to read it. A finger can't point without pressing.
- Input B: choose Fill, and let the tide go. After a second, press for a fifth of a second on the sky at (53, 45), which is 15 cells over the sea.
- Right answer: the untouched report, with "Tries: 3". README.md says "A press on the sky, or on water to read it, doesn't count."
- What it did: A showed the reading, but also chipped the pool's floor. The green crab's line moved from 10 am to 11 am, with "Tries: 3 (helped)". B filled part of the middle pool, and gave "5 crabs driven out" and "Tries: 5 (helped)".
- Weed and Crabs also act on a press on the sky or the water, which may well be meant. If all of this is, that sentence in README.md is what's wrong.

### For the owner to decide

1. **Trying again can fill a dry hollow above the tide.** Hold Chip for 3.5 seconds at (99, 8), and run the tide. In the wait, fill columns 90 to 108, and hold Chip for two seconds at (110, 32), which makes a dry hollow. Try that tide again. The hollow now holds a pool over a cell deep, signed "Refuge · 0 crabs", though neither tide nor rain has reached it. README.md allows a splash, but doesn't say that it can leave a pool. Should it?
2. **The sea can stop filling a hollow partway.** In the wait at 7 pm, hold Chip for four seconds at (111, 17). The sea runs in over a shallow lip, and stops when its ten seconds are up, with the hollow eight cells below the sea. After trying again it stops over two cells below. The ticket says that the sea fills a kept hollow. Should settling go on until the water is level?
3. **On a phone, the report's pin doesn't show.** At 844 by 390 and 667 by 375, the first tide's open report covers pin A until it's folded. At 390 by 844 and 768 by 1024, the pin is off the right edge, and nothing says to move the slider.

## 2027-01-09, at c8fd6e0

A second look, at what the review above left out. The program hasn't changed, so its findings stand. I found four more bugs, all in the controls, and none in the water, the crabs or the count.

Each case starts from a new page, and places are given as above.

### What I tried

- **The page as `stet run` serves it,** in Chromium, in real time: a second finger on the buttons, pinches, the crabs' cards, double clicks on "Try that tide again" and in the questions, the right button, a held Enter, and the keys 1 to 5 with the switch or the slider focused. Touch was emulated, and the GPU was the software one.
- Over 30 window sizes from 300 pixels wide, with and without a touch screen, and seven of them with the browser's text made larger.
- A shore with 24 crabs, weed from end to end and seven hollows of the greatest depth, hurried through some 17 tides. Nothing panicked, and the JavaScript heap didn't grow.
- **Without the page:** 50 untouched tides, hollows of five depths at five places, letting the tide go from none to ten seconds after a tool, and filling every pool. In 30 tides, no counted crab settled again without leaving its pool.

### Bugs

**1. While one finger is on the shore, no button answers another finger.**

- Input: on a touch screen at 1280 by 800, tap Rocks, and hold a finger on the big boulder at (73, 25). With a second finger, tap Weed, Heat, Hurry, Keep going and "Let the tide go".
- Right answer: each does its job. README.md says "On a touch screen, each finger works by itself", and the spec has several children at one shore.
- What it did: nothing, for all five. Pause and "Try that tide again" are ignored in the same way during a tide, even if the first finger only rests on the sky. Once it lifts, the buttons work. So one child who is digging locks the others out.
- In a page test: `add_touch_screen()`, `finger_down` on the canvas, then `finger_down("Weed", 20.0, 20.0, finger: 2)` and `finger_up(finger: 2)`. Chip is still chosen. Without the first finger, Weed is.

**2. A finger can't open a crab's card.**

- Input: on a touch screen at 1024 by 768, tap "Red crab" in the heading. Tap it again, or hold it for a second and a half.
- Right answer: the card that a mouse gets there, which gives that kind's limits for salt, heat and oxygen. It's the only place on the page that does, and the probe's figures are meant to be held against it.
- What it did: nothing. A child with only a touch screen can't find out what a crab needs.
- In a page test, the card shows after `hover("Red crab")`, and not after `tap("Red crab")`.

**3. A double click on "Undo them" chips the shore that it has just put back.**

- Input: at 1280 by 800, run the first tide, and try it again. Hold Chip for a second at (88, 17). Press "Undo my changes", and double-click the middle of "Undo them".
- Right answer: as after one click. The ticket says that a yes puts the whole world back, and that the button then can't be pressed.
- What it did: the second click chipped the rock behind the question, near column 68, and "Undo my changes" could be pressed again.
- It's like bug 1 of the review above, but at another button, so try both after a fix.

**4. With the browser's text made larger, "Keep going" covers Pause.**

- Input: set Chromium's font size to 24, which is "Very large". At 1024 by 768, click Pause.
- Right answer: it pauses. README.md says that in windows from 300 pixels wide the controls are all in view.
- What it did: "Keep going" lay over Pause and Call a shower, and the click turned it on, which skips the next report.
- At 896 by 560 it covers Hurry and Start over too. At size 20, which is "Large", it covers Pause in that window, and at 390 by 844 the tools run off both edges.

### For the owner to decide

1. **A click on the legend digs.** At 1280 by 800, in the first wait, click the word "Hot", just over the tints' buttons. That chips the shallow pool, 20 cells above it, and the first tide drives out 4 crabs where it would have been 3. Should the legend let a press through to the rock?
2. **A pinch can zoom the buttons out of view.** On a touch screen at 1024 by 768, spread two fingers on the heading, and swipe it upward. The page stays zoomed in, with the tools and the tide's buttons off the screen. A pinch or a swipe on the shore doesn't bring them back, and only one on what's left of the heading can. Should the page zoom at all, or the shore let it zoom back?
3. **Destroying every pool gets the best report.** In the first wait, fill the whole shore to the top. Each of the first three tides then counts 0, since README.md doesn't count a crab that the ebb leaves on a ledge. The page asks "Can every crab keep its pool?", and none has one. Should the report say so?
