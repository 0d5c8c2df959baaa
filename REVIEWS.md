# Reviews

## 2027-01-09, at a656528

I found two bugs. In both, a press that wasn't meant for a tool changes the shore. Nothing panicked, and nothing that was built was lost.

Places are given as (column, height), in cells. Each case starts from a new page. Left alone, its first tide reports "3 crabs driven out" and "Tries: 3".

### What I tried

- **On the page,** in Chromium with the software GPU: double clicks and taps on the tide's buttons, a finger on the water, a drag that ends over a button, a tool's key after its focused button is disabled, 80 random steps, and windows from 390 to 1920 pixels wide.
- **Without the page:** 180 random visits of four tides each, with every tool, showers, trying again and undoing. Trying again kept every floor. No crab hung in the air, took 35 seconds to reach a refuge, or lost a settled pool uncounted.
- The same random building before and after going back, 80 times, which gave the same report each time. The ticket's case 4, after waits from none to ten seconds.
- The gaps that README.md names: the splash from a kept filling, and the ten seconds of settling.

### Bugs

**1. A double click on "Let the tide go" also uses the chosen tool on the shore.**

- Input: at 1024 by 768, choose Fill, and double-click "Let the tide go", 10 pixels from its right end. Touch nothing else.
- Right answer: "3 crabs driven out" and "Tries: 3", as after one click there. The child pressed only a button, and README.md calls a try helped only if a tool was used or a shower called.
- What it did: the report read "7 crabs driven out" and "Tries: 7 (helped)", with four more crabs lost from the middle pool.
- At 1280 by 800, a double click on the button's middle gives "Tries: 3 (helped)" with Fill or Weed, and lets a crab out with Crabs. With Weed, a double tap does the same.

**2. A press on the sky, or on water to read it, can change the rock and count as help.**

- Input A: let the tide go, with Chip chosen as it is at first. After 12 seconds, hold a finger for half a second on the shallow pool's water at (88, 24), to read it. A finger can't point without pressing.
- Input B: choose Fill, and let the tide go. After a second, press for a fifth of a second on the sky at (53, 45), which is 15 cells over the sea.
- Right answer: the untouched report, with "Tries: 3". README.md says "A press on the sky, or on water to read it, doesn't count."
- What it did: A showed the reading, but also chipped the pool's floor. The green crab's line moved from 10 am to 11 am, with "Tries: 3 (helped)". B filled part of the middle pool, and gave "5 crabs driven out" and "Tries: 5 (helped)".
- Weed and Crabs also act on a press on the sky or the water, which may well be meant. If all of this is, that sentence in README.md is what's wrong.

### For the owner to decide

1. **Trying again can fill a dry hollow above the tide.** Hold Chip for 3.5 seconds at (99, 8), and run the tide. In the wait, fill columns 90 to 108, and hold Chip for two seconds at (110, 32), which makes a dry hollow. Try that tide again. The hollow now holds a pool over a cell deep, signed "Refuge · 0 crabs", though neither tide nor rain has reached it. README.md allows a splash, but doesn't say that it can leave a pool. Should it?
2. **The sea can stop filling a hollow partway.** In the wait at 7 pm, hold Chip for four seconds at (111, 17). The sea runs in over a shallow lip, and stops when its ten seconds are up, with the hollow eight cells below the sea. After trying again it stops over two cells below. The ticket says that the sea fills a kept hollow. Should settling go on until the water is level?
3. **On a phone, the report's pin doesn't show.** At 844 by 390 and 667 by 375, the first tide's open report covers pin A until it's folded. At 390 by 844 and 768 by 1024, the pin is off the right edge, and nothing says to move the slider.
