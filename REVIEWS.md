# Reviews

## 2027-01-08, at 000e6b4

I played the built page in Chromium by mouse, touch and keys, at 1280×800, 390×800 and some other sizes. I tried the ticket's cases, breaking a mended section again, double clicks on the dialogs' buttons, a drag held through the last roll, reloads, two tabs, and storage that's full or blocked. I also ran 96,000 random days through the rules, with mending, and aimed most pushes at fences, the barn's corners and other bales. Every roll ended, and no bale leapt or went through a fence, a barn wall or another bale. I didn't listen to the sound, or try another browser.

### Bugs

Each begins in a browser that has nothing saved. A perfect day here is Home Paddock with all three bales at 90° and 100%.

**1. A double click on Next field, Try again or a field in Fields overwrites a saved aim.**
- Input: at 1280×800, set Sidelong's bale 1 to 77° and 55%. Go to Home Paddock, play a perfect day, and double-click the middle of Next field.
- Right answer: Sidelong opens with bale 1 at 77° and 55%. README.md says that a bale's aim changes only when you change it, that the browser remembers it as you last set it, and that starting over keeps it.
- What it did: bale 1 is at 123° and 100%, and still is after a reload. The old aim was never shown, and a field has no tries when you come to it, so there's no way to get it back.
- A double click on Sidelong in Fields loses it too, for 104° and 100%.
- After a perfect day, a double click on Try again turns bale 1 from 90° to 118°, and a double tap at 390×800 turns it to 304°. There the old aim is still among the tries, until a reload or a change of field.

**2. On a phone, a double tap on the report's Take back or Try again can move a slider, and that aim is saved.**
- Input: at 390×800 with touch, play a perfect day. Before the last push, scroll down 525 pixels, so that Push and both sliders are in view. Double-tap the middle of the report's Take back.
- Right answer: bale 3 is waiting at 90° and 100%. README.md says that a double click on that button takes back one push, and that every bale keeps its aim as you last set it.
- What it did: bale 3 is waiting at 266° and 100%, and still is after a reload. A double tap on Try again instead drops bale 1's strength from 100% to 33%.

### For the owner to decide

- **Should a section go up beside a bale that's leaning on it?** Such a bale is 1.3 m from it, give or take rounding, so it goes either way and the player can't see why. In Home Paddock, push bale 1 at 110° and 37%, and bale 2 at 107° and 64%. Bale 1 rests against the section that bale 2 breaks, and Mend fences is disabled. With 111° and 39%, and then 107° and 68%, bale 1 rests against the same section, and it can be mended.
- **Should a slider that's being dragged go on to aim another bale?** Hold the Bearing slider, press N, and move the mouse. The next bale gets the slider's bearing in place of its own, and that's saved. A drag on the map is kept from doing this.

## 2027-01-08, at 961f627

I looked where the review above didn't, and its bugs still stand, since no code has changed. In Chromium I tried swipes, pinches and taps that just miss, windows from 320×568 to 1920×950, the Back button, a restart of the browser's graphics process, a slow processor and a resize during a roll, dark mode, high contrast and a damaged record of best days. I measured the Web Audio output for a push and a delivery. Both sound, Mute silences a roll, and Take back cuts a delivery's sound off. I also ran all 917,280 first pushes through the rules: every bale of every field at every bearing and strength, with the others at their opening aims. Each came to rest inside the hedges, the slowest after 58 seconds of play, and none tipped in the barn or lay in water without a visit. Touch was emulated, and I had no real phone or other browser.

### Bugs

Each begins in a browser that has nothing saved.

**1. On a phone, a swipe to scroll the page overwrites a saved aim if it starts on a slider.**
- Input: at 390×800 with touch, set Home Paddock's bale 1 to 87° and 70%, and scroll down 525 pixels to the sliders. To get back to the map, put a finger on the Bearing slider's track, 300 pixels from the left of the screen and well clear of its knob, and swipe straight down.
- Right answer: the page scrolls, and bale 1 is still at 87° and 70%. README.md says that a bale's aim changes only when you change it, and a touch on the map that's interrupted does put the aim back.
- What it did: the page scrolled, and bale 1 is at 292°, and still is after a reload. The same swipe from the Strength slider, 100 pixels from the left, drops 70% to 29%. An aim that hasn't been pushed isn't among the tries, so there's no way to get it back. Both sliders span the panel, and a swipe on the map doesn't scroll, so this is easy to do.

**2. The map goes blank, and stays blank, when the browser loses and restores its canvases.** A browser does that when its graphics process restarts, as after a fault in a driver.
- Input: at 1280×800, push Home Paddock's bale 1 at 90° and 100%. Then restart Chromium's graphics process, which I did with DevTools' `Browser.crashGpuProcess`. The page stays open, and the browser restores all four canvases.
- Right answer: the map comes back, as the bales and fences do. SPEC.md has the player steer by the contours.
- What it did: the bales, fences and ducks are on plain green, with no contours, heights, wedges, barn, pond, molehills, trees or hedges, and no message. The day goes on over ground that can't be seen. Another push, Take back, Start over and picking the same field don't bring the map back. Resizing the window does.

**More of the earlier review's bug 1.** Help's Close does it too. At 1920×950, set Home Paddock's bale 1 to 87° and 70%, open Help, and double-click the middle of Close. Bale 1 is at 66° and 100%, and still is after a reload.

### For the owner to decide

- **Should the report take a tap in the moment that it opens by itself?** On a phone, its Next field can appear just where Take back was. At 390×664, push Home Paddock's bales 1 and 2 at 90° and 100%, and bale 3 at 110° and 100%, into the pond. Tap Take back a second after it stops. The report has only just opened, so the tap goes to Sidelong, and the day and its tries are gone. It's the same at 360×640, and at 390×800 when scrolled down 100 pixels.
- **Should a pinch on the map, or a tap that just misses a bale, change the chosen bale's aim?** Both do, and it's saved. At 390×800, a pinch doesn't zoom, and turned bale 1 from 87° at 70% to 77° at 100%. A tap 18 pixels below the middle of Home Paddock's bale 2 doesn't choose it, and turns bale 1 to 304° at 100%. At 360×640, 14 pixels is enough.
- **Should the legend work in high contrast?** With forced colors, its samples for Low to high, Steep enough to tip, Mud, Molehill and Start of the roll are blank. The map itself is unchanged.
