# Reviews

## 2027-01-08, at 000e6b4

I played the built page in Chromium by mouse, touch and keys, at 1280×800, 390×800 and some other sizes. I tried the ticket's cases, breaking a mended section again, double clicks on the dialogs' buttons, a drag held through the last roll, reloads, two tabs, and storage that's full or blocked. I also ran 96,000 random days through the rules, with mending, and aimed most pushes at fences, the barn's corners and other bales. Every roll ended, and no bale leapt or went through a fence, a barn wall or another bale. I didn't listen to the sound, or try another browser.

### Bugs

Each begins in a browser that has nothing saved. A perfect day here is Home Paddock with all three bales at 90° and 100%.

**1. A double click on Next field, Try again or a field in Fields overwrites a saved aim.**
- Input: at 1280×800, set Sidelong's bale 1 to 77° and 55%. Go to Home Paddock, play a perfect day, and double-click the middle of Next field.
- Right answer: Sidelong opens with bale 1 at 77° and 55%. README.md says that a bale's aim changes only when you change it, that the browser remembers it as you last set it, and that starting over keeps it.
- What it did: bale 1 is at 123° and 100%, and still is after a reload. The old aim was never shown, and a field has no tries when you come to it, so there's no way to get it back.
- A double click on Sidelong in Fields loses it too, for 104° and 100%.
- After a perfect day, a double click on Try again turns bale 1 from 90° to 118°, and a double tap at 390×800 turns it to 304°. There the old aim is still among the tries, until a reload or a change of field.

**2. On a phone, a double tap on the report's Take back or Try again can move a slider, and that aim is saved.**
- Input: at 390×800 with touch, play a perfect day. Before the last push, scroll down 525 pixels, so that Push and both sliders are in view. Double-tap the middle of the report's Take back.
- Right answer: bale 3 is waiting at 90° and 100%. README.md says that a double click on that button takes back one push, and that every bale keeps its aim as you last set it.
- What it did: bale 3 is waiting at 266° and 100%, and still is after a reload. A double tap on Try again instead drops bale 1's strength from 100% to 33%.

### For the owner to decide

- **Should a section go up beside a bale that's leaning on it?** Such a bale is 1.3 m from it, give or take rounding, so it goes either way and the player can't see why. In Home Paddock, push bale 1 at 110° and 37%, and bale 2 at 107° and 64%. Bale 1 rests against the section that bale 2 breaks, and Mend fences is disabled. With 111° and 39%, and then 107° and 68%, bale 1 rests against the same section, and it can be mended.
- **Should a slider that's being dragged go on to aim another bale?** Hold the Bearing slider, press N, and move the mouse. The next bale gets the slider's bearing in place of its own, and that's saved. A drag on the map is kept from doing this.
