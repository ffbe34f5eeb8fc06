# The Runaway Hay Bale

A farmer would rather roll the hay home than fetch the tractor. Study the contour map, turn a round bale, and give it one push toward the barn. It rolls freely one way, skids reluctantly the other, and swings round when one end meets mud or a molehill. Bales that don't get home stay as bumpers, and the evening report lists the hay delivered, the fences flattened and the ponds visited. There are eight fields.

It's a web page that draws on a 2D canvas, written in Stet. Stet's pages are experimental, and this one has only been tried in Chromium.

    stet run --watch    # serves the page
    stet test           # runs the tests, some of them in Chromium
    stet prove          # proves the claims

## How to play

- **Drag on the map** to aim, and press **Push!** A longer arrow is a harder push, and the dots show how the roll will begin. The sliders do the same, and so do the arrow keys and Space.
- **Click another bale** to send it first, or to turn it so that the others bounce off its side. A bumper never moves.
- A bale in the barn earns £40, or £20 if it has touched a pond. A section of fence costs £15, and only a fast bale breaks one. A pond counts once in the report, however many bales visit it.
- Any profit earns a star, half of a perfect day's takings earns two, and a perfect day three.
- **Start over** keeps your aims and shows each bale's last path. The browser remembers your field and your best days, but a reload starts the day afresh.

## The rules that it keeps

**The contours come from the ground that the bales roll on.** A field has one mesh of flat triangles. Bales take their slope from it, and contours are cut from it.
- Proved: both ends of every piece of contour lie on a triangle's edges, within a micron of the contour's height. Every triangle that spans that height has a piece.
- Only tested: which heights get a contour, that a bale finds the same height along the line and a slope square to it, and that the canvas shows the line there.

**A bale tips onto its end when the side slope is over 25%, and then stays put.**
- Proved: after each step of a roll, the bale has tipped if and only if the side slope under it is over the limit. Once it has tipped or otherwise come to rest, no turn, push or collision changes it for the rest of the day.
- Only tested: working out the side slope from the ground and the bale's heading.

**Each broken section of fence is charged exactly once.**
- Proved: the bill is always one fee for each broken section, no section stands up again during a day, and the report has that same count and bill.
- Only tested: which sections a bale breaks, taking the bill off the takings, and the figures on the page.

It's also proved that a bale gets only one push, that only one rolls at a time, and that the report counts just the bales that were delivered.

The rest is only tested: rolling, skidding, swinging and bouncing, that rolls end inside the hedges, that every field can be won with three stars, the controls, and the saved records. No test listens to the sounds.

## The code

- site/src/rules/ has the game, with no vars or views. Start at day.stet. The fields are in layouts.stet. If you change one, or the physics, farm.tests may need new winning pushes.
- site/src/paint/ draws on the canvas.
- The rest of site/src/ is the page. game.stet has its state and its clock.

The page uses Stet's look, icons, dialog, shortcuts and data table. It leaves out tabs for choosing a field, since their arrow keys would throw away a day while you meant to aim. It leaves out zoomable, since a drag on the map aims and the whole field is always in view, and toasts, since the news of a bale should stay until the next push.
