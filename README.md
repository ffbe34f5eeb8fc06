# The Runaway Hay Bale

A farmer would rather roll the hay home than fetch the tractor. Study the contour map, turn a round bale, and give it one push toward the barn. It rolls freely one way, skids reluctantly the other, and swings round when one end meets mud or a molehill. Bales that don't get home stay as bumpers, and the evening report lists the hay delivered, the fences flattened and the ponds visited. There are eight fields.

It's a web page that draws on a 2D canvas, written in Stet. Stet's pages are experimental, and this one has only been tried in Chromium.

    stet run --watch       # serves the page
    stet test              # runs the tests, some of them in Chromium
    stet test --scripts    # also runs test/, which drives the built page in Chromium
    stet prove             # proves the claims

## How to play

- **Drag on the map** to aim, and press **Push!** A longer arrow is a harder push, and the dots show how the roll will begin. The sliders do the same, and so do the arrow keys and Space.
- **A double click or tap** that closes a dialog, by a button or by its backdrop, does just what a single one does. Its second press is any that begins within half a second and 24 pixels of the first click. If the page is too busy to answer when a half second ends, here or in the report, it lasts until the page is free.
- **The evening report** opens by itself a moment after the last bale stops. A click or tap does nothing if it begins in the report's first half second, or was already under way. Keys work at once, and so does a report that you open yourself.
- **A scroll or a pinch** leaves every aim as it was before the first finger came down, on the page and as saved. A second finger makes a pinch wherever it lands, and nothing aims until all have lifted. The map doesn't zoom, and a bale that the first finger chose stays chosen. If a key pushes a bale under the first finger, that bale keeps the aim that it went with, and no aim is put back while it rolls.
- **Space** pushes the chosen bale, whichever button you last clicked or tapped. A button that you reach by the keyboard keeps its Space and Enter. Space never pushes while a dialog is open, and holding it pushes one bale at most.
- **Click another bale** to send it first, or to turn it so that the others bounce off its side. A bumper never moves. A rolling bale collides as a circle, so the corners that it's drawn with can overlap what it stops against.
- Only a bale's ends feel the ground, so one that straddles a molehill rolls over it untouched.
- A bale that creeps is left to creep, which can take most of a minute. **Hurry** speeds it up.
- A bale in the barn earns £40, or £20 if an end or its middle has touched a pond. A section of fence costs £15, once, and only a fast bale breaks one. A pond counts once in the report, however many bales visit it.
- Any profit earns a star, half of a perfect day's takings earns two, and a perfect day three.
- **Mend fences**, or M, puts every flattened section back up at once, except any that's within 1.3 m of the middle of a bale in the field. A bale in the barn holds none down. It works only while you aim, and only if some section can go up. M does nothing in a dialog, and holding it through a roll mends nothing.
- Mending is free and refunds nothing. The news says how many sections went up, until the next push or take-back. It never moves or turns a bale, and changes no aim and no try.
- A mended section has two battens across it on the map, and is just as strong as it was in the morning. If it's broken again, it cracks and counts among that try's broken sections, but costs nothing more, and counts once in Fences and in the report.
- Mending isn't a push, and isn't taken back by itself. Taking back a push also undoes any mending since that push. Start over, a reload and a change of field leave no trace of it.
- A bale that has rolled leaves a pale track on the ground, under the contours and the heights. It leaves none on water.
- **Take back**, or Z, undoes the day's latest push, rolling or at rest, and then the one before, back to the morning. It's free, and holding Z takes back one push at most. That bale is waiting, dry and chosen, the fences are as they were just before that push, and every bale keeps its aim as you last set it.
- Take back and Z work in the evening report too, which then closes until the day ends again. Z does nothing in Help or Fields. Every day that ends counts toward your best, whatever you take back.
- **Tries.** The panel lists the chosen bale's last three pushes, newest first, each once its roll has ended. One that Take back or Start over interrupts is "Cut short". A try with the same bearing and strength as a listed one replaces it, even if it's cut short. Choosing a try gives a waiting bale that aim, and doesn't push.
- While you aim, the map shows those tries' paths. A is the newest and is a bold line, B is dashed and C is dotted. A try shows what happened then, so the same aim can end differently once a bumper or a fence has changed.
- **Start over** keeps your aims and your tries, and leaves no push to take back. So does picking the same field in the evening.
- **The browser remembers** your field, your best days, Mute, and every bale's aim in every field, as you last set it. It doesn't keep the day. After a reload or a visit to another field, every bale is waiting at its kept aim, every fence stands, and there are no tries and no push to take back.
- A field whose saved aims are damaged, out of range or for the wrong number of bales gets its opening aims, and nothing else is lost. If the browser can't save, aims are kept until the reload.
- Aiming in a second tab never turns a bale in the first tab's day, even on starting over. The first tab takes up those aims when it reloads or next comes to that field.

## Its limits

- A bale that's leaning on a flattened section is just 1.3 m from it, so rounding may decide whether that section can go up.
- A click or tap that just misses a bale doesn't choose it, and aims the chosen one.
- A slider that's held while N is pressed goes on to aim the next bale.
- Some of the legend's samples are blank in high contrast. The map is unchanged.

## The rules that it keeps

The proofs are about what a move does, such as aiming, pushing or mending. It's only tested that each click, drag or key makes the move that you meant, for the right bale, and that the page shows the result. A roll is worked out in steps of 1/120 of a second.

**The contours come from the ground that the bales roll on.** A field has one mesh of flat triangles. Bales take their slope from it, and contours are cut from it.
- Proved: the slope that a bale takes is that of the triangle under its middle.
- Proved: there's a contour at every 25 cm that the ground passes through, and at no other height. Each has a straight piece on every triangle that reaches from below its height to above it.
- Proved: both ends of each piece are on that triangle's edges, and a bale at either would find the ground within a micron of the contour's height.
- Proved: the drawing code is handed every piece of every contour, unmoved, and is told to write each number on a contour of that many meters.
- Only tested: that the page paints the field that's being played, and that the canvas then shows the lines there. The tests check the lines and the gaps between them along eight paths across each field, and across one field on a phone.
- Only tested: that tracks dim no height or contour and have no dark line of their own, with four tracks in The Long Way Home, on a phone too.
- Only tested: the height between a piece's ends, and how the slope changes a bale's speed.

**A bale tips onto its end when the side slope is over 25%, and then stays put.**
- Proved: after each step of a roll, the bale has tipped if and only if the side slope is over the limit. That's the slope of the triangle under it, taken along its axle.
- Proved: once it has tipped or otherwise come to rest, nothing changes it for the rest of the day, except taking back its own push.
- Proved: when a bale is drawn, it's at its own position, and on its end if and only if it has tipped.
- Proved: every square meter with ground steeper than the limit gets a red wedge, and no wedge lies over a number. A number or the scenery may cover a wedge.
- Proved: the figure for a slope, in the gauge or the news of a tip, is over 25% if and only if that slope is over the limit.
- Only tested: that the limit is 25%, that the gauge and the news each give the slope of the bale that they name, and how the bales and wedges look on the canvas.
- Only tested: that each height and the north arrow are on patches of plain paper, that steep ground under a number has a wedge showing on the next square, and that the arrow is on open, gentle ground in every field.

**Each broken section of fence is charged exactly once.**
- Proved: a day begins with no bill, and the bill is always one fee for each section that has been down that day, however often it's mended and broken again. Within a day, only taking back removes a charge, and only taking back or mending stands a section up.
- Proved: a price floats over a section only when it's charged.
- Proved: in each step of a roll, the only section that can break is the nearest standing one that the bale touches. It breaks if and only if the bale is heading for it at over 3 m/s, whether or not it has been mended.
- Proved: the report counts each section that has been down just once. Its takings are £40 for each dry bale delivered and £20 for each soggy one, less £15 for each section that has been down.
- Only tested: working out how near a bale is to a section and how fast it's closing, that a joint in a fence makes no difference to a bounce, that no field has a section laid twice, and the figures on the page.

**No section is ever put up through a bale, and mending changes nothing but the fences.** A bale counts as a circle here, so a corner that it's drawn with can overlap a mended section.
- Proved: mending puts up just the flattened sections that are more than 1.3 m from the middle of every bale that isn't in the barn, and counts them. It puts up none while a bale rolls, or in the evening.
- Proved: it moves and turns no bale, isn't a push, leaves the bill as it is, changes no aim or try, and saves nothing.
- Only tested: working out how near a bale is to a section, and that taking back never stands a section up through a bale.
- Only tested: the battens, that the dots follow a mended fence, that no button moves, and that a new day has no trace of mending.

**Taking back undoes a push and any mending since, and leaves every bale turned as you last set it.**
- Proved: a push and its take-back leave the bales, the fences and the ponds just as turning that bale would. Letting it roll or mending in between makes no difference, and a waiting bale that's turned in between stays turned.
- Proved: unless every bale is waiting, taking back undoes the latest push. That push's bale is then waiting, dry and at its starting place, nothing is rolling, and no other bale is touched.
- Proved: taking back changes no aim and saves nothing, so it can't lower a best day. It tells the speaker to stop.
- Only tested: that a whole day of pushes and take-backs matches a replay without the undone pushes, that a worse day afterward leaves the best as it is, and that nothing more of the roll is drawn.

**A bale's last three tries are listed, newest first.**
- Proved: a new try goes to the top, and is followed by the two newest that have another aim. A try has the aim of the day's latest push, and is "Cut short" if and only if that bale is still rolling.
- Only tested: that each push is noted as a try of its own bale, a try's ending, sections and path, the list and the paths on the page, and that the map, Push and Take back are in view and stay put.

**A bale's aim changes only when you change it.** A double click on a dialog's button, a scroll or a pinch never changes one.
- Proved: setting an aim changes just the chosen bale's, and hands that same aim over to be saved for that bale and field.
- Proved: putting an aim back, after a scroll, a pinch or an interrupted touch, changes just that bale's, to the one that was noted, unless it has been pushed or a bale is rolling. It hands over the saved aim that was noted with it. Nothing but these two saves an aim.
- Only tested: that the second half of a double click or tap changes nothing, for every dialog's buttons and over the map, the sliders and the page's buttons.
- Only tested: telling a scroll or a pinch from a tap or a drag, and that each aim is noted before a finger changes it.
- Proved: a field's aims read back from their saved text as they were. Text that isn't one valid aim for each bale gives the opening aims.
- Proved: starting over, or picking the same field, keeps the aims. It keeps the tries too, though that's only tested if a bale is rolling.
- Only tested: that the right aims are put in storage and taken up again, each field's apart from the others', with two tabs and when the browser can't save too.
- Only tested: that a new day turns each bale to its aim, and that a drag on the map aims only the bale that it began with.

**With the sound on, a push, a thump, a tip, a broken fence, a splash and a delivery each make their own sound.**
- Proved: a push asks for its sound, and so does each of the others when it's marked on the map. A sound that's asked for sends a tone to the speaker if and only if the game isn't muted.
- Only tested, with a fake speaker: that a roll marks what happens in it, and which tones make up each sound.
- Neither: that the browser's Web Audio, behind the speaker, makes those tones audible, or stops them on taking back.

**The map is never left blank.** If the browser loses its canvases, as when its graphics process restarts, the map and the small maps in Fields are painted again as soon as it gives them back.
- Only tested, by restarting that process in Chromium: that every canvas comes back pixel for pixel, and that the day goes on.

**No caption covers another, and each broken section gets its own.** A caption such as "−£15" floats up from where it happened. If an earlier one is in the way, it begins higher or lower, toward the middle of the map, and near a hedge it begins far enough in to be seen whole.
- Proved: in each frame's layout, every event that has words gets one caption with those words, and the room that's given to one never overlaps another's.
- Only tested: that each broken section is marked on the map, that the captions are drawn where they're laid out and their letters keep apart in Chromium's font, and that up to five at once stay on the map and never jump.

It's also proved that:
- A bale gets only one push, unless that's taken back, and only one rolls at a time. It sets off from where the field has it, with the speed and heading of its aim. Working those out from a bearing and a strength is only tested.
- A bale is given up as stranded or sunk only when it's moving at under 2.4 cm a second.
- A rolling bale that hasn't tipped is delivered just when its middle is in the barn.
- A bale visits a pond just when either end or its middle is in the water. The report lists just the ponds that were visited, and so any in which a bale has sunk.
- Every bale that's neither rolling nor delivered counts as a bumper. Bouncing off one is only tested.
- Three stars need every bale home dry and no section broken, even one that's been mended. Two need half of a perfect day's takings, and one needs a profit.

The rest is only tested: which points are in the barn or a pond, rolling, skidding, swinging and bouncing, that no bale leaps or goes through anything, that rolls end inside the hedges, and that every field can be won with three stars. So are your saved best days, the report's first half second, and that ponds, mud, molehills, trees, hedges, fences and the barn are drawn where a bale meets them, to within a meter.

## The code

- site/src/rules/ has the game, with no vars or views. Start at day.stet. The fields are in layouts.stet. If you change one, or the physics, farm.tests may need new winning pushes.
- edges.stet and rounding.stet, in that folder, never run. They prove that rounding can't take a contour off the ground. Nor does taking_back.stet, which proves that a push that's taken back leaves no trace in the day.
- site/src/paint/ draws on the canvases, which map.stet stacks.
- The rest of site/src/ is the page. game.stet has its state and its clock. fingers.stet keeps a scroll or a pinch from aiming, and strays.stet keeps a stray press from the whole page. records.stet and kept_aims.stet have what the browser remembers.

The page uses Stet's look, icons, dialog, shortcuts and data table. It leaves out tabs for choosing a field, since their arrow keys would throw away a day while you meant to aim. It leaves out zoomable, since a drag on the map aims and the whole field is always in view, and toasts, since the news of a bale should stay until the next push. It leaves out undo, which goes back to a whole earlier copy and so would unturn the bales that you've turned since. The tries are three buttons and not a data table, since each is one choice with nothing to sort.
