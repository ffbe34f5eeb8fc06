# The Runaway Hay Bale

A farmer would rather roll the hay home than fetch the tractor. In this game you read a contour map, turn a round bale, and give it one push toward the barn. When every bale has stopped, the evening report lists the hay delivered, the fences flattened and the ponds visited. There are eight fields.

It's a web page that draws on a 2D canvas, and is written in Stet.

## Play a first day

Run this, and open the address that it prints.

    stet run --watch

You begin in Home Paddock, with bale 1 chosen.

1. Set **Bearing** to 90° and **Strength** to 100%. The arrow keys move a slider one step at a time.
2. Press **Push!** The bale rolls into the barn and earns £40, and the next bale is chosen.
3. Do the same for bales 2 and 3. The report opens with takings of £120 and three stars.

Then press **Next field**, where the ground is less helpful.

## The rules

**Aiming.** Drag on the map, or use the sliders or the arrow keys. A longer arrow is a harder push, and the dots show how the roll will begin. Press Push! or Space to send the bale. Each bale gets one push, and one rolls at a time. Click another bale to send it first, or to turn it so that the others bounce off its side.

**Rolling.** The contours are 25 cm apart, and come from the ground that the bales roll on. A bale rolls freely one way, skids reluctantly the other, and swings round when one end meets mud or a molehill. It tips onto its end when the side slope is over 25%, and red wedges mark ground that steep. Any bale that's waiting or has stopped in the field is a bumper, and never moves. A bale that creeps is left to creep, which can take most of a minute unless you press **Hurry**.

**Money.** A bale in the barn earns £40, or £20 if an end or its middle has touched a pond. Only a fast bale breaks a section of fence. Each section costs £15 and counts once, however often it's broken, and each pond counts once, however many bales visit it. Any profit earns a star, half of a perfect day's takings earns two, and a perfect day earns three.

**Mending.** While you aim, **Mend fences** or M puts every flattened section back up at once, except any that's within 1.3 m of the middle of a bale in the field. Mending is free, refunds nothing, and changes nothing but the fences. A mended section has two battens across it, and is as strong as it was in the morning.

**Taking back.** **Take back** or Z undoes the day's latest push, rolling or at rest, and then the one before, back to the morning. It's free. That bale is waiting, dry and chosen, and the fences are as they were just before its push, so any mending since is undone too.

**Tries.** The panel lists the chosen bale's last three pushes, newest first, and the map shows their paths while you aim. A is the newest and is a bold line, B is dashed and C is dotted. Choosing a try gives a waiting bale that aim, and doesn't push it.

**What's kept.** A bale's aim changes only when you change it, so taking back keeps it. **Start over** begins the day again with the same aims and tries, and so does picking the same field in the evening. The browser remembers your field, your best days, Mute, and every bale's aim in every field. It doesn't keep the day, so a reload or a visit to another field also begins afresh, and clears the tries. A new day has every bale waiting, every fence standing, no trace of mending and no push to take back.

## The fine points

### In the field

- A rolling bale collides as a circle, and mending counts a bale as one too. So the corners that it's drawn with can overlap what it stops against, or a mended section.
- Only a bale's ends feel the ground, so one that straddles a molehill rolls over it untouched.
- Mending works only if some section can go up, and a bale in the barn holds none down. It isn't a push, and isn't taken back by itself. The news says how many sections went up, until the next push or take-back.
- A mended section that's broken again still cracks, and counts among that try's broken sections.
- A try is listed once its roll has ended, and is "Cut short" if Take back or Start over interrupts it. Either way, it replaces a listed try that has the same bearing and strength. It shows what happened then, so the same aim can end differently once a bumper or a fence has changed.
- The report opens by itself a moment after the last bale stops. Take back and Z work in it too, and close it until the day ends again. Every day that ends counts toward your best, whatever you take back.

### Pictures and sound

- A bale that has rolled leaves a pale track under the contours and the heights. It leaves none on water.
- A caption such as "−£15" floats up from where it happened, and each broken section gets its own. No caption covers another. If an earlier one is in the way, it begins higher or lower, toward the middle of the map, and near a hedge it begins far enough in to be seen whole.
- With the sound on, a push, a thump, a tip, a broken fence, a splash and a delivery each make their own sound.
- The map is never left blank. If the browser loses its canvases, as when its graphics process restarts, the map and the small maps in Fields are painted again as soon as it gives them back.

### Keys, clicks and fingers

- Space pushes, whichever button you last clicked or tapped. A button that you reach by the keyboard keeps its Space and Enter.
- In a dialog, Space never pushes and M does nothing. Z does nothing in Help or Fields.
- Holding Space pushes one bale at most, and holding Z takes back one push at most. Holding M through a roll mends nothing.
- A double click or tap that closes a dialog, by a button or by its backdrop, does just what a single one does. Its second press is any that begins within half a second and 24 pixels of the first click.
- When the report opens by itself, a click or tap does nothing if it was already under way, or begins in the first half second. Keys work at once, and so does a report that you open yourself.
- If the page is too busy to answer when either half second ends, that lasts until the page is free.
- A scroll or a pinch leaves every aim as it was before the first finger came down, on the page and as saved. A second finger makes a pinch wherever it lands, and nothing aims until all have lifted. The map doesn't zoom, and a bale that the first finger chose stays chosen.
- If a key pushes a bale under the first finger, that bale keeps the aim that it went with, and no aim is put back while it rolls.

### Saved aims

- A field whose saved aims are damaged, out of range or for the wrong number of bales gets its opening aims, and nothing else is lost. If the browser can't save, aims are kept until the reload.
- Aiming in a second tab never turns a bale in the first tab's day, even on starting over. The first tab takes up those aims when it reloads or next comes to that field.

## Its limits

- Stet's pages are experimental, and this one has only been tried in Chromium.
- A bale that's leaning on a flattened section is just 1.3 m from it, so rounding may decide whether that section can go up.
- A click or tap that just misses a bale doesn't choose it, and aims the chosen one.
- A slider that's held while N chooses the next bale goes on to aim that one.
- Some of the legend's samples are blank in high contrast. The map is unchanged.

## What's proved, and what's only tested

    stet prove             # proves the claims, for every input
    stet test              # runs the tests, some of them in Chromium
    stet test --scripts    # also runs test/, which drives the built page in Chromium

The proofs are about what a move does, such as aiming, pushing or mending. It's only tested that each click, drag or key makes the move that you meant, for the right bale, and that the page shows the result. A roll is worked out in steps of 1/120 of a second.

### Proved

**The contours come from the ground that the bales roll on.** A field has one mesh of flat triangles, and a bale takes the slope of the one under its middle. There's a contour at every 25 cm that the ground passes through, and at no other height. Each has a straight piece on every triangle that reaches from below its height to above it, and that piece's ends are on the triangle's edges and within a micron of the height. The drawing code is handed every piece, unmoved, and is told to write each number on a contour of that many meters.

**A bale tips just when the slope along its axle is over the limit, and then stays put.** Nothing changes any bale at rest that day, except taking back its own push. When it's drawn, it's at its own position, and on its end just when it has tipped. Every square meter that's steeper than the limit gets a wedge, which a number or the scenery may cover, and which never lies over a number. A slope's figure, in the gauge or the news, is over 25% just when that slope is over the limit.

**A bale gets one push, and one rolls at a time.** It sets off from its starting place, with its aim's speed and heading. Unless it tips, it's delivered just when its middle is in the barn, and is given up as stranded or sunk only at under 2.4 cm a second. It visits a pond just when an end or its middle is in the water, and counts as a bumper whenever it's neither rolling nor delivered.

**Each broken section is charged exactly once.** In each step, only the nearest standing section that the bale touches can break, mended or not, and it does just when the bale is heading for it at over 3 m/s. The bill begins at nothing, and is always one fee for each section that has been down. Within a day, only taking back removes a charge, and only that or mending stands a section up. A price floats over a section only when it's charged.

**The report adds up as the rules say.** That covers its takings, its sections and its stars. It lists just the ponds that were visited, and so any in which a bale has sunk.

**Mending never puts a section up through a bale.** It puts up just those that its rule names, and counts them, and puts up none during a roll or in the evening. It moves and turns no bale, isn't a push, changes no bill, aim or try, and saves nothing.

**Taking back undoes the latest push,** unless every bale is waiting. That bale is then waiting, dry and at its starting place, nothing is rolling, and no other is touched. The bales, fences and ponds are just as if it had only been turned, whatever rolled or was mended in between, and a bale that was turned since stays turned. Taking back changes no aim, tells the speaker to stop, and saves nothing, so it can't lower a best day.

**A new try goes to the top,** above the two newest that have another aim. It has the latest push's aim, and is "Cut short" just when that bale is still rolling.

**Only setting an aim, or putting one back, saves one.** Setting changes just the chosen bale's, and hands that aim over to be saved for that bale and field. Putting back, after a scroll, a pinch or an interrupted touch, gives just the noted bale its noted aims, shown and saved, unless it has been pushed or a bale is rolling. Aims read back from their saved text as they were, and text that isn't one valid aim for each bale gives the opening aims. Starting over or picking the same field keeps the aims, and keeps the tries if no bale is rolling.

**Each marked event gets its caption and its sound.** In each frame, every event that has words gets one caption with them, and no caption's room overlaps another's. A push, and each event that's marked on the map, asks for its sound, which sends a tone to the speaker just when the game isn't muted.

### Only tested

Everything else is only tested, and that includes the following.

- **The physics** covers the speed and heading that an aim gives, how a bale rolls, skids, swings and bounces, and that the limit for tipping is 25%. The tests check that no bale leaps or goes through anything, that a joint in a fence makes no difference to a bounce, and that rolls end inside the hedges.
- **The geometry** covers the height between a contour piece's ends, which points are in the barn or a pond, how near a bale is to a section, and how fast it's closing.
- **The fields** can each be won with three stars, and none has a section laid twice.
- **A whole day** of pushes and take-backs matches a replay without the undone pushes, and never stands a section up through a bale. Each push is noted as a try of its own bale, with its ending, sections and path, even if Start over interrupts it. A new day turns each bale to its aim, and has no trace of mending.
- **The map** shows the field that's being played. Its contours and their gaps are checked along eight paths across each field, and across one on a phone. Whatever a bale can meet is drawn within a meter of where it meets it. The heights and the north arrow are on plain paper, the arrow is on open, gentle ground, and steep ground under a height has a wedge on the next square. Four tracks in The Long Way Home dim no height or contour, and have no dark line of their own. Every canvas comes back pixel for pixel when Chromium's graphics process restarts.
- **The moving parts** are drawn as the rules say, and nothing more is drawn of a roll that's taken back. The dots follow a mended fence. A roll marks what happens in it, its captions' letters keep apart in Chromium's font, and up to five at once stay on the map and never jump.
- **The panel** gives the right figures, including the slope of the bale that it names. The map, Push and Take back are in view and stay put, and no button moves when a fence breaks or is mended.
- **Presses** follow the fine points above. A drag aims only the bale that it began with, and each aim is noted before a finger changes it.
- **Storage** keeps your best days and each field's own aims, with two tabs and when the browser can't save too.
- **The tones** of each sound are checked with a fake speaker.

Nothing checks that the browser's Web Audio makes those tones audible, or stops them on taking back.

## The code

**site/src/rules/ has the game,** with no vars or views. Start at day.stet. The fields are in layouts.stet, and if you change one, or the physics, farm.tests may need new winning pushes. Three files are proofs that never run: edges.stet and rounding.stet show that rounding can't take a contour off the ground, and taking_back.stet that a push that's taken back leaves no trace.

**site/src/paint/ draws on the canvases,** which map.stet stacks. scenery.stet draws all that never changes in a field, and has land.stet draw the turf and the contours. Each thing that changes has a file of its own, such as bales.stet, fences.stet or tracks.stet. They share pen.stet and colors.stet.

**The rest of site/src/ is the page,** which begins at app.stet.
- game.stet has the day and the moves that change it. clock.stet paces a roll, history.stet has the tracks and the tries, and news.stet has the news. effects.stet marks each of cues.stet's events with a burst and a sound.
- A press first meets strays.stet, which keeps a stray one from the whole page. An aim from the map (pointer.stet) or a slider (controls.stet) then passes through tentative_aims.stet, which puts it back after a scroll or a pinch. Every aim, including one from keys.stet, is set by aiming.stet.
- records.stet and kept_aims.stet have what the browser remembers.

**Tests are beside the file that they test,** apart from mending.tests and taking_back.tests, which follow one move through the whole page. The page's tests share helpers.tests, and rules/helpers.tests rolls bales without a page. The scripts in test/ do what a page test can't.

The page uses Stet's look, icons, dialog, shortcuts and data table. It leaves out tabs for choosing a field, since their arrow keys would throw away a day while you meant to aim. It leaves out zoomable, since a drag on the map aims and the whole field is always in view, and toasts, since the news of a bale should stay until the next push. It leaves out undo, which goes back to a whole earlier copy and so would unturn the bales that you've turned since. The tries are three buttons and not a data table, since each is one choice with nothing to sort.
