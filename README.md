# Clearing the Fatberg

This is a browser game about unblocking a sewer. Hot grease comes down from the chip shop, and wipes come from the flats. Where the water is cool and slow, rags snag and the fat sets on them. The water behind this fatberg climbs the manhole, and within a few minutes it floods the street.

You cut the fatberg into chunks that are small enough to float away to the river. **You win a street by getting its fatberg down to a fifth of its size,** and there are three streets. A flood doesn't end the game.

## Cut your first chunk

Run `stet run` in this folder, and open http://127.0.0.1:8080 in a wide window of a browser that has WebGPU.

1. Click the round arrow beside the clock, to start again. Let the water run for five seconds, and press **P**. That stops the game while you plan.
2. Straight below the kebab shop's door, drag from the sewer's roof down through the fat that hangs there. Red chalk shows where the pick will cut.
3. Drag to the right along the roof's bricks, from the top of that line to the laundry's drain. The piece gets a dashed edge and a green tick, which means that it can get away. If not, press **Z** to undo, and drag again.
4. Press **P** again. The pick cuts along your chalk, and the chunk drops into the stream. It rides round the bend, and in about 12 seconds it falls into the river at the bottom left of the picture.

Each game is a little different, and this worked in 997 of 1,000. If your chunk doesn't leave, start again. To see a whole street cleared, press **C** and watch the crew.

## What is proved, and what is only tested

The compiler proves these things of every game:

- Every unit of fat is floating, stuck, hauled out or past the outlet.
- A chunk comes free only when its last connection to the wall is cut.
- A chunk never passes a gap that it can't fit through.
- A street becomes clear just when its fatberg is down to a fifth.

The paragraphs marked **Proved** below give the details, and more rules. Everything else is at most tested, often in just a few games. That includes how the water moves, where it leaves fat and carries chunks, what the jet hits, how a flood is found, and that the crew gets the job done.

The proofs are about the game behind the page. So it's only tested that the buttons, keys and pointer give the right orders, that the page keeps to one game and runs it at the right speed, and that its figures, advice and picture match that game. The shaders have only been run on a software GPU. The proofs don't rule out a panic, or a step that never ends.

## The tools

Fat is counted in whole units, on a grid of cells. *Muck* is fat or rag, and a *mark* is the chalk on one cell of it. A chunk has a *way* to a place if it could slide there a cell at a time, without turning, with room for all of it at every step.

### The pick (1) and Undo (Z)

The pick chalks the muck that you drag it over, or beside a line along the brickwork, and cuts it in that order. Its chips are hauled out. A stroke runs from press to release, and a mark belongs to the first stroke that made it. Choosing a tool, even the one in hand, rubs out all the chalk.

**Proved:** All the muck under a drag is chalked, however much is already waiting. No cell is marked twice, and the pick only cuts at the oldest mark. A mark stays on its own bit of muck as the chunk moves, splits or sets, and keeps its turn. Unless it's rubbed out, it goes just when the last of its muck is cut or leaves. Undo rubs out just what's left of your latest stroke that still has marks, whether or not you're planning. It never changes any muck, or touches the crew's chalk.

**Only tested:** which cells lie along a drag, and that the pick gets through its marks. Nor is it proved that your chalk outlasts other things that you do, such as working the gate, opening the help or ending a plan.

### The jet (2) and the gate (G)

The jet washes fat back into the water, and shoves chunks. It's quick on soft fat, and can't cut rag. Its nozzle stands where no wall is in the way, and it reaches fat that's up to 10 cells from open water or air. Its spray stops at the first wall that it meets, but the gate isn't a wall to it.

The gate saves up a flush, which lifts stranded chunks and scours soft fat. If it's left shut in a storm, Tallow Row can flood.

### The winch (W)

The winch lifts a loose chunk up the manhole and into the skip, at once. The shaft is 4 cells wide, but **new fat soon narrows the foot of the manhole, so the winch may refuse a chunk that the shaft would take.** If it lifts nothing it stays ready, and the advice says why for 4 seconds, unless the street is flooding or you start to plan.

**Proved:** It can lift a chunk of at most 30 cells that has a way up to the street, past the walls, the gate, the stuck muck and the other chunks. If there's one, and the winch is ready, a press lifts all of the one with the most fat, unless the game is paused or you're planning. Otherwise it takes nothing. "Hauled out" goes up by exactly that chunk's fat, its chalk goes with it, and it isn't counted as having got away. The other muck and chalk, your tool and the crew stay as they were. The winch is ready when a street begins, and again 10 seconds of play after a lift.

**Only tested:** that it has the gate and the street in the right places, and the chunk's flight to the skip. That's drawn from the shaft on, whatever its way there was. An upright phone starts with the manhole out of view, and the view doesn't follow the chunk.

### The crew (C)

The crew does the job with your pick, jet and gate, at your speed, until you dismiss it or press on the sewer. **Calling or dismissing the crew rubs out your chalk,** and Undo doesn't bring that back. The crew can take over a street that's already blocked, or one that's clear. It moves on to the next street 12 seconds after the first moment, since you last called it, at which "Fatberg left" is 20% or less.

**Proved:** It changes the water and the fat only by using the tools, and it never uses the winch. It moves on only from a street that's clear.

**Only tested:** the 12 seconds, and that it clears each street within five minutes, whether it's called at the start or after two minutes.

### Plan (P) and the help

Plan stops the game, and so does opening "How to play". Neither counts toward "It took", or as flooding. While you plan you can look around, chalk, undo and rub out.

**Proved:** While you plan, nothing in the sewer changes but the chalk. You have the pick, and can't use the jet, the gate, the winch or the crew. Starting to plan keeps your chalk, and sends the crew away with its own. Only Plan or a new street ends a plan, so reading the help doesn't. While the game is paused for the help, nothing in the sewer changes, whatever you press, and the clock and the crew wait.

**Only tested:** that opening the help pauses the game, that closing it ends the pause, and that the game doesn't catch up after a pause or a plan.

### The forecast

Whenever chalk is waiting, the forecast shows each chunk that would be loose once all of it was cut, in the cells where it is now. Each has a dashed white edge, or a solid one if it's already loose and has no chalk on it. A line of text counts the chunks, and says what "Fatberg left" would be without the chips and the chunks that can get away. If it counts any of those, it says "At best".

| Kind | Means | In the forecast | Really loose |
|-|-|-|-|
| Can get away | It has a way into the outlet, past the walls and the stuck muck | A tick | Pale and plain |
| Blocked | The walls would let it out, but the stuck muck wouldn't | A bar | Violet, with bars |
| Too big | The walls alone would stop it | A cross | Red, with crosses |

The kinds ignore other loose chunks and the water. So a chunk that can get away may still be stranded, or be held up by another, and chunks that are freed together may crowd the bend and set.

While you plan, each blocked or too big chunk also has a hollow, colored outline where it would jam. That's the furthest that it could get past the walls and the muck that would still be stuck, measured along the tunnel's middle line. So a chunk that's too big may be shown jamming on fat before it gets to the bend.

**Proved:** The forecast's chunks are made of just the unchalked muck that's loose already, or that would lose its hold on the wall once the chalk was cut. Each is whole, and is there once. Each kind means exactly what the table says, going by the muck that would still be stuck for a chunk in the forecast, and by what's stuck now for a loose one. No blow of the pick changes which muck will end up stuck, loose or joined. Nor does a chunk's drifting change which will end up stuck or loose.

**Only tested:** that the forecast you're shown is for the sewer as it is now, how much fat it says would be left, and where its outlines go. So is its coming true: if only the pick adds or removes muck, and no chunk sets or leaves, finishing the chalk leaves exactly the chunks that were forecast, however they've drifted.

### Looking around, and the keyboard

Scroll or pinch to zoom, and drag with two fingers or the right button to look around. A touch counts as half of a pinch if the other finger lands within 150 ms. With a keyboard, Tab to the sewer: the arrows move the tool, holding Space uses it, and + and − zoom.

A stroke or a spray ends as soon as the right or the middle button goes down, and you can't start another, even with Space, until all the buttons are up. Chalk that's already made stays, and the pick and the crew go on with their work.

A reload, "Start again" or choosing a street ends the game without asking.

The game outlasts a lost GPU. On an upright phone, the controls fit, the text leaves the upper gallery clear, and the help opens at its top.

## The sewer

### Fat and water

Fat and fiber settle where the flow is cool and slow, and fat settles best on rags. Water finds its level and stays out of the walls, and a plugged drain backs up. Water that's sealed in a pocket can be squeezed to several times its density, and fat may then set around it.

**Proved:** The panel's four figures add up to all the fat that was ever poured, and a loose chunk counts as floating. Fat is hauled out only if the pick chips it off, the winch lifts it, or water carries it onto the street. It's past the outlet only if water carries it into the river, or all of its chunk is in the outlet. "Hauled out" and "Past the outlet" never go down until a street begins, which happens only when you ask, or when the crew moves on.

**Only tested:** that water does leave once it gets to the street or the river, and that each drop keeps its own fat. That there's one load of fat for each drop is checked on every step, as the game runs.

### Chunks

A chunk that gets nowhere for 14 seconds sets again, as soon as it's touching a wall or stuck muck. So one that's adrift in open water stays loose, as does one that's partly in the outlet. So does one that's being whittled, since cutting a piece off a chunk starts its 14 seconds again, though it doesn't slow it down.

**Proved:** Stuck muck is always joined to the wall by a chain of muck, and cells that only meet at a corner aren't joined. Only a cut takes any away, whether it's by the pick, the jet, or water that melts or scours it. After a cut, all that's still joined to the wall stays stuck, and the rest is loose where it was. So a cut that doesn't go right through frees nothing.

**Proved:** Muck that comes free side by side is one chunk, which splits only where it's cut through, and never merges with another while it's loose. It moves as one shape, a cell at a time and without turning, and may move exactly when all of it has room. It never overlaps a wall, stuck muck or another chunk. It sets whole, where it is, and it leaves whole, by the outlet or the winch. It's placed for drawing within half a cell of where it is, across and down.

**Only tested:** where the tools and the water cut, and that cold water that's shut inside fat cuts nothing. A chunk that has left is drawn in the outfall or on the river, where chunks may overlap.

### Clearing a street

**Proved:** The fatberg is all of a street's solid fat. Loose chunks count until they've left, so a lift can clear a street at once. "Fatberg left" is the share that remains of what there was at first, rounded up. Once the street is clear, its banner's figures stay as they are until a street begins.

### Floods

The street is flooding while the manhole overflows, and for 3 seconds afterward. It overflows when its shaft is full to within 0.6 m of the street, and the water reaches on up over the rim without a gap. "Water" goes by this rule too, and it has its limits:

- Puddles and spray count neither as a flood nor as the water's level, since there's no full shaft beneath them. A splash of a few drops isn't a flood, and gulps that are more than 3 seconds apart are separate floods.
- It can't tell whose water is in the shaft. The jet adds to what's in the sewer, so it can fill a manhole that's nearly full or is draining slowly, and what then spills over is a flood. Aimed up the shaft with the gate shut, it can hold up the fall from the weir, and "Water" may then read too high for a moment.

**Proved:** The advice warns of a flood exactly when the game finds one, whatever else is going on, and even in a street that's clear. Just those steps are counted as flooded.

**Only tested:** finding the flood. You're warned whenever water is plainly coming out of the manhole, and never 5 seconds after it last spilled. Left alone, the first street floods within four minutes. In a street that's clear, the warning shows above the banner, and neither covers the other.

## For programmers

    stet test             # the page's tests use a software GPU, and are slow
    stet test --scripts   # also plays the built page, which takes Python
    stet prove
    stet build slow/rescue.stet && tmp/rescue               # after changing the crew or the sewer
    stet build && SITE=site/tmp/site slow/clear_flood.py    # after changing the banner or the advice

`stet test` doesn't run the two checks in slow/.

The code is all in site/src. Start with game.stet, and then sewer/sewer.stet.

| | |
|-|-|
| game, goal, promises | The player's orders, a street's goal, and what's proved of them, rule by rule |
| rules/ | The ledger, the berg, its chunks, the chalk and what that would leave |
| sewer/ | The water (a FLIP fluid, on the CPU), the tools, the gauges, the forecast and the streets |
| crew/ | The player that plays by itself |
| draw/ | The shaders, in which every shape is a formula |
| app, controls, panel, notices, advice | The page and its words |
| play/ | Tests of whole games, by subject, and their helpers in player.tests |

The page uses Stet's look, icons, dialog, tooltips, shortcuts and gestures. It leaves out extra/zoomable, since here a drag is a cut and the camera does the zooming. It leaves out toasts too, since each piece of advice has to stay for just as long as it's true.

In 180 timed games, the crew took at most 132 seconds when it was called at the start, and 229 when it was called after two minutes. With 703 marks and 219 chunks, the forecast took up to 2.5 ms a frame in Chromium. With 370 crumbs behind a dam, a press of the winch took about 140 ms in Node. No test keeps to those figures.
