# Clearing the Fatberg

A cutaway of a street and its sewer, drawn in the browser by WebGPU. Hot grease comes down from the chip shop, and wipes from the flats. Where the water is cool and slow, rags snag and the fat sets on them. The water behind the fatberg climbs the manhole, and within a few minutes it reaches the street.

Get the fatberg down to a fifth of its size, in each of three streets.

**The street is flooding** while the manhole overflows, and for 3 seconds afterward. It overflows when its shaft is full to within 0.6 m of the street, and the water reaches on up over the rim without a gap. "Water", the advice and the flooded seconds all go by that rule. In a street that's clear, the warning shows above the banner, which keeps its figures. Puddles don't count, and nor does spray, since there's no full shaft beneath them. The rule has its limits:

- A splash of a few drops isn't a flood, and gulps that are more than 3 seconds apart are separate floods.
- It can't tell whose water is in the shaft. The jet adds to what's in the sewer, so it can fill a manhole that's nearly full or is draining slowly, and what then spills over is a flood. Aimed up the shaft with the gate shut, it can hold up the fall from the weir, and "Water" may then read too high for a moment.

- **The pick** (1) chalks all the muck that you drag it over, and cuts it in that order. Its chips are hauled out. Choosing a tool, even the one in hand, rubs out the chalk. Slice the fat small, cut it off the wall, and it rides away. A chunk that gets nowhere for 14 seconds sets again, as soon as it's touching a wall or stuck muck. So one that's adrift in open water stays loose, as does one that's partly in the outlet. So does one that's being whittled, since cutting a piece off a chunk starts its 14 seconds again, though it doesn't slow it down.
- **The jet** (2) washes fat back into the water and shoves chunks. It's quick on soft fat, and can't cut rag. Its nozzle stands where no wall is in the way, and it reaches fat that's up to 10 cells from open water or air. Its spray stops at the first wall that it meets. The gate isn't a wall to it.
- **The gate** (G) saves up a flush, which lifts stranded chunks and scours soft fat. If it's left shut in a storm, Tallow Row can flood.
- **The winch** (W) lifts one loose chunk, whole, up the manhole and into the skip, at once. Of those that it can lift, it takes the one with the most fat. It can't lift one of more than 30 cells, or one with no way up: the chunk has to be able to slide to the manhole and up it, without turning, past the walls, the stuck muck and the other chunks. The shaft is 4 cells wide. After a lift it takes 10 seconds of play to wind back. If it lifts nothing it stays ready, and the advice says why for 4 seconds, unless the street is flooding or you start to plan.
- **The crew** (C) does the job with the same pick, jet and gate, at the same speed, while you watch. It never uses the winch, and stays if you do. It can take over a street that's already blocked, or one that's clear. It moves on to the next street 12 seconds after the first moment, since you last called it, at which "Fatberg left" is 20% or less.
- **Plan** (P) stops the game, and starts it again from where it was. Meanwhile you can look around, chalk, undo and rub out, but not use the jet, the gate, the winch or the crew. Starting to plan puts the pick in your hand and keeps your chalk. If the crew is at work, it leaves, and its chalk goes. Reading the help doesn't end planning, and beginning a street does.
- **Undo** (Z) rubs out what's left of your latest stroke that still has marks, whether or not you're planning. A stroke runs from press to release, and a mark belongs to the first stroke that made it. Undo never puts fat back, or touches the crew's chalk.

A mark stays on its own bit of muck as the chunk moves, splits or sets, and keeps its turn. It goes when that muck goes.

**The forecast** shows, whenever chalk is waiting, each chunk that would be loose once all of it was cut, in the cells where it is now. That includes what's loose already, chalked or not. A line of text counts them, and says what "Fatberg left" would be without the chips and the chunks that can get away. If it counts any of those, it says "At best". There are three kinds, and a chunk that's really loose is one of the same three, judged by the muck that's stuck now.

| | Means | Its badge in the forecast | Really loose |
|-|-|-|-|
| Can get away | It could slide to the outlet, without turning, past the walls and the stuck muck | A tick | Pale and plain |
| Blocked | The walls would let it out, but the stuck muck wouldn't | A bar | Violet, with bars |
| Too big | The walls alone would stop it | A cross | Red, with crosses |

A chunk in the forecast has a dashed white edge, or a solid one if it's already loose and has no chalk on it.

The kinds ignore other loose chunks and the water. So a chunk that can get away may still be stranded, or be held up by another, and chunks that are freed together may crowd the bend and set.

While you plan, each blocked or too big chunk also has a hollow, colored outline where it would jam. That's the furthest place that it could reach past the walls and the muck that would still be stuck, measured along the tunnel's middle line. So a chunk that's too big may be shown jamming on fat before it gets to the bend.

Scroll or pinch to zoom, and drag with two fingers or the right button to look around. A stroke or a spray ends as soon as the right or the middle button goes down, and you can't start another, even with Space, until all the buttons are up. Chalk that's already made stays, and the pick and the crew go on with their work. A touch counts as half of a pinch if the other finger lands within 150 ms. With a keyboard, Tab to the sewer: the arrows move the tool, holding Space uses it, and + and − zoom.

The game waits while "How to play" is open, and then goes on from where it was. Neither that time nor planning counts toward "It took", or as flooding. A reload, "Start again" or choosing a street ends the game without asking.

Water that's sealed in a pocket can be squeezed to several times its density, and fat may then set around it.

    stet run     # serves it at http://127.0.0.1:8080
    stet test    # the page's tests use a software GPU, and take a few minutes
    stet test --scripts   # also plays the built page, which takes Python
    stet prove
    stet build slow/rescue.stet && tmp/rescue   # after changing the crew or the sewer
    stet build && SITE=site/tmp/site slow/clear_flood.py   # after changing the banner or the advice

## Its rules

Fat is counted in whole units, on a grid of cells. Muck is fat or rag, and a mark is the chalk on one cell of it. A chunk has a *way* to a place if it could slide there a cell at a time, without turning, with room for all of it at every step.

Each rule below is proved, apart from what's listed under it. The proofs are about the game behind the page. So for every rule, it's only tested that the buttons, keys and pointer give the right orders, that the page keeps to one game and runs it at the right speed, and that its figures, advice and picture match that game.

1. **Every unit of fat is floating, stuck, hauled out or past the outlet.** The four figures add up to all that was ever poured, and a loose chunk counts as floating. Fat is hauled out only if the pick chips it off, the winch lifts it, or water carries it onto the street. It's past the outlet only if water carries it into the river, or all of its chunk is in the outlet. Those two figures never go down until a street begins, which happens only when you ask, or when the crew moves on from a clear one. The crew changes the water and the fat only by using the tools.
   - Only tested: that water does leave once it gets to the street or the river, and that each drop keeps its own fat. That there's one load of fat for each drop is checked on every step, as the game runs.
2. **A chunk comes free only when its last connection to the wall is cut.** Stuck muck is always joined to the wall by a chain of muck, and cells that only meet at a corner aren't joined. Only a cut takes any away, whether it's by the pick, the jet, or water that melts or scours it. After a cut, all that's still joined to the wall stays stuck, and the rest is loose where it was. So a cut that doesn't go right through frees nothing.
   - Only tested: where the tools and the water cut, and that cold water that's shut inside fat cuts nothing.
3. **A chunk never passes a gap that it can't fit through.** It moves as one shape, a cell at a time and without turning, and may move exactly when all of it has room. It never overlaps a wall, stuck muck or another chunk. Muck that comes free side by side is one chunk, which splits only where it's cut through, and never merges with another while it's loose. It sets whole, where it is. It leaves whole, when all of it is in the outlet or the winch lifts it. So that it moves smoothly, it's placed for drawing up to half a cell from where it is, across and down.
   - Only tested: that a chunk that has left by the outlet is drawn in the outfall or on the river. Out there, chunks may overlap.
4. **A street becomes clear just when its solid fat is down to a fifth of what it had at first.** Loose chunks count until they've left, so a lift can clear a street at once. "Fatberg left" is the share that remains, rounded up. The banner's figures then stay as they are until a street begins.
   - Only tested: that the crew moves on just 12 seconds after the goal is met.
5. **All muck that the pick is dragged over is chalked,** however much is already waiting. No cell is marked twice, and the pick only cuts at the oldest mark. A mark moves with its chunk, keeps its turn, and never passes to other muck. Unless it's rubbed out, it goes just when the last of its muck is cut or leaves. Undo rubs out just what's left of your latest stroke that still has marks, and changes no muck.
   - Only tested: which cells lie along a drag, that a line along the brickwork marks the muck beside it, and that the pick gets through its marks.
   - Not proved: that nothing else you do rubs out your chalk, such as working the gate, opening the help or ending a plan. Choosing a tool does rub it all out, and so does calling or dismissing the crew.
6. **Nothing in the sewer changes while the game is paused,** whatever you press. The clock, the time spent flooded and the crew all wait.
   - Only tested: that opening the help pauses the game, that each way of closing it ends the pause, and that the game doesn't then catch up.
7. **While you plan, nothing in the sewer changes but the chalk,** unless you begin a street. You have the pick, and there's no crew. Starting to plan rubs out the crew's chalk, and keeps yours. Only Plan or a new street ends it.
   - Only tested: that the game doesn't then catch up.
8. **The forecast has just the chunks that the chalk would leave.** They're made of all the unchalked muck that's loose already, or that would lose its hold on the wall once the chalk was cut. Each is whole, and is there once. No blow of the pick changes which muck will end up stuck, loose or joined. Nor does a chunk's drifting change which will end up stuck or loose.
   - Only tested: that the forecast you're shown is for the sewer as it is now, how much fat it says would be left, and where its outlines go.
   - Only tested, in 300 random caves: that it comes true. If only the pick adds or removes muck, and no chunk sets or leaves, finishing the chalk leaves exactly the chunks that were forecast, however they've drifted.
9. **A chunk is said to be able to get away exactly when it has a way into the outlet,** past the walls and the stuck muck. It's too big exactly when the walls alone leave it no way, and otherwise it's blocked. A chunk in the forecast is judged by the muck that would still be stuck, and a loose one by the muck that's stuck now.
10. **The winch takes all of one chunk, or nothing, and "Hauled out" goes up by exactly the fat in that chunk.** It can lift a loose chunk of at most 30 cells that has a way up to the street, past the walls, the gate, the stuck muck and the other chunks. If there's one, and the winch is ready, a press lifts the one with the most fat, unless the game is paused or you're planning. That chunk's chalk goes with it, and it isn't counted as having got away. The other muck and chalk, your tool and the crew stay as they were. The winch is ready when a street begins, and again 10 seconds of play after a lift. The crew never uses it.
    - Only tested: that the winch has the gate and the street in the right places, and the chunk's flight to the skip. That's drawn from the shaft on, whatever its way there was. An upright phone starts with the manhole out of view, and the view doesn't follow the chunk.
11. **The advice warns of a flood exactly when the game finds one,** whatever else is going on, and even in a street that's clear. Just those steps are counted as flooded.
    - Only tested: finding the flood. You're warned whenever water is plainly coming out of the manhole, and never 5 seconds after it last spilled, which is checked against the drops on every step of six games. Spray isn't taken for a flood or for the water's level, which is tried with the jet in 39 places, and the gate open and shut.

The rest is only tested:

- Fat and fiber settle where the flow is cool and slow, and fat settles best on rags.
- Water finds its level and stays out of the walls, and a plugged drain backs up.
- The jet shoves chunks. Its spray meets no wall, which is tried at every cell of each street. It washes any fat that it can reach, which is tried on all that's there at the start and after a minute, with one seed.
- A small chunk gets away, a long one jams and sets, and the red warning tells them apart.
- A chunk sets after 14 seconds of getting nowhere, with the exceptions above. That's tried in small tanks, and on every chunk in six games of random cuts, sprays and flushes.
- The first street floods within four minutes if it's left alone, which is tried with three seeds.
- The crew clears all three streets if it's called at the start, which is tried with one seed. Called after two minutes, it clears them within five more. The gate tries that in seven games, and slow/rescue.stet in thirty.
- When a clear street floods, the warning and the banner both show and neither covers the other. slow/clear_flood.py tries that in four sizes of window, and the gate doesn't.
- The mouse, fingers and the keyboard all work the tools, and the game outlasts a lost GPU.
- The right button ends a stroke or a spray, and no other starts while it's down. test/buttons.py tries every mix of the three buttons and Space, in Chromium.
- The controls fit an upright phone, the text leaves its upper gallery clear, and the help opens at its top.
- The page shows the right words, and its picture has the street, the water, the fat, rags, chalk, a forecast, a red chunk, a lifted one, the tools and the gate in the right places.

Nothing is proved about how the water moves, where it carries a chunk, or the shaders, which have only been run on a software GPU. The proofs don't rule out a panic or a step that never ends.

## How long the crew takes

These are seconds from the call until the street is clear, as the median and the longest. Every game was cleared within five minutes.

| | Called at the start (seeds 1 to 20) | Called after two minutes alone (seeds 1 to 40) |
|-|-|-|
| Dripping Lane | 43, 49 | 68, 116 |
| Lard Street | 54, 132 | 126, 214 |
| Tallow Row | 72, 121 | 150, 229 |

At least 11 chunks floated out in each game.

## How long the forecast and the winch take

The forecast was timed in Chromium, on Tallow Row after five minutes of neglect, with up to 703 marks and 219 chunks. Working out all that's drawn of it took from 0.4 to 2.5 ms a frame, where a step of the sewer took 4.7. A press of the winch searches for each chunk's way up. With the tunnel dammed and 370 crumbs behind the dam, that took about 140 ms in Node. No test keeps to those figures.

## The code

It's all in site/src. Start with game.stet, and then sewer/sewer.stet.

| | |
|-|-|
| rules/ | The ledger of fat, the berg, its chunks, the chalk and what that would leave. Their longer proofs are in lemmas/ |
| sewer/ | The water (a FLIP fluid, on the CPU), settling, drifting, the tools, the ways out, the forecast and the streets |
| crew/ | The player that plays by itself |
| draw/ | The shaders. There are no images, since every shape is a formula |
| app, controls, panel, notices | The page |

The page uses Stet's look, icons, dialog, tooltips, shortcuts and gestures. It leaves out extra/zoomable, since here a drag is a cut and the camera does the zooming. It leaves out toasts too, since each piece of advice has to stay for just as long as it's true.
