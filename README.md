# Clearing the Fatberg

A cutaway of a street and its sewer, drawn in the browser by WebGPU. Hot grease comes down from the chip shop, and wipes from the flats. Where the water is cool and slow, rags snag and the fat sets on them. The water behind the fatberg climbs the manhole, and on a stormy night it reaches the street.

Get the fatberg down to a fifth of its size, in each of three streets.

- **The pick** (1) cuts along the line that you drag, and its chips are hauled out. Slice the fat small, cut it off the wall, and it rides away. A chunk turns red if it's too big for the way out. One that gets nowhere for 14 seconds sets again, as soon as it's touching a wall or stuck muck. So one that's adrift in open water stays loose, as does one that's partly in the outlet. Cutting a piece off a chunk starts its 14 seconds again.
- **The jet** (2) washes fat back into the water and shoves chunks. It's quick on soft fat, and can't cut rag.
- **The gate** (G) saves up a flush, which lifts stranded chunks and scours soft fat.
- **The crew** (C) does the job with the same tools while you watch.

Scroll or pinch to zoom, and drag with two fingers or the right button to look around.

    stet run     # serves it at http://127.0.0.1:8080
    stet test    # the page's tests use a software GPU, and take a few minutes
    stet prove

## Its rules

Fat is counted in whole units, on a grid of cells. The water, the tools and the crew can only change it through site/src/rules, where these are proved.

1. **Every unit of fat is floating, stuck, hauled out or past the outlet.** The four figures that are reported add up to all that was ever poured, and the last two never go down. A loose chunk counts as floating, and fat that floods onto the street counts as hauled out. That each unit is under the *right* heading is only tested.
2. **A chunk comes free only when its last connection to the wall is cut.** Only a cut takes away stuck muck, whether it's by the pick, the jet, or water that melts or scours it. After a cut, what's left stays stuck exactly if a chain of fat or rag joins it to the wall. Cells that only meet at a corner aren't joined.
3. **A chunk never passes a gap that it can't fit through.** It moves as one rigid shape, a cell at a time, and exactly when all of it has room. It never overlaps a wall, stuck muck or another chunk, and it leaves only when all of it is in the outlet. Chunks don't turn. How pieces are grouped into chunks is proved only in part: the step that regroups them never parts two that are side by side. That each chunk is in one piece is tested.

The rest is only tested:

- Fat and fiber settle where the flow is cool and slow, and fat settles best on rags.
- Water finds its level and stays out of the walls, and each drop has a load in the ledger.
- Stuck muck always has a hold between cuts, which is compared with a slow model.
- A small chunk gets away, a long one jams and sets, and the red warning tells them apart.
- The first street floods if it's left alone, and the crew can clear all three. Each is tried with one seed.
- The page shows the right words, and its picture has the street, the water, the fat, rags, chalk, a red chunk, the tools and the gate in the right places.

Nothing is proved about the motion or the shaders, which have only been run on a software GPU. A chunk is drawn up to half a cell from where the rules have it, so that it moves smoothly.

## The code

It's all in site/src. Start with game.stet, and then sewer/sewer.stet.

| | |
|-|-|
| rules/ | The ledger of fat, the berg and its chunks |
| sewer/ | The water (a FLIP fluid, on the CPU), settling, drifting, the tools and the streets |
| crew/ | The player that plays by itself |
| draw/ | The shaders. There are no images, since every shape is a formula |
| app, controls, panel, notices | The page |

The page uses Stet's look, icons, dialog, tooltips, shortcuts and gestures. It leaves out extra/zoomable, since here a drag is a cut and the camera does the zooming. It leaves out toasts too, since each piece of advice has to stay for just as long as it's true.
