# Reviews

## 2027-01-09, after the winch

**No bug was found.** Four things below are for the owner to decide.

### What was tried

- 36 games of five minutes, with random cuts, sprays, flushes, plans, pauses, undos and calls to the crew. A separate model checked every press of the winch. Six times a second it also checked the ledger, that stuck muck had a hold, that nothing overlapped, and that each mark was on muck. It never disagreed, and nothing panicked.
- Each street left alone for 5, 10, 20 and 40 minutes. The crew cleared all twelve within 272 seconds.
- A checkerboard of chalk that left up to 139 crumbs loose at once, and the jet held in the sky, the manhole, a drain and the river. None of it stalled the game, or raised a false flood.
- The page, in Chromium with a software GPU: pressing Winch several times at once; planning, the help, a lost GPU, a hidden tab and "Start again" while it winds back; letting go of a drag off the canvas; W just after moving on to the next street; and windows from 320 by 568 to 896 by 631.

### For the owner to decide

The strokes are the ticket's, on Dripping Lane with seed 1. Stroke C is down column 89, from row 31 to 36.

1. **The winch seldom does the job that it was asked for,** since a chunk needs a way up the manhole. README.md already asks about this.
   - Chalk A, B and C. Chunks of 23 and 15 cells come free, and the larger sticks in the bend. W lifts neither, since both are 5 cells wide.
   - In nine games of the crew's, I tried W once a second whenever a chunk of 8 to 30 cells was loose. Of 503 presses, 38 lifted such a chunk, and 206 lifted nothing. The other 259 spent the winch's 10 seconds on a crumb of under 8 cells. Such a chunk was in the bend for 352 of the presses, and 12 lifted one from there.
2. **New fat soon narrows the foot of the manhole, and nothing tells the player to clear it.** Neither the help nor README.md mentions this.
   - Wait 20 seconds, and then play the ticket's case 1. A chunk of 13 cells, 4 wide, is loose in the same place, but W lifts nothing. The advice says "No chunk that was light enough had room to get to the manhole and up it. It's 4 cells wide." That reads as if the chunk were too wide.
   - In nine games that were left alone (each street, seeds 1 to 3), a chunk of 4 by 4 had lost its way up after 9 to 17 seconds. In six, not even one cell could pass at some time in the first three minutes.
3. **On a phone, the chunk isn't seen to come out and drop into the skip.** Held upright (390 by 640), the view starts without the manhole, the skip or the fat of item 2. Held sideways (844 by 340), the street's sign covers the chunk as it swings across.
4. **Calling the crew rubs out all of the player's chalk.** Plan some cuts, press P, and then press C twice. The chalk is gone, and Z doesn't bring it back. The help says that choosing a tool does this, but not that the crew does.

## 2027-01-09, a second look

**Three bugs were found,** each of them seen on the built page in Chromium. None loses fat or breaks a proved rule. Columns and rows count from 0 at the top left, and a seed is the one that `Game` is given.

### Bugs, worst first

1. **The flood warning goes off while water is gushing out of the manhole.**
   - Input: leave Lard Street alone, with seed 2, and watch from 156 to 159 seconds (Day 2, 12:00 to 12:20).
   - Right: "Water" says "In the street!" throughout, and the advice says that the street is flooding. The water is spouting as high as the roofs, and "Hauled out" goes from 356 to 364 on what it spills.
   - Seen: for 2.2 seconds "Water" reads from "0.1 m down" to "0.4 m down", and the red warning gives way to "Drag to chalk a cut". Then both come back. Those seconds aren't counted as flooded.
   - It's common. In twelve games left alone for five minutes (each street, seeds 1 to 4), it happened 41 times, in ten of them, with over 120 drops on the street. Tallow Row with seed 1 does it seven times between 92 and 111 seconds.
2. **Held on some of the roof's fat, the jet sprays at the bricks and washes nothing.**
   - Input: at the start of Dripping Lane, with seed 1, press 2, and hold the pointer on column 69 of row 30 for five seconds.
   - Right: fat is washed away, as the hint and README.md say. One column to the right, "Stuck" falls from 2,097 to 2,073.
   - Seen: "Stuck" stays at 2,097, as it does at column 68. The nozzle stands up in the flats' drain, and its spray is drawn through the earth and the brickwork, as if it were landing on the fat. Its water backs up in the drain.
   - It's rare. I aimed at every cell of fat in each street (seed 1) at 0, 60 and 120 seconds. At least 17 of those 4,725 failed this way, all in the roof and just downstream of a drain.
3. **A drag with the right button cuts, if that button goes down before the left one is up.**
   - Input: at the start of Dripping Lane, with seed 1, press the left button on column 70 of row 31. Press the right button, let go of the left, and drag to column 90.
   - Right: the drag chalks nothing, since only the right button is down, and README.md and the help say that it looks around. If the left is let go first, "Hauled out" ends at 4.
   - Seen: the whole line is chalked and cut, and "Hauled out" ends at 130.

### For the owner to decide

1. **A large plan falls far short of its forecast, and the page gives no hint of that.** README.md says that the forecast ignores the water and the other chunks, but the help doesn't.
   - Plan at the start of Lard Street, with seed 1. Chalk down every fifth column of the upper gallery, from 112 back to 42. Then chalk along row 37, the roof and the floor, each from column 112 back to 40.
   - It says "25 can get away, 0 blocked, 0 too big. 0% would be left." Half a minute after the last cut, 4 chunks have got away, and the lowest that "Fatberg left" has been in that time is 61%.
   - All 24 such plans fell short, by 4 to 61 points. Eight said 0%, and two of those cleared the street.
2. **A clear street soon floods again, with no warning, and calling the crew then ends the game.** Let the crew clear Tallow Row, with seed 1, dismiss it, and leave the gate open. About 35 seconds later the water is in the street, while the page still says "Tallow Row is clear!" and "The street stayed dry." Only the gauge tells of the flood. Press C, and the crew doesn't take over, but begins Dripping Lane at once.

### What else was tried, and held

- The first two seconds of all 1,000 seeds that the page can start with, on each street. None panicked, flooded, or began with a blocked or too big chunk.
- The crew, called at the start with 60 new seeds on each street. It cleared all 180 within 127 seconds.
- Cutting all that touches the wall for 90 seconds, which freed chunks of up to 439 cells, and then calling the crew. It cleared all six games within 107 seconds.
- 60 games with the crew called after 30 seconds. In the 51 that ended with "The street stayed dry", no water was found on it.
- The page, with Chromium's own mouse, key and touch events: Caps Lock, Ctrl+C, and a digit that needs Shift; closing the help by a click outside it; the arrows at the edge of the world; a pinch whose fingers meet, three fingers, a canceled touch, and turning the phone during a stroke; windows from 300 by 100 to 3440 by 1300; and the panel at every seventh width from 320 to 1400, dry and in a flood.
