# Reviews

## 2027-01-09, after the winch

**No bug was found.** Four things below are for the owner to decide.

### What was tried

- 36 games of five minutes, with random cuts, sprays, flushes, plans, pauses, undos and calls to the crew. A separate model checked every press of the winch. Six times a second it also checked the ledger, that stuck muck had a hold, that nothing overlapped, and that each mark was on muck. It never disagreed, and nothing panicked.
- Each street left alone for 5, 10, 20 and 40 minutes. The crew cleared all twelve within 272 seconds.
- A checkerboard of chalk that left up to 139 crumbs loose at once, and the jet held in the sky, the manhole, a drain and the river. None of it stalled the game, or raised a false flood.
- The page, in Chromium with a software GPU: pressing Winch several times at once; planning, the help, a lost GPU, a hidden tab and "Start again" while it winds back; letting go of a drag off the canvas; W just after moving on to the next street; and windows from 320 by 568 to 896 by 631.

### For the owner to decide

The strokes are the ticket's, on Dripping Lane with seed 1. Stroke C is down column 89, from row 31 to 36.

1. **The winch seldom does the job that it was asked for,** since a chunk needs a way up the manhole. README.md already asks about this.
   - Chalk A, B and C. Chunks of 23 and 15 cells come free, and the larger sticks in the bend. W lifts neither, since both are 5 cells wide.
   - In nine games of the crew's, I tried W once a second whenever a chunk of 8 to 30 cells was loose. Of 503 presses, 38 lifted such a chunk, and 206 lifted nothing. The other 259 spent the winch's 10 seconds on a crumb of under 8 cells. Such a chunk was in the bend for 352 of the presses, and 12 lifted one from there.
2. **New fat soon narrows the foot of the manhole, and nothing tells the player to clear it.** Neither the help nor README.md mentions this.
   - Wait 20 seconds, and then play the ticket's case 1. A chunk of 13 cells, 4 wide, is loose in the same place, but W lifts nothing. The advice says "No chunk that was light enough had room to get to the manhole and up it. It's 4 cells wide." That reads as if the chunk were too wide.
   - In nine games that were left alone (each street, seeds 1 to 3), a chunk of 4 by 4 had lost its way up after 9 to 17 seconds. In six, not even one cell could pass at some time in the first three minutes.
3. **On a phone, the chunk isn't seen to come out and drop into the skip.** Held upright (390 by 640), the view starts without the manhole, the skip or the fat of item 2. Held sideways (844 by 340), the street's sign covers the chunk as it swings across.
4. **Calling the crew rubs out all of the player's chalk.** Plan some cuts, press P, and then press C twice. The chalk is gone, and Z doesn't bring it back. The help says that choosing a tool does this, but not that the crew does.
