# Reviews

Bugs 1 to 4 below have since been fixed, and Space no longer throws out a second crate after a click. The other questions for the owner are still open.

## 2027-01-09, of 26c2cfb

### Bugs

**1. Tabs that save at about the same moment erase each other's changes, with no warning.**

- *Input:* with S-1 open, open `?crate=M-1`, `?crate=M-2` and `?crate=M-3` in three new tabs at once, as "Open all" does for a folder of bookmarks.
- *Right answer:* the list has all four. Each crate that's been opened should be listed until it's thrown out, as README.md said at this commit.
- *What it did:* each tab showed its own crate, but every list had only M-3 and S-1, also after those tabs were closed and the first was reloaded. Crates were lost in all 15 tries with two, three or five links, and in none with the links 0.1 s or more apart.
- *Play is lost in the same way.* Open S-1 and M-4821, and select D. Open `?crate=L-5` in a background tab, and 25 to 75 ms later test the finger marks of D. That should leave "5 of 6 hours left", but it left 6 of 6, also after a reload. Throwing out S-1 at that moment left it on the list.

**2. In some crates, a join is shown as strengthened though the player's results have made it less likely.**

- *Input:* open M-37. Test the finger marks of C (dot up) and of L (dot down), and select E.
- *Right answer:* the join of E and A isn't strengthened. It's in 3 of the 8 reconstructions, and in only 1 of the 4 that are left. README.md gave it as a tested rule that several results together leave a strengthened join no less likely, and a test in game.tests asks for the same.
- *What it did:* A's edge is marked green, and "Join A" says "Strengthened by the finger marks of L (dot down)." It looks just like "Join C", which is in the other 3.
- *Also* in L-15, after the finger marks of N and P, where J and B go from 4 of 12 to 1 of 4. By a separate model, it can happen in 28 of the 120 medium patterns and 5 of the 107 large ones, and never in a small crate or the six trays.

### For the owner to decide

- **Should Space throw out a second crate after a mouse click?** Open S-1, S-2 and S-3, click "Throw out S-2", and press Space as if to scroll down. S-1 goes too, since the focus had moved to its button, which shows no ring after a click.
- **Should a crate that's thrown out by mistake be easier to get back?** Its game is kept, but the page no longer shows its code, and Undo doesn't bring it back. A crate from Small, Medium or Large has a code that the player has never typed.
- **Should a save that's been cut short be reported?** With its last 20 characters gone, the page starts afresh with no games, stars or crates, and says nothing. The old text is still in storage.
- **May a crate's one try be had again after a storage fault?** If its saved game is damaged, M-4821 goes from 5 hours back to 6, silently. With storage full, the page warns, and a reload gives back spent hours and thrown-out crates. A save that has lost its `thrown_out` field, as after a rollback, lists them all again.
- **Should a reload keep each tab's own tray?** Be in S-2, by its code, and visit the Well in a second tab. Reloading the first tab now shows the Well. No game is lost.
- **Should the keyboard be able to skip the list?** With 30 crates, it takes 62 presses of Tab to get from "Open" to the first shard.

### What else was tried, with no fault found

The built page was driven in Chromium, by mouse, touch and keyboard.

- 69 games, on the six trays and random crates, with each budget, forecast, ruling and star count compared with a brute-force model.
- 600 random steps in three tabs, one at a time, against a plain list: codes, links, throwing out, tests, reloads and Back.
- About 4,700 random moves, drags and reloads on large trays, at three widths. Nothing panicked, left the felt or lay under a tag. On a phone's felt, scissors now and then cover another shard's letter.
- Double clicks and taps on Throw out, Test and Submit, held Enter, odd and malformed links, blocked storage, and entries that are in the save twice.
- The reconstructions' numbers in nine trays and crates, at seven widths from 320 to 1920.
- 4,000 listed crates, with which a step took under 0.4 s.
- A tab that was still running the previous release. Its save was refused with a notice, so it didn't put a crate back, as README.md's Limits say it would.

## 2027-01-09, a second look, of ab18bf4

The code is the same, so bugs 1 and 2 still stand. These two are milder, and lose no work.

### Bugs

**3. At a dead end, the line under the tray names the wrong fault, and gives advice that can't work.**

- *Input:* open S-109. With the Join buttons, join C to E, F to B, H to D and G to A, and then B to E, D to B and A to D. That puts all eight shards in one piece, with a dark base at each end.
- *Right answer:* the line should be true of the tray, since it's there to say what to do next. This piece has no mouth, and a break has to be parted.
- *What it did:* it said "Nearly there, but a pot has to stand on a dark base or a plain, flat collar. Turn one over, or join two." The piece does stand on a dark base, there's no second one to join, and turning it over gives the same words. The colleague won't help either, since nothing has been built by hand yet.
- *Also* in the Wreck, with a base at each end of a piece, and in the Kiln, with a lip at each end. By a separate model, the line can be reached where no turning or joining of the pieces would finish them in 25 of the 109 small patterns, 61 of the 120 medium and 56 of the 107 large.

**4. On a phone, one tap on a shard can cut its pot in two.**

- *Input:* on a touch screen of 390 by 844, with nothing saved, ask the colleague for the Well's jar. Drag it to the right side of the felt, and tap the bare felt so that no scissors show. Then tap a shard at the jar's right edge, beside the middle break.
- *Right answer:* the shard is selected, and the jar stays whole. The tap was on a shard, and there were no scissors to aim at.
- *What it did:* it parted the jar at that break, in the same tap. Undo mends it.
- *How often:* about 1% of the jar's area does this there, and thinner slivers do with the jar or the Shrine's flask in the middle. It also happened to the right-hand pot of a reconstruction in L-10, just as it was laid out. No tap on a letter did it.

### For the owner to decide

- **May a crash of the browser undo the last minute of play?** In M-4821, test the finger marks of D, and kill Chromium 1 to 45 s later. It reopens with "6 of 6 hours left", and says nothing, so the reading was free. The test was kept after 75 s, and after an ordinary quit. README.md's Limits don't mention this.
- **Should a small phone on its side be easier to scroll?** At 667 by 331 the tray fills the screen, and a swipe on the felt doesn't scroll. The tests and the tabs can then only be reached by the 29 px at each side.
- **Should a double click act once?** In a crate, one on Small opens two crates, and lists the first as "Unfinished" though it was barely seen. One on the Join button for a shard's mate joins them and parts them again.
- **Is high contrast meant to work?** With forced colors, every hour's pip looks spent, and in the dark scheme the number of the reconstruction that's laid out is black on near black.

### What else was tried, with no fault found

The released page was driven in Chromium.

- The deal, all 3,674 reconstructions and the display stand of the six trays and 380 crates, on both felts. No letter was hidden, and no shard or pot was cut off. On a phone, a neighbor partly covers one shard's chalk dot in the Kitchen and in 22 of those crates.
- About 3,600 random joins, partings, turns, lifts and Undos, checked against a separate reckoning of the joins. No edge was joined twice, and Join never turned the shard that it joined onto.
- The crates' tests as JavaScript (`stet test --js`), so the page deals a code as the native tests do.
- Back to a page that the browser had cached, and waking a frozen tab, after a test or a throwing out elsewhere. Throwing out a crate whose report is open in another tab.
- The shortcuts behind each dialog, with Caps Lock, and after the focused button had gone. Arrow keys along the tabs, past a verdict.
- A double tap on "Submit these pots…" right over where Submit appears, drags that end outside the window, and Copy link from `/index.html` or an address with other parameters.
- Dark mode, large text, a tablet, and a processor slowed six times, on which a move in the Kiln took under 0.5 s.
