# Reviews

## 2027-01-09, of 26c2cfb

### Bugs

**1. Tabs that save at about the same moment erase each other's changes, with no warning.**

- *Input:* with S-1 open, open `?crate=M-1`, `?crate=M-2` and `?crate=M-3` in three new tabs at once, as "Open all" does for a folder of bookmarks.
- *Right answer:* the list has all four. Each crate that's been opened should be listed until it's thrown out, as README.md said at this commit.
- *What it did:* each tab showed its own crate, but every list had only M-3 and S-1, also after those tabs were closed and the first was reloaded. Crates were lost in all 15 tries with two, three or five links, and in none with the links 0.1 s or more apart.
- *Play is lost in the same way.* Open S-1 and M-4821, and select D. Open `?crate=L-5` in a background tab, and 25 to 75 ms later test the finger marks of D. That should leave "5 of 6 hours left", but it left 6 of 6, also after a reload. Throwing out S-1 at that moment left it on the list.

**2. In some crates, a join is shown as strengthened though the player's results have made it less likely.**

- *Input:* open M-37. Test the finger marks of C (dot up) and of L (dot down), and select E.
- *Right answer:* the join of E and A isn't strengthened. It's in 3 of the 8 reconstructions, and in only 1 of the 4 that are left. README.md gave it as a tested rule that several results together leave a strengthened join no less likely, and a test in game.tests asks for the same.
- *What it did:* A's edge is marked green, and "Join A" says "Strengthened by the finger marks of L (dot down)." It looks just like "Join C", which is in the other 3.
- *Also* in L-15, after the finger marks of N and P, where J and B go from 4 of 12 to 1 of 4. By a separate model, it can happen in 28 of the 120 medium patterns and 5 of the 107 large ones, and never in a small crate or the six trays.

### For the owner to decide

- **Should Space throw out a second crate after a mouse click?** Open S-1, S-2 and S-3, click "Throw out S-2", and press Space as if to scroll down. S-1 goes too, since the focus had moved to its button, which shows no ring after a click.
- **Should a crate that's thrown out by mistake be easier to get back?** Its game is kept, but the page no longer shows its code, and Undo doesn't bring it back. A crate from Small, Medium or Large has a code that the player has never typed.
- **Should a save that's been cut short be reported?** With its last 20 characters gone, the page starts afresh with no games, stars or crates, and says nothing. The old text is still in storage.
- **May a crate's one try be had again after a storage fault?** If its saved game is damaged, M-4821 goes from 5 hours back to 6, silently. With storage full, the page warns, and a reload gives back spent hours and thrown-out crates. A save that has lost its `thrown_out` field, as after a rollback, lists them all again.
- **Should a reload keep each tab's own tray?** Be in S-2, by its code, and visit the Well in a second tab. Reloading the first tab now shows the Well. No game is lost.
- **Should the keyboard be able to skip the list?** With 30 crates, it takes 62 presses of Tab to get from "Open" to the first shard.

### What else was tried, with no fault found

The built page was driven in Chromium, by mouse, touch and keyboard.

- 69 games, on the six trays and random crates, with each budget, forecast, ruling and star count compared with a brute-force model.
- 600 random steps in three tabs, one at a time, against a plain list: codes, links, throwing out, tests, reloads and Back.
- About 4,700 random moves, drags and reloads on large trays, at three widths. Nothing panicked, left the felt or lay under a tag. On a phone's felt, scissors now and then cover another shard's letter.
- Double clicks and taps on Throw out, Test and Submit, held Enter, odd and malformed links, blocked storage, and entries that are in the save twice.
- The reconstructions' numbers in nine trays and crates, at seven widths from 320 to 1920.
- 4,000 listed crates, with which a step took under 0.4 s.
- A tab that was still running the previous release. Its save was refused with a notice, so it didn't put a crate back, as README.md's Limits say it would.
