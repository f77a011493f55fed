# Reviews

## 2027-01-09, at 5546d4b

I found three small bugs. None breaks the brief's three rules, or loses a save. A spot is (x, y) and a
floor, as in TICKET.md.

### What I tried

All of it was on the built page, in Chromium. Touch was emulated, and I didn't listen to the sound.

- 447 random games on all five sites, against a model of the rules in Python. Each was loaded from a save
  that ended in an illegal move, and undone to the start. In all 57,252 positions they agreed on the
  pieces, bays, poles and residents counted, the goals, and whether Call crew and Untie all were allowed.
- Untie all as in the ticket's cases, twice running, with a gray bay, and where it would strand a builder.
- 1,900 random keys and clicks, with no panic, and the same counts after a reload.
- Two tabs, the Back button, keys behind a dialog, a damaged save, and full storage, which gets a notice.
  A tab still on the build before Untie all shows an empty site, but isn't allowed to save over the new one.
- A tower of 201 floors and 902 moves, which opened in under a second.
- 27 window sizes, with and without a touch screen.

### Bugs, worst first

**1. How to play opens at its end, with the first lessons out of sight.**

- Input: open a site on a 390 × 800 phone, and tap How to play.
- Right: it opens at the top, where a new player is told how to lash and build.
- Seen: it's scrolled all the way down, by 543 px, and seems to begin at "Mind the crew". The title, Lash,
  Build, Leapfrog and Move in show only if the player thinks to scroll up. It also opens at its end at
  844 × 390, and in a laptop's window of 1366 × 650.

**2. The advice says "from the top down" where that order cuts off a bay.**

- Input, at a fresh Gale Pass:
  1. Lash (0, 1) on floors 1 and 2. Put bedrooms at (0, 0) on floors 1 and 2, and a ledge at (1, 0) on
     floor 2. Untie all.
  2. Lash (1, 0) on floors 2 to 5. Put bedrooms at (0, 0) on floors 3 to 5. On floor 5, put a bedroom at
     (0, 1) and a ledge at (1, 1). Untie all.
  3. Lash (1, 0) on floor 5, then 4, then 6. Put a bedroom at (0, 0) on floor 6, and call the crew down.
- Right: some other order, since only 6, 4, 5 works. README.md says "It says to untie from the top down,
  unless that would cut off a lower bay."
- Seen: "Untie the old bays from the top down, and stand them on floor 5." Untying floor 6 and then floor 5
  leaves the bay on floor 4 gray, with 6 poles in it. The advice does change to "starting on floor 4"
  between the two, so this catches only a player who doesn't read it again. A mouse gets a warning too,
  but a tap doesn't.

**3. On a small touch screen, the closing card covers buttons.**

- Input: finish the ticket's case 5 on a touch screen of 320 × 561, which is one of the 23 tested windows.
- Right: the panels fit and keep apart, as they do at that size with a mouse. README.md says they fit a
  small phone.
- Seen: the card covers Mute, How to play and Choose a site, which can't be tapped while it's up. It's the
  same at 320 × 568, and at 360 × 568 it covers Choose a site. The card's own buttons are in reach.

### For the owner to decide

README.md names each of these. I tried them, and they could hurt a player.

- **A cleared tower is easily lost for good.** Undo brings it back after Start over, but not once the
  player has watched the master, or gone to Choose a site and back. Nothing warns of that.
- **One bad letter in the save resets all five sites.** I changed one in a move at Lantern Pond. Heron
  Meadow's finished tower and its record went too, with no notice. I could cause it only by editing the save.
- **A tap cuts off a bay with no warning,** as in bug 2. The advice then says to lash a way back or undo,
  and doesn't mention Untie all, which fetches the poles at once.
- **Untie all is refused if it would strand a builder who isn't on a bay.** The ticket says only that they
  stay where they are. The refusal keeps the brief's rule, and says what to do.

### A gap in the checks

No claim says that `Game.play` keeps the builders where the move put them. In a scratch copy, I had it send
everyone to the yard after Untie all, which breaks the ticket's case 3. All 112 claims and 178 tests still
passed. The page as committed gets that case right.
