# Reviews

## 2027-01-09, at 5546d4b

I found three small bugs. None breaks the brief's three rules, or loses a save. A spot is (x, y) and a
floor, as in TICKET.md.

### What I tried

All of it was on the built page, in Chromium. Touch was emulated, and I didn't listen to the sound.

- 447 random games on all five sites, against a model of the rules in Python. Each was loaded from a save
  that ended in an illegal move, and undone to the start. In all 57,252 positions they agreed on the
  pieces, bays, poles and residents counted, the goals, and whether Call crew and Untie all were allowed.
- Untie all as in the ticket's cases, twice running, with a gray bay, and where it would strand a builder.
- 1,900 random keys and clicks, with no panic, and the same counts after a reload.
- Two tabs, the Back button, keys behind a dialog, a damaged save, and full storage, which gets a notice.
  A tab still on the build before Untie all shows an empty site, but isn't allowed to save over the new one.
- A tower of 201 floors and 902 moves, which opened in under a second.
- 27 window sizes, with and without a touch screen.

### Bugs, worst first

**1. How to play opens at its end, with the first lessons out of sight.**

- Input: open a site on a 390 × 800 phone, and tap How to play.
- Right: it opens at the top, where a new player is told how to lash and build.
- Seen: it's scrolled all the way down, by 543 px, and seems to begin at "Mind the crew". The title, Lash,
  Build, Leapfrog and Move in show only if the player thinks to scroll up. It also opens at its end at
  844 × 390, and in a laptop's window of 1366 × 650.

**2. The advice says "from the top down" where that order cuts off a bay.**

- Input, at a fresh Gale Pass:
  1. Lash (0, 1) on floors 1 and 2. Put bedrooms at (0, 0) on floors 1 and 2, and a ledge at (1, 0) on
     floor 2. Untie all.
  2. Lash (1, 0) on floors 2 to 5. Put bedrooms at (0, 0) on floors 3 to 5. On floor 5, put a bedroom at
     (0, 1) and a ledge at (1, 1). Untie all.
  3. Lash (1, 0) on floor 5, then 4, then 6. Put a bedroom at (0, 0) on floor 6, and call the crew down.
- Right: some other order, since only 6, 4, 5 works. README.md says "It says to untie from the top down,
  unless that would cut off a lower bay."
- Seen: "Untie the old bays from the top down, and stand them on floor 5." Untying floor 6 and then floor 5
  leaves the bay on floor 4 gray, with 6 poles in it. The advice does change to "starting on floor 4"
  between the two, so this catches only a player who doesn't read it again. A mouse gets a warning too,
  but a tap doesn't.

**3. On a small touch screen, the closing card covers buttons.**

- Input: finish the ticket's case 5 on a touch screen of 320 × 561, which is one of the 23 tested windows.
- Right: the panels fit and keep apart, as they do at that size with a mouse. README.md says they fit a
  small phone.
- Seen: the card covers Mute, How to play and Choose a site, which can't be tapped while it's up. It's the
  same at 320 × 568, and at 360 × 568 it covers Choose a site. The card's own buttons are in reach.

### For the owner to decide

README.md names each of these. I tried them, and they could hurt a player.

- **A cleared tower is easily lost for good.** Undo brings it back after Start over, but not once the
  player has watched the master, or gone to Choose a site and back. Nothing warns of that.
- **One bad letter in the save resets all five sites.** I changed one in a move at Lantern Pond. Heron
  Meadow's finished tower and its record went too, with no notice. I could cause it only by editing the save.
- **A tap cuts off a bay with no warning,** as in bug 2. The advice then says to lash a way back or undo,
  and doesn't mention Untie all, which fetches the poles at once.
- **Untie all is refused if it would strand a builder who isn't on a bay.** The ticket says only that they
  stay where they are. The refusal keeps the brief's rule, and says what to do.

### A gap in the checks

No claim says that `Game.play` keeps the builders where the move put them. In a scratch copy, I had it send
everyone to the yard after Untie all, which breaks the ticket's case 3. All 112 claims and 178 tests still
passed. The page as committed gets that case right.

## 2027-01-09, second review, at 4252897

I looked where the first review didn't, and found six more small bugs. None breaks the brief's three rules,
or loses a save. The code hasn't changed since the first review, and I didn't try its findings again.

### What I tried

On the released page, in Chromium, with touch emulated:

- Double clicks on the buttons that change the screen, in seven windows. A pinch, a two-finger tap, a long
  press, a pen, both mouse buttons at once, and a tap on each of the seven lanterns.
- How much of the site the panels leave in sight, large text, dark mode and high contrast.
- The order of Tab, capital letters, and a Russian keyboard.
- The sound's level round Mute, which I measured and didn't listen to.
- Blocked storage, storage that fills and is freed with two tabs open, and a tab that's frozen and woken.
- The master's five games to their ends, the limit of 1,000 undos, and a wide tower of 609 pieces, which
  opened in under a second and took 0.4 s for a move.

In scratch tests of the same code:

- 24,184 views of drawn games. Pointing at a marker always picked its own spot, and some marker always
  showed from one of the four sides. The arrow keys reached every spot in all but four of the views.
- 100 games on each site that did just what the advice said, at any spot that it allowed.

### Bugs, worst first

**1. On a small phone on its side, the panels hide the site.**

- Input: open a fresh Lantern Pond on a touch screen of 568 × 320, which is one of the 23 tested windows.
- Right: the marked spots are in sight, since the advice says "Choose a marked spot".
- Seen: none of the 11 shows whole. Eight are under the advice or the tools, and three peep from the
  advice's edges. The yard and the crew are hidden too. Between the top buttons and the advice there's a
  strip of 30 px to drag the tower into. At Heron Meadow, choose Bedroom after lashing (1, 0), and tap
  (-2, -2): the refusal covers that strip as well. At 667 × 375, seven of the pond's 11 spots are hidden.

**2. A double click on "Clear it" lashes a bay on the cleared site.**

- Input: at 1280 × 800, build the ticket's case 1 and choose Lash bay. Click Start over, and double-click
  Clear it.
- Right: an empty site, with 12 poles and no moves.
- Seen: a bay at (1, -2), 8 poles, and one move saved. One Undo then gives the empty site, and not the old
  tower. It happened in six of the seven windows, by mouse and by touch. On a 768 × 1024 tablet, a double
  tap on Start building or on Gale Pass lashes a bay too.

**3. With large text, Untie all is off the screen.**

- Input: set the browser's font size to 24 px, which is Chromium's "Very large". Open Gale Pass at 844 × 768.
- Right: the ticket says "It's there whenever the tools are, by mouse, touch and keys", and that the panels
  still fit every window that they fit before.
- Seen: the button is wholly past the right edge, and the page doesn't scroll. At 1024 × 768 it's cut off,
  where the toolbar from before the ticket (3b6ac5a) fit. At 20 px, it's cut off in a window 768 wide. In
  windows up to 960 wide, the old toolbar overflowed as far.

**4. After Start over, the advice points to marks that aren't there.**

- Input: build the ticket's case 1, which leaves Bedroom in hand. Click Start over, and Clear it.
- Right: either the spots for a bay are marked, as at a site that's just been opened, or the advice says to
  choose Lash bay.
- Seen: "Choose a marked spot, and lash a bay there", with no spot marked. Bedroom is still in hand, so a
  click on the grass gets "Out of reach".

**5. Mute doesn't stop the closing bells.**

- Input: finish the ticket's case 5, and click Mute half a second later.
- Right: silence.
- Seen: the button changes to Unmute, and the whole peal then rings at full level. It takes about five
  seconds to die away.

**6. In high contrast, the chosen tool's name can't be read.**

- Input: turn on forced colors, with the light theme, and choose Bedroom.
- Right: its name is as legible as the other tools'.
- Seen: it's white on pale green. The rack's poles vanish too, though their count stays.

### For the owner to decide

- **Following the advice often ends in "no way up", and not only at The Wandering Rocks,** which is the one
  site that README.md warns of. It did in 80 of 100 games there, in 31 at Gale Pass, and in 1 to 4 at each
  of the others.
- **It can say so after two moves.** At The Wandering Rocks, lash (0, -2) and put a bedroom at (1, -1). It
  says "I see no way up from here. Use Undo", with 8 poles spare. Lash (1, 0), and the advice carries on.
- **A tall tower with no bays up reopens at the ground.** Stop the master's Gale Pass after 53 moves, and
  open it at 1280 × 800. The advice says "Stand a bay on floor 8", and that ledge is at the window's very
  top. That's the state after every Untie all, so it's a likely place to stop.
