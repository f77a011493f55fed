# Only as High as Bamboo

This is an isometric tower game in which rooms are free and scaffolding isn't. You lash a few bamboo bays,
and three builders climb them to put up bedrooms, gardens and bell lofts. When the poles run out, you leave
a ledge, untie the bays, and stand the same poles on the ledge. There are five sites, and at each one you
try to hang a bell in the clouds in as few moves as you can.

## Starting it

The game is a web page, written in Stet, whose pages are experimental. It has only been tried in Chromium.
Run the first of these commands, open the address, and click Start building.

    stet run --watch    # serves the game at http://127.0.0.1:8080
    stet prove          # proves the claims
    stet test           # runs the tests, which need Node 22.15 or later, and Chromium
    stet release        # writes the site to site/dist

## How to play

Choose a tool at the bottom of the window, and click or tap one of the white marks, which show where it can
be used. If you point at a spot first, a label says what would happen there, or why it can't. The site's
goals are at the top left, and a line of advice above the tools says what to try next. The small buttons
include Undo, Redo, Start over and Choose a site.

Drag sideways to turn the tower, and up or down to climb. To zoom, pinch, or scroll with Ctrl held. A right
click only ever unties a bay, whichever tool is in hand.

On a keyboard, 1 to 7 choose a tool, the arrows aim it, and F uses it. C calls the crew down, U unties all
of the bays, and Q and E turn the tower. The How to play button lists every key, and can show the master
builder finishing the site.

### An example: Heron Meadow in 19 moves

Open a fresh Heron Meadow, and don't turn it. The builders are waiting in the yard, which is the sandy
square at the front. The second mark straight above the yard is the middle of the island, where the tower
will go.

1. With **Lash bay** in hand, click the mark that's just below and to the right of the middle. Click the
   mark on top of that bay, and then the one on top of the next. All 12 poles are now in a stack of three.
2. Choose **Bedroom**, and click the mark in the middle of the island. Click the mark on that bedroom's
   roof, and then the one on the next roof, to make three floors.
3. Choose **Ledge**. Two marks appear on the left of the tower. Click the upper one, which is on floor 3.
4. Click **Untie all**. The poles go back to the yard, and three residents move in.
5. Choose **Lash bay**, and click the mark on the ledge. Stack two more bays on that one, to reach floor 5.
6. Choose **Bedroom**, and click the mark on the tower's roof. There are then two marks on the right of
   the tower. Click the upper one, and a bedroom juts out on floor 4.
7. Choose **Bell loft**, and click the highest mark, which is on the left-hand roof.
8. Click **Untie all**. There are now eight residents, and a card says "You finished in 19 moves".

## The rules

SPEC.md is the owner's brief. It leaves the details open, so they're this game's own, and this is their
only home.

**Finishing.** A site is finished when a bell loft is at or above the clouds, enough residents have moved
in, any stray lanterns are caught, and every pole is back in the yard. A lantern is caught while there's a
piece, which means a room or a ledge, in its cell. Residents and goals always follow the tower as it
stands, so a goal can be lost again.

**Moves.** Each use of a tool is one move, and so is calling the crew. Untie all counts as one move for
each bay. A refused move changes nothing. Each site keeps a record of the fewest moves that have finished
it, whatever becomes of that tower.

**Bays.** A bay takes 4 poles, and stands on the ground, a ledge or another bay. Roofs are too steep to
stand on. Where a bay can't stand, it takes 6 poles and hangs from the wall of a bedroom or a bell loft.
Untying a bay returns its poles, and nothing else takes or gives any, so the total never changes.

**Pieces.** A room is a bedroom, a garden or a bell loft. It sits on the ground or on walls, or juts out
one cell from a room that does. Gardens and ledges have no walls, so they carry no rooms. A ledge juts from
any wall, but it can't go on the ground, or on a floor with a gale, which has a red number. No piece is
built in a bay's cell, and nothing at all is built in the yard.

**Support.** No move may leave a bay or a piece with nothing to hold it up. A room that loses the one under
it may stay by jutting from a neighbor. A bay keeps its kind, so a hung one needs a wall even with a bay
beneath it.

**Climbing.** Builders walk over the ground and ledges, go from bay to bay, and go through rooms by the
stairs. A room's doors open only onto the ground and onto ledges. Builders have to be able to get onto a
new bay, and home from beside one that they untie. A bay with nobody on it may be cut off. It then turns
gray, and is no use until there's a way to it.

**Reach.** A bay reaches the eight cells round it, on its own floor. A piece can be put up or taken down
only within reach of a bay that builders can climb to, both before and after. The builders take turns at
the jobs. The one whose turn it is ends up on such a bay, and so does anyone who stood on the piece.

**Stranding.** A builder who has no way back to the yard is stranded. A move is refused if it would strand
anyone where they stand, even the builder whose turn it is. That leaves out only someone who's in the very
cell that's worked on, since they step aside. Call crew brings everyone down to the yard, which clears such
a refusal.

**Residents.** A bedroom is empty whenever a bay is outside any of its windows, even one that has gone back
up. Otherwise it houses one, plus one for a garden beside it, and one for a bell within two cells.

**Take down** removes one piece, and frees its cell. It's refused for a bedroom that someone lives in, and
for a ledge with a bay in its cell. Any other piece can come down if support, reach and stranding allow.

**Untie all** unties every bay at once, even those that are gray or boxed in, which Untie can't get to.
Builders who are on a bay go down to the yard. The others stay where they are, so it's refused if that would
strand one of them. It has nothing to aim at, and uses nobody's turn. With no bays up, its button is
disabled. When it can't be used, the button's tip says why, and so does a label that shows for up to five
seconds after a click, a tap or the key.

### The page

**Undo and saves.** Each site's game is saved in the browser. Every move is one step to undo or redo,
even Untie all, and it's still one step to undo after a reload. Start over can be undone too.

**The tool in hand** stays there through Untie all, Undo and Redo. Opening a site and Start over both put
Lash bay in hand.

**The label** keeps off the cell that it's about. For building or taking down, it names the piece and its
floor, and adds "room for 2 more" or "room for 2 fewer", by how the count of residents would change if
every bay were down. It warns of any move there that would cut off a bay. A tap or a right click acts at
once, with no warning.

**The view.** A fresh site opens with its yard and its marked spots clear of the panels. On a phone on its
side, which is a window from 520 to 720 pixels wide and at most 480 high, the panels make a column on the
left.

**A double click** or a double tap on a button makes no move on the site that appears behind it. When a
button goes away as it's clicked, the site ignores a press within half a second and 40 pixels of that
click. Every other press counts, however quick, such as one straight after choosing a tool.

### The advice

The advice looks at most two moves ahead, and at the tower as it would be with every bay untied.

- It names a room, a ledge or a bay for a floor only if one can go there now.
- When it asks for the first bay and another tool is in hand, it says to choose Lash bay.
- When the bays are above the highest rooms and no room can go on the next floor, it says to take down a
  garden there, if that's allowed now and would make way for one. With no rooms yet, that's floor 1.
  Failing that, it asks for a lower room that could carry another. Where a garden caps the tower, it says
  that a garden carries nothing.
- It says to move the bays up to a floor only if they can all be untied, and the builders could then
  still walk to a footing there. It asks for a ledge only if one on that floor would be such a footing.
- When the poles run out and no ledge would help, it says to restack a spare bay. Failing that, in a gale,
  it says to look for rock, if there's some that's bare, above the lowest bay and no higher than the top one.
- If it finds no step, it says that it sees no way up and points to Undo, though there may be a way that
  takes more moves.
- It says to untie for the residents' sake only if taking every bay down would meet that goal, and
  otherwise asks for more homes. If a lantern is still loose, it says to catch that first. If a bay is
  boxed in, so that they can't all come down one at a time, it says so.
- It says to untie from the top down only if every bay can come down without going back to a higher floor,
  with the crew called down as needed. Otherwise it says where to start. Of two bays on one floor, it
  doesn't say which goes first.

## Limits

- Following the advice can end in "no way up" at any site. It often does at Gale Pass, and usually does at
  The Wandering Rocks, unless you keep an eye on the rocks.
- The advice doesn't know of Untie all, so it asks for a way to a gray or boxed-in bay.
- Watching the master, leaving the site or reloading forgets what Redo would bring back, and a tower that
  Start over cleared. Undo goes back at most 1,000 steps.
- The sites are saved together. If any part of the save can't be read, all five start afresh without a
  word. The old text is kept in the browser, under "bamboo.unread".
- A tall tower with no bays up reopens with the view at the ground.
- The keys aim only where a move is allowed, so they can't ask why one isn't.
- A spot or a piece that's hidden however the tower is turned never gets a mark. The keys reach it, and
  a click usually can, on the floor or the wall beside a spot, or on any part of a piece that shows.
- On an upright phone under 390 pixels wide, the buttons down the side can cover one or two spots at the
  left of Gale Pass, until the tower is turned. A window under 520 wide and 470 high may hide more.
- On an upright touch screen as small as 360 × 568, the closing card covers some of the side buttons.
- With 24 px text, Untie all is cut off in a window 1024 pixels wide, and off the screen at 844.
- In high contrast, the chosen tool's name can't be read.
- Mute doesn't stop closing bells that have begun.

## What's proved

Stet's prover has shown that these hold for every tower and every move. Their claims are in site/src/rules
and site/src/advice/way_up.stet.

**The brief's three rules**

- A piece is placed only within reach of a bay that builders could already climb to.
- Every bay is supported, and every builder has a way between the yard and where they stand. A single bay
  is untied, or a piece taken down, only if everyone who isn't on it still has a way home from where they
  stood. A move that could strand someone checks for that, and the check finds a way home exactly when
  there is one.
- The poles in the yard and the poles in bays add up to the site's stock, at 4 for a standing bay and 6
  for a hung one.

**The tower**

- Every piece is held up as the rules say. No piece is inside the land, and no bay is inside the land or a
  room. No ledge is in a gale or on the ground, and nothing is built in the yard.
- Outside the yard, no builder is in the air, on water or inside the land.

**Moves**

- A move is accepted exactly when the rules allow it, as site/src/rules/rulebook.stet gives them, and the
  spots that are found for a tool are just those where its move is allowed.
- A refused move changes nothing in the game, and the reason that's found for it is true. A stranded
  builder is the reason only if the move is otherwise allowed.
- An accepted move in one cell does what was asked there, and changes no other cell, nor the land or the
  gale. A new bay is hung only if it can't stand.
- No move removes a bedroom while someone lives in it.
- Taking a piece down leaves the yard's poles as they were, and the piece can be put straight back.
- An accepted Untie all leaves no bay up and every pole in the yard, and changes no piece. It's always
  accepted if the crew is in the yard and any pole is out.
- Moves are counted as the rules say.

**Where a move sends the builders**

It's proved where a move sends them, but not that the game then leaves them there, which is only partly
tested.

- A move in one cell shifts at most one builder, apart from anyone who was in that cell.
- Placing a piece sends a builder to a bay within reach of it. Taking one down sends a builder, and anyone
  who stood on the piece, to a bay within reach that they could already climb to.
- Calling the crew sends everyone to the yard. Untie all sends those who were on a bay, and no others.

**Residents and goals**

- Each bedroom has just the residents that the rules give it. The count in the goals is those households
  and nobody else, and the label's "room for" comes from the same count, with every bay down.
- A goal counts as met exactly when the tower achieves it, and no unmet goal is left off the list. A site
  is finished exactly when all of them are met.

**The advice**

These cover only the step that's chosen on the way to the clouds. Putting it into words is only tested, and
so is finding one at all.

- When the step is to put a room, a ledge or a bay on a floor, to untie one bay there for restacking,
  or to take down a garden there, the rules allow that now.
- When it's to move the bays up, builders could walk to a footing on that floor with no bays. That the old
  bays can be untied isn't proved, and nor is the order that it gives.
- When it's to look for rock, there's some that's bare, above the lowest bay and no higher than the top
  one, though it may be far off.

**Where the proofs stop**

- The claims have their own definitions of open cells, walls, poles, support, steps and households, and
  call none of the code for those. They do take each site's figures from sites.stet as given: its stock,
  its clouds, its gale, its lanterns and how many residents it wants. No claim says that a site's land and
  yard match its map.
- They cover calls that return, and don't rule out a panic. Overflow and indexes are checked at run time.
- They end at the values that the page is handed. No claim says what it draws or saves, or what Undo, Redo
  and Start over do.

## What's only tested

- **The sites.** Tests check each site's figures, that its map is read properly, that all five can be
  finished, and that the example above works.
- **Moves.** No move panics, on drawn games or on damaged saves, and a bay that's just been lashed can be
  untied again.
- **Words.** Examples cover the commoner refusals, the difference that the label gives as "room for", and
  its warning of a bay that would be cut off.
- **The rest of the advice** is tried on examples and on drawn games. Those check when it mentions a garden
  or says to take one down, that the bays can come down when it says so, its order for that against every
  order that works, when it says to untie after the bell, and that following it upward makes no circle. The
  first advice names a marked spot only while there is one, whichever tool is in hand.
- **Aiming.** Tests check which spots are in sight and so get marked, and which cell the pointer means. They
  use the mouse, touch and the keys, and double-click the buttons that go away.
- **The page.** It shows the proved counts and goals, and the closing card and the record use the proved
  count of moves. Tests also cover the figures for lanterns and poles, Undo, Redo and Start over, and the
  reasons that Untie all gives. How to play and the list of sites open at their titles, and the keys scroll
  and close the first.
- **The layouts.** The panels and the cursor's label fit in 29 windows, from a small phone's to a laptop's.
  Buttons are larger on a touch screen, where the fit is tested only for three phones on their sides. Each
  fresh site is in sight on a touch screen in those 29 windows, apart from the limit above, and a refusal
  keeps off its cell in eight.
- **Saving.** Tests cover each site's own tower and record, damaged saves, saves from older versions, two
  tabs at once, and that watching the master can't change a save.
- **The picture** is read back at a few pixels: lit and shuttered windows, the pile of poles, whole and
  cut-off bays, the builders, the marks and the outline, a room that comes apart, a stack that comes down,
  a loose lantern and the clouds. The rest has only been looked at, and nobody has listened to the sound.

## The code

- site/src/rules has the rules, with no vars or views. Start at tower.stet. rulebook.stet and the other spec
  functions state the rules again for the claims, so a change to a rule goes in both. Don't merge them with
  the code, or one slip would change both.
- site/src/advice chooses the advice, starting at choice.stet, and wording.stet puts it into words.
- site/src/scene draws a game and times its animation. Neither it nor the advice has vars or views.
- The files in site/src hold the page's state and its views. Start at play.stet for the game, aim.stet for
  the tool in hand, and app.stet for the views.
- site/style.css has the window's four layouts, and site/src/scene/frame.stet has to agree with it.
- Each .tests file covers one subject, and most lie beside the code that they check. helpers.tests has the
  page's shared steps, and rules/examples.tests the shared games.

It uses Stet's look, icons, dialog, tooltips and shortcuts, and extra/undo and extra/gestures. It leaves
out extra/zoomable, since a drag here turns the tower and doesn't slide a flat picture, and toasts, since
a refusal is clearer beside the cell that it's about. Untie all has no cell, but its refusal has to go as
soon as it's no longer true, and a plain toast can't be taken back.
