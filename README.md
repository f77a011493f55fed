# Only as High as Bamboo

An isometric tower game in which rooms are free and scaffolding isn't. Lash a few bamboo bays, build
bedrooms, gardens and bell lofts from them, leave a ledge, untie the bays, and stand the same poles on
the ledge. A site is finished when a bell hangs in the clouds, enough residents have moved in, any stray
lanterns are caught, and every pole is back in the yard. There are five sites.

Choose a tool and click a marked spot. Drag sideways to turn the tower, and up or down to climb. A line
of advice says what to try next. How to play lists the keys, and can show the master builder finishing
the site. Games are saved in the browser.

It's written in Stet, whose pages are experimental. It has only been tried in Chromium.

    stet run --watch    # serves it at http://127.0.0.1:8080
    stet prove          # proves the claims
    stet test           # runs the tests, which need Node 22.15 or later, and Chromium
    stet release        # writes the site to site/dist

## The rules

The brief leaves these details open, so they're this game's own.

- **Bays.** One takes 4 poles, and stands on the ground, a ledge or another bay. Where it can't stand, it
  takes 6 and hangs from the wall of a bedroom or a bell loft. Roofs are too steep to stand on.
- **Climbing.** Builders go from bay to bay, and through rooms by the stairs. A room's doors open only
  onto the ground and onto ledges. A builder who has no way back to the yard is stranded.
- **Reach** is the eight cells round a bay, on its own floor.
- **Rooms** sit on the ground or on walls, or jut out one cell from a room that does. A ledge juts from
  any wall, except on a floor with a gale. Gardens and ledges carry no rooms.
- **Residents.** A bedroom houses one, plus one for a garden beside it, and one for a bell within two
  cells. If a bay goes back up outside a window, they go out until it's down again.
- **Jobs.** Builders have to be able to get onto a new bay, and home from beside one that they untie. A
  room can't shut a builder in, or cut off every bay that reaches it. Nothing is built in the yard, no
  piece goes in a bay's cell, and no ledge goes on the ground.
- A bay with nobody on it may be cut off. It turns gray, and is no use until there's a way to it.

**Take down** removes one room or ledge, and frees its cell. It counts as a move, and takes no poles and
gives none. A piece can be taken down exactly when all of these are so:

- A bay reaches it that builders can climb to both before and after. A builder ends up on such a bay, and
  so does anyone who stood on the piece.
- Nobody lives in it, and it isn't a ledge with a bay in its cell.
- Every other room and ledge is still held up. A room that sat on it may stay by jutting from a neighbor.
- Every bay is still supported, and keeps its kind. A hung bay needs a wall, even with a bay beneath it.
- Everyone who wasn't on the piece still has a way home from where they stood. As in the other jobs, that
  includes the builder whose turn it is.

Residents and goals follow the tower as it then stands, so a lantern whose piece is taken down is loose
again. The record of fewest moves stays.

**Untie all**, on the key U, unties every bay at once, and returns all of the poles to the yard. There's
nothing to aim at, and the tool in hand stays. It changes no room or ledge, and it can finish a site.

- It takes standing bays and hung ones, and also those that are gray or boxed in, which Untie can't get to.
- Builders who are on a bay go down to the yard. The others stay where they are, and nobody's turn is used.
- It's refused if one who stays would have no way home, since no pole may be removed if that strands a
  worker. Calling the crew down clears that. With no bays up, the button is disabled.
- When it can't be used, nothing changes. The button's tip says why, and so does a label that shows for up
  to five seconds after a click, a tap or the key.
- It counts as one move for each bay, on the closing card and in the record. It's one step to Undo and
  Redo, and still one step to Undo after a reload.

**The label** for building or taking down names the piece and its floor. It adds "room for 2 more" or
"room for 2 fewer", by how the count of residents would change if every bay were down. It warns if the
move would cut off a bay, as it does for untying. A tap or a right click acts at once, with no warning,
and a right click only ever unties.

**The view.** A fresh site opens with its yard and its marked spots clear of the panels. On a phone on its
side, which is a window from 520 to 720 pixels wide and at most 480 high, the panels make a column on the
left. A label keeps off the cell that it's about.

**A double click** or a double tap on a button makes no move on the site that appears behind it. When a
button goes away as it's clicked, the site ignores a press within half a second and 40 pixels of that
click. A slower or farther one counts as meant. The tools don't go away, so a click straight after choosing
one acts, and so does each quick click on the site itself.

## Limits

- Watching the master, leaving the site or reloading forgets what Redo would bring back, and a tower that
  Start over cleared. Undo goes back at most 1,000 steps.
- The keys aim only where a move is allowed, so they can't ask why one isn't.
- A spot or a piece that's hidden however the tower is turned never gets a marker. The keys reach it, and
  a click usually can, on the floor or the wall beside a spot, or on any part of a piece that shows.
- On an upright phone under 390 pixels wide, the buttons down the side can cover one or two spots at the
  left of Gale Pass, until the tower is turned. A window under 520 wide and 470 high may hide more.
- On an upright touch screen as small as 360 × 568, the closing card covers some of the side buttons.
- With 24 px text, Untie all is cut off in a window 1024 pixels wide, and off the screen at 844.
- In high contrast, the chosen tool's name can't be read.
- Mute doesn't stop closing bells that have begun.
- A tall tower with no bays up reopens with the view at the ground.
- Following the advice can end in "no way up" at any site. It often does at Gale Pass, and usually does at
  The Wandering Rocks, unless you keep an eye on the rocks.
- The advice doesn't know of Untie all, so it asks for a way to a gray or boxed-in bay.
- The sites are saved together. If any part of the save can't be read, all five start afresh without a
  word. The old text is kept in the browser, under "bamboo.unread".

## The advice

It looks at most two moves ahead, and at the tower as it would be with every bay untied. It doesn't plan
beyond that, so following it may not finish a site.

- When it asks for the first bay and another tool is in hand, it says to choose Lash bay. Opening a site
  and Start over both put that in hand.
- It names a room, a ledge or a bay for a floor only if one can go there now.
- When the bays are above the highest rooms and no room can go on the next floor, it says to take down a
  garden there, if that's allowed now and would make way for one. With no rooms yet, that's floor 1.
  Failing that, it asks for a lower room that could carry another.
- If it finds no step, it says that it sees no way up and points to Undo, though there may be a way that
  takes more moves.
- Where a garden caps the tower, it says that a garden carries nothing.
- It says to move the bays up to a floor only if they can all be untied, and the builders could then
  still walk to a footing there. It asks for a ledge only if one on that floor would be such a footing.
- When the poles run out and no ledge would help, it says to restack a spare bay. Failing that, in a gale,
  it says to look for rock, if there's some that's bare, above the lowest bay and no higher than the top one.
- It says to untie from the top down only if every bay can come down without going back to a higher floor,
  with the crew called down as needed. Otherwise it says where to start. Of two bays on one floor, it
  doesn't say which goes first.
- It says to untie for the residents' sake only if taking every bay down would meet that goal, and
  otherwise asks for more homes. If a lantern is still loose, it says to catch that first. If a bay is
  boxed in, so that they can't all come down, it says so.

## What's proved

These are claims in site/src/rules and site/src/advice.stet. They hold for every tower and every move.

**Always**

- The poles in the yard and the poles in bays add up to the site's stock, at 4 for a standing bay and 6
  for a hung one.
- Every bay is supported, and none is inside a room or a rock.
- Every room and ledge is held up as the rules above say, and none is inside the land. No ledge is on a
  floor where the site has a gale, or on the ground, and nothing is built in the yard.
- Every builder has a way between the yard and where they stand. Outside the yard, none is in the air, on
  water or inside the land. A move that could strand someone checks for that, and is refused if it would.
  The check finds a way home exactly when there is one.

**Moves**

- A move is accepted exactly when the rules allow it, as site/src/rules/rulebook.stet gives them.
- A room or a ledge is placed only within reach of a bay that builders could already climb to.
- A single bay is untied, or a piece taken down, only if everyone who isn't on it still has a way home
  from where they stood.
- Untie all either changes nothing, or leaves no bay up and every pole in the yard. It never adds, removes
  or changes a room or a ledge.
- With the crew in the yard and any pole out, Untie all is always allowed.
- Untie all adds one to the count of moves for each bay, and any other move adds one.
- No move removes a bedroom while someone lives in it.
- Taking a piece down leaves the yard's poles as they were. The piece can be put straight back.
- An accepted move in one cell does what was asked there, and changes no other. The land and the gale stay,
  every other bay stays and keeps its kind, no piece is lost but one that was to be taken down, and the
  piece asked for is the only new one. A new bay is hung only if it can't stand.
- A refused move changes nothing in the game, and the reason that's found for it is true. A stranded
  builder is the reason only if the move is otherwise allowed.
- The spots that are found for a tool are just those where its move is allowed.

**Where a move sends the builders**

It's proved where a move sends them, but not that the game then leaves them there, which is only partly
tested. Wherever they are, it's proved that they have a way home.

- Placing a piece sends a builder to a bay within reach of it.
- Taking one down sends a builder, and anyone who stood on the piece, to a bay within reach that they could
  already climb to.
- A move in one cell shifts at most one builder, apart from anyone who was in that cell.
- Untie all sends builders who were on a bay to the yard, and the rest stay put.
- Calling the crew sends everyone to the yard.

**Residents and goals**

- A bedroom has residents exactly when no bay is outside any of its windows, and then as many as the rules
  above say. The tower's count, which is the one in the goals, is those households and nobody else.
- The count that the label's "room for" comes from is that same count, with every bay down.
- A goal counts as met exactly when the tower achieves it, and no unmet goal is left off the list.
- A site is finished exactly when a bell loft is at or above the clouds, enough residents have moved in,
  there's a piece in every lantern's cell, and no bay is left.

**Advice**

These cover only the step that's chosen on the way to the clouds. Putting it into words is only tested, and
so is finding one at all.

- When the step is to put a room, a ledge or a bay on a floor, to untie one bay there for restacking,
  or to take down a garden there, the rules allow that now.
- When it's to move the bays up, builders could walk to a footing on that floor with no bays. That the old
  bays can be untied isn't proved, and nor is the order that it gives.
- When it's to look for rock, there's some that's bare, above the lowest bay and no higher than the top
  one, though it may be far off.

**Where the proofs stop**

- The claims have their own definitions of open cells, walls, poles, support, steps and households, and
  call none of the code for those. They do take each site's figures from sites.stet as given: its stock,
  its clouds, its gale, its lanterns and how many residents it wants. No claim says that a site's land and
  yard match its map.
- They cover calls that return, and don't rule out a panic. Overflow and indexes are checked at run time.
- They end at the values that the page is handed. No claim says what it draws or saves, or what Undo, Redo
  and Start over do.

## What's only tested

- Each site's figures, that its map is read properly, and that all five can be finished.
- The words for the commoner refusals, and that a bay that's just been lashed can be untied again.
- The label: the difference that it gives as "room for", and its warning of a bay that would be cut off.
- That no move panics, on drawn games and on damaged saves.
- That the first advice names a marked spot only while there is one, whichever tool is in hand.
- The rest of the advice, by examples and on drawn games: when it mentions a garden, when it says to take
  one down and that a room can then go there, that the bays can come down when it says so, its order for
  that against every order that works, when to untie after the bell, and that following it upward makes no
  circle.
- Which of a tool's spots or pieces are in sight and so get marked, and which cell the pointer means.
- That the page shows the proved counts and goals, and the figures beside the goals for lanterns and poles.
- The page: mouse, touch and keys, double clicks on the buttons that go away, undo, and two tabs at once.
- Untie all on the page: that one Undo puts every bay and builder back, that it's still one step after a
  reload, that the closing card and the record use the proved count, and that it says why it can't be used.
- That the panels and the cursor's label fit, in 29 windows from a small phone's to a laptop's, and that
  Untie all takes no room from the tools. Buttons are larger on a touch screen, where that's tested only
  for three phones on their sides.
- That each fresh site is in sight, on a touch screen in those 29 windows, and that a refusal keeps off
  its cell, in eight.
- That How to play and the list of sites open at their titles, and that the keys scroll and close the first.
- Saving: each site's own tower and record, damaged saves, saves from before Take down and Untie all,
  and that watching the master can't change a save.
- The picture, at a few pixels: lit and shuttered windows, the pile of poles, whole and cut-off bays, a
  builder, the markers and the outline, a room that comes apart, a stack that comes down, a loose lantern
  and the clouds. The rest of it has only been looked at, and nobody has listened to the sound.

## The code

- site/src/rules has the rules, with no vars or views. Start at tower.stet. rulebook.stet is only for
  the claims, so a change to the rules of a move goes in both.
- site/src/scene draws a game and times its animation. It has no vars or views either.
- The files in site/src hold the page's state (play, lens, screens and saves) and its views.

It uses Stet's look, icons, dialog, tooltips and shortcuts, and extra/undo and extra/gestures. It leaves
out extra/zoomable, since a drag here turns the tower and doesn't slide a flat picture, and toasts, since
a refusal is clearer beside the cell that it's about. Untie all has no cell, but its refusal has to go as
soon as it's no longer true, and a plain toast can't be taken back.
