# Only as High as Bamboo

An isometric tower game in which rooms are free and scaffolding isn't. Lash a few bamboo bays, build
bedrooms, gardens and bell lofts from them, leave a ledge, untie the bays, and stand the same poles on
the ledge. A site is finished when a bell hangs in the clouds, enough residents have moved in, any stray
lanterns are caught, and every pole is back in the yard. There are five sites.

Choose a tool and click a marked spot. Drag sideways to turn the tower, and up or down to climb. A line
of advice says what to try next. How to play lists the keys, and can show the master builder finishing
the site. Games are saved in the browser.

It's written in Stet, whose pages are experimental. It has only been tried in Chromium.

    stet run --watch    # serves it at http://127.0.0.1:8080
    stet prove          # proves the claims
    stet test           # runs the tests, which need Node 22.15 or later, and Chromium
    stet release        # writes the site to site/dist

## The rules

The brief leaves these details open, so they're this game's own.

- **Bays.** One takes 4 poles, and stands on the ground, a ledge or another bay. Where it can't stand, it
  takes 6 and hangs from the wall of a bedroom or a bell loft. Roofs are too steep to stand on.
- **Climbing.** Builders go from bay to bay, and through rooms by the stairs. A room's doors open only
  onto the ground and onto ledges. A builder who has no way back to the yard is stranded.
- **Reach** is the eight cells round a bay, on its own floor.
- **Rooms** sit on the ground or on walls, or jut out one cell from a room that does. A ledge juts from
  any wall, except on a floor with a gale. Gardens and ledges carry no rooms. Only Undo and Start over
  take a room away.
- **Residents.** A bedroom houses one, plus one for a garden beside it, and one for a bell within two
  cells. If a bay goes back up outside a window, they go out until it's down again.
- A bay with nobody on it may be cut off. It turns gray, and is no use until there's a way to it.

## The advice

It looks at most two moves ahead, and at the tower as it would be with every bay untied. It doesn't plan
beyond that, so following it may not finish a site.

- It names a room, a ledge or a bay for a floor only if one can go there now. If no room can go above the
  highest ones, it asks for a lower room that could carry another. If it finds no step, it says that it
  sees no way up and points to Undo, though there may be a way that takes more moves.
- Where a garden caps the tower, it says that a garden carries nothing.
- It says to move the bays up to a floor only if they can all be untied, and the builders could then
  still walk to a footing there. It asks for a ledge only if one on that floor would be such a footing.
- It says to untie for the residents' sake only if taking every bay down would meet that goal, and
  otherwise asks for more homes. If a lantern is still loose, it says to catch that first. If a bay is
  boxed in, so that they can't all come down, it says so.

## What's proved

These hold for every tower and every move, as claims in site/src/rules and site/src/advice.stet.

- A room or a ledge is placed only within reach of a bay that builders could already climb to.
- Every bay is always supported, and none is inside a room or a rock.
- Every builder always has a way between the yard and where they stand. A bay is untied only if everyone
  who isn't on it still has one from where they stood.
- The poles in the yard and the poles in bays always add up to the site's stock.
- A bedroom has residents exactly when no bay is outside any of its windows.
- A refused move changes nothing in the game, and no move removes a room or a ledge.
- The search for where builders can go finds every cell that some route leads to, and no other. Each move
  runs that search on the tower that it would leave, and is refused if it would strand someone.
- When the advice's step toward the clouds is to put a room, a ledge or a bay on a floor, the rules allow
  one there now. When it's to move the bays up, builders could walk to a footing on that floor with no
  bays. Putting a step into words is only tested, and so is finding one at all.

The claims and the code share the tables of which pieces have walls and how many poles a bay takes, the
test of whether a cell is open, and the copy of a layout that has no bays. Those are only tested.

## What's only tested

- That fair moves are accepted, and that all five sites can be finished.
- What holds a room up, the gale, the size of a household and the goals.
- The rest of the advice, by examples and on drawn games: when it mentions a garden, that the bays can
  come down when it says so, when to untie after the bell, and that following it upward makes no circle.
- That the marked spots are just the allowed ones, and which cell the pointer means.
- The page: mouse, touch and keys, undo, saving, two tabs at once, damaged saves and a phone's layout.
- The picture, at a few pixels: lit and shuttered windows, the pile of poles, whole and cut-off bays, a
  builder, the markers and the clouds. The rest of it has only been looked at, and nobody has listened to the sound.

## The code

- site/src/rules has the rules, with no vars or views. Start at tower.stet.
- site/src/scene draws a game and times its animation. It has no vars or views either.
- The files in site/src hold the page's state (play, lens, screens and saves) and its views.

It uses Stet's look, icons, dialog, tooltips and shortcuts, and extra/undo and extra/gestures. It leaves
out extra/zoomable, since a drag here turns the tower and doesn't slide a flat picture, and toasts, since
a refusal is clearer beside the cell that it's about.
