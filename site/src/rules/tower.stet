// A tower under construction, and the six moves that change it. The brief's rules are the first
// claims on Tower and on `Tower.after`. Only this file can make a Tower, so no handler or saved
// game can break them.
import json { Json }
import ./cell { Cell, are_side_by_side, is_on_top_of, is_within_reach }
import ./layout {
  Land, Layout, Piece, is_clear, is_firm, is_held, is_on_rock, is_supported, poles_in, stays_held,
}
import ./residents { household, is_lived_in }
import ./routes { can_walk, explore, is_step, steps_from }
import ./rulebook {
  can_put_back, can_walk_after, is_fair, is_off_grid, is_outcome, is_served, is_true_reason,
  may_install, may_lash, may_take_down, may_untie, may_untie_all, shows_support, shows_ways,
}

pub const crew_size = 3

// What a game starts from. The yard is where the crew gathers and the spare poles lie.
pub data Plot { land: Map<Cell, Land>, yard: Cell, poles: Size, gale_floors: List<Int> = [] }

pub type Move =
  | lash(Cell)
  | untie(Cell)
  | install(Piece, Cell)
  | take_down(Cell)
  | whistle
  | untie_all

pub Move is Json

// Three of these are about getting to the job. With `no_way_up`, no way joins the yard to the bay
// that's to be lashed or untied. With `out_of_reach`, no bay that builders can climb to reaches the
// piece. With `cuts_off_bays`, some do, but the job itself would cut them all off.
pub type Refusal =
  | off_grid
  | occupied
  | in_yard
  | nothing_to_lash_to
  | short_of_poles(needed: Int)
  | no_way_up
  | out_of_reach
  | cuts_off_bays
  | nothing_to_hold(Piece)
  | has_footing
  | in_gale
  | no_bay
  | carries_bay
  | no_piece
  | lived_in
  | has_bay_on_it
  | holds_piece(Cell)
  | holds_bay(Cell)
  | strands(builder: Int)
  | crew_is_down
  | bays_are_down

pub type Tower {
  pub readonly layout: Layout,
  pub readonly yard: Cell,
  pub readonly gale_floors: List<Int>,
  pub readonly total_poles: Size,
  pub readonly spare_poles: Size,
  pub readonly crew: List<Cell>,
  turn: Size,
  reached: Map<Cell, Cell>,
}
  // Every pole is either in the yard or in a bay.
  claim @spare_poles + @layout.bays.values().sum(poles_in) == @total_poles
  // No bay is ever unsupported, and no builder is ever stranded.
  claim every cell, bay in @layout.bays { is_supported(@layout, cell, bay) }
  claim every builder in @crew { can_walk(@layout, @yard, builder) }
  // No bay is inside a rock or a room.
  claim every cell, _ in @layout.bays { is_clear(@layout, cell) }
  // Every room and ledge is held up, and none is inside the land.
  claim every cell, piece in @layout.pieces {
    is_held(@layout, cell, piece) and not @layout.land.has(cell)
  }
  // No ledge is in a gale.
  claim every cell, piece in @layout.pieces { piece != :ledge or not @gale_floors.has(cell.z + 1) }
  // No ledge is on the ground, and no piece is off the grid.
  claim every cell, piece in @layout.pieces {
    not (piece == :ledge and is_on_rock(@layout, cell)) and not is_off_grid(cell)
  }
  // Nothing is ever built in the yard.
  claim not @layout.pieces.has(@yard) and not @layout.bays.has(@yard)
  claim @crew.size == crew_size and @turn < crew_size
  claim every cell: Cell { @reached.has(cell) == can_walk(@layout, @yard, cell) }

pub fn Tower.new(plot: Plot) -> Tower {
  claim result.total_poles == plot.poles and result.spare_poles == plot.poles
  claim identical(result.layout.land, plot.land) and result.gale_floors == plot.gale_floors
  claim result.layout.pieces.is_empty() and result.layout.bays.is_empty()
  claim result.yard == plot.yard and every builder in result.crew { builder == plot.yard }

  layout = Layout { land: plot.land }
  proof routes.can_stay(layout, plot.yard)
  Tower {
    yard: plot.yard,
    gale_floors: plot.gale_floors,
    total_poles: plot.poles,
    spare_poles: plot.poles,
    crew: List.filled(crew_size, plot.yard),
    turn: 0,
    reached: explore(layout, plot.yard),
    layout,
  }
}

pub fn Tower.can_reach(self, cell: Cell) -> Bool {
  claim result == can_walk(@layout, @yard, cell)

  @reached.has(cell)
}

// The tower as it would be after a move. It fails with the reason if the move isn't allowed.
pub fn Tower.after(self, move: Move) -> Tower fails Refusal {
  // 1. The brief's rules. Tower's own claims add that no bay is unsupported and nobody is stranded.

  // Reach: a new piece is within reach of a bay that builders could already climb to.
  claim if succeeds {
    every cell, _ in result.layout.pieces { @layout.pieces.has(cell) or is_served(self, cell) }
  }

  // Stranding: when a bay or a piece comes down, everyone who wasn't on it has a way home from
  // where they stood. Nobody is spirited off a bay that's been cut off.
  claim if succeeds and move is :untie(cell) | :take_down(cell) {
    every builder in @crew { builder == cell or can_walk(result.layout, @yard, builder) }
  }

  // Poles: their total never changes.
  claim if succeeds { result.total_poles == @total_poles and result.yard == @yard }

  // 2. Every move.

  // Every fair move is accepted, and no other.
  claim succeeds == is_fair(self, move)

  // The reason that's given for a refusal is true.
  claim if fails reason { is_true_reason(self, move, reason) }

  // A move does what was asked in its own cell, and leaves every other cell and the gale alone.
  claim if succeeds { is_outcome(@layout, move, result.layout) }
  claim if succeeds { result.gale_floors == @gale_floors }

  // Nothing that's been built is ever lost, unless it's the piece that was to be taken down.
  claim if succeeds {
    every cell, piece in @layout.pieces {
      result.layout.pieces.get(cell) == piece or move == :take_down(cell)
    }
  }

  // Nobody loses their home.
  claim if succeeds {
    every cell, _ in @layout.pieces {
      if is_lived_in(@layout, cell) { result.layout.pieces.get(cell) == :bedroom }
    }
  }

  // 3. A move in one cell.

  // It sends one builder, and the rest stay put unless they're in its cell. So the rule against
  // stranding can't be met by sending everyone home.
  claim if succeeds and move is :lash(cell) | :untie(cell) | :install(_, cell) | :take_down(cell) {
    any sent in 0..crew_size {
      every i, builder in @crew { i == sent or builder == cell or result.crew[i] == builder }
    }
  }

  // Whoever installs a piece is on a bay within reach of it.
  claim if succeeds and move is :install(_, cell) {
    any builder in result.crew {
      result.layout.bays.has(builder) and is_within_reach(cell, builder)
    }
  }

  // Whoever takes one down is on a bay within reach that they could already climb to, and so is
  // anyone who stood on the piece. The rest stay put.
  claim if succeeds and move is :take_down(cell) {
    any bay in result.crew {
      result.layout.bays.has(bay)
        and is_within_reach(cell, bay)
        and can_walk(@layout, @yard, bay)
        and every i, builder in @crew {
          result.crew[i] == bay or (builder != cell and result.crew[i] == builder)
        }
    }
  }

  // Taking a piece down takes no poles and gives none.
  claim if succeeds and move is :take_down(_) { result.spare_poles == @spare_poles }

  // 4. The whistle and Untie all.

  // The whistle brings everyone down.
  claim if succeeds and move == :whistle {
    every builder in result.crew { builder == @yard }
  }

  // Untie all leaves no bay up and every pole in the yard, and changes no room or ledge.
  claim if succeeds and move == :untie_all {
    result.layout.bays.is_empty()
      and result.spare_poles == @total_poles
      and identical(result.layout.pieces, @layout.pieces)
  }

  // It sends whoever was on a bay to the yard, and the rest stay put.
  claim if succeeds and move == :untie_all {
    every i, builder in @crew {
      result.crew[i] == if @layout.bays.has(builder) { @yard } else { builder }
    }
  }

  // No poles are ever stuck for good: once the crew is down, Untie all fetches any that are out.
  claim if move == :untie_all and @spare_poles < @total_poles {
    succeeds or any builder in @crew { builder != @yard }
  }

  // The builder who's sent is the one whose turn it is.
  prove any sent in 0..crew_size { sent == @turn }
  match move {
    :lash(cell) => @lash(cell)
    :untie(cell) => @untie(cell)
    :install(piece, cell) => @install(piece, cell)
    :take_down(cell) => @take_down(cell)
    :whistle => @whistle()
    :untie_all => @untie_all()
  }
}

// Whatever the rules of climbing come to say, no builder is left in the air, on water or in a rock.
pub proof fn nobody_falls(tower: Tower) {
  spec layout = tower.layout
  claim every builder in tower.crew {
    builder == tower.yard
      or (not layout.land.has(builder)
        and (layout.bays.has(builder) or layout.pieces.has(builder) or is_on_rock(layout, builder)))
  }

  prove every builder in tower.crew {
    if builder != tower.yard {
      any before: Cell { is_step(layout, before, builder) }
    }
  }
}

// A piece that has just been taken down can be put straight back.
pub proof fn goes_straight_back(tower: Tower, piece: Piece, cell: Cell) {
  require tower.layout.pieces.get(cell) == piece
  claim if tower.after(:take_down(cell)) returns later { is_fair(later, :install(piece, cell)) }

  if tower.after(:take_down(cell)) returns later { can_put_back(tower, piece, cell, later) }
}

fn Tower.lash(self, cell: Cell) -> Tower fails Refusal {
  claim succeeds == may_lash(self, cell)
  claim if fails reason { is_true_reason(self, :lash(cell), reason) }
  claim if succeeds { result.layout.bays.has(cell) and result.crew.has(cell) }

  @check_is_free(cell)
  bay = @layout.bay_for(cell) else fail Refusal.nothing_to_lash_to
  if bay.poles > @spare_poles { fail Refusal.short_of_poles(bay.poles) }

  var layout = copy @layout
  layout.bays[cell] = bay
  proof shows_ways(self, :lash(cell), layout)
  prove every builder in @crew { can_walk(layout, @yard, builder) } by {
    routes.keeps_way(@layout, layout, @yard, builder)
  }

  @rebuilt(layout, @spare_poles - bay.poles, cell, [cell], :no_way_up)
}

fn Tower.untie(self, cell: Cell) -> Tower fails Refusal {
  claim succeeds == may_untie(self, cell)
  claim if fails reason { is_true_reason(self, :untie(cell), reason) }
  claim if succeeds { not result.layout.bays.has(cell) }

  bay = @layout.bays.get(cell) else fail Refusal.no_bay
  if @layout.bays.get(cell.above()) == :standing and not @layout.has_footing(cell.above()) {
    fail Refusal.carries_bay
  }

  var layout = copy @layout
  layout.bays.swap_remove(cell)
  proof shows_ways(self, :untie(cell), layout)
  @rebuilt(layout, @spare_poles + bay.poles, cell, @places_to_untie_from(cell), :no_way_up)
}

// A builder takes a bay apart from the floor that it stood on, or else from a step away.
fn Tower.places_to_untie_from(self, cell: Cell) -> List<Cell> { [cell] + steps_from(@layout, cell) }

fn Tower.install(self, piece: Piece, cell: Cell) -> Tower fails Refusal {
  claim succeeds == may_install(self, piece, cell)
  claim if fails reason { is_true_reason(self, :install(piece, cell), reason) }
  claim if succeeds { result.layout.pieces.get(cell) == piece }

  @check_is_free(cell)
  if @layout.pieces.has(cell) { fail Refusal.occupied }
  if piece == :ledge and @layout.has_footing(cell) { fail Refusal.has_footing }
  if piece == :ledge and @gale_floors.has(cell.floor()) { fail Refusal.in_gale }
  if not @layout.would_hold(cell, piece) { fail Refusal.nothing_to_hold(piece) }
  bays = @bays_to_work_from(cell)

  var layout = copy @layout
  layout.pieces[cell] = piece
  proof shows_ways(self, :install(piece, cell), layout)
  prove every at, built in layout.pieces { is_held(layout, at, built) } by {
    stays_held(@layout, layout, at, built)
  }

  @rebuilt(layout, @spare_poles, cell, bays, :cuts_off_bays)
}

fn Tower.take_down(self, cell: Cell) -> Tower fails Refusal {
  claim succeeds == may_take_down(self, cell)
  claim if fails reason { is_true_reason(self, :take_down(cell), reason) }
  claim if succeeds { not result.layout.pieces.has(cell) }

  if not @layout.pieces.has(cell) { fail Refusal.no_piece }
  if household(@layout, cell) > 0 { fail Refusal.lived_in }
  if @layout.bays.has(cell) { fail Refusal.has_bay_on_it }

  // What a piece holds up isn't always next to it, so everything is looked at again.
  var layout = copy @layout
  layout.pieces.swap_remove(cell)
  proof shows_support(self, :take_down(cell), layout)
  for other, piece in layout.pieces {
    if not layout.would_hold(other, piece) { fail Refusal.holds_piece(other) }
  }

  for other, bay in layout.bays {
    if bay == :hung and not layout.is_by_wall(other) { fail Refusal.holds_bay(other) }
  }

  bays = @bays_to_work_from(cell)
  proof shows_ways(self, :take_down(cell), layout)
  @rebuilt(layout, @spare_poles, cell, bays, :cuts_off_bays)
}

// The bays that reach this cell, and that builders can climb to now.
fn Tower.bays_to_work_from(self, cell: Cell) -> List<Cell> fails Refusal {
  bays = cell.ring().filter(near => @layout.bays.has(near) and @can_reach(near))
  if bays.is_empty() { fail Refusal.out_of_reach }
  bays
}

// Calls everyone down to the yard.
fn Tower.whistle(self) -> Tower fails Refusal {
  if @crew.all(builder => builder == @yard) { fail Refusal.crew_is_down }
  proof routes.can_stay(@layout, @yard)
  Tower { ..copy self, crew: List.filled(crew_size, @yard) }
}

// Every bay comes down, even one that's cut off, and whoever was on one goes back with the poles.
fn Tower.untie_all(self) -> Tower fails Refusal {
  claim succeeds == may_untie_all(self)
  claim if fails reason { is_true_reason(self, :untie_all, reason) }
  claim if fails {
    @spare_poles == @total_poles or any builder in @crew { builder != @yard }
  }

  if @layout.bays.is_empty() { fail Refusal.bays_are_down }

  layout = @layout.without_bays()
  proof shows_ways(self, :untie_all, layout)
  proof routes.can_stay(layout, @yard)
  reached = explore(layout, @yard)
  crew = @crew.map(builder => if @layout.bays.has(builder) { @yard } else { builder })
  if crew.find_where(builder => not reached.has(builder)) is some(stranded) {
    fail Refusal.strands(stranded)
  }

  Tower { ..copy self, layout, spare_poles: @total_poles, crew, reached }
}

fn Tower.check_is_free(self, cell: Cell) fails Refusal {
  if cell.is_far_away() { fail Refusal.off_grid }
  if not @layout.is_open(cell) or @layout.bays.has(cell) { fail Refusal.occupied }
  if cell == @yard { fail Refusal.in_yard }
}

// Has the crew do a job at `cell` that leaves this layout. The builders take turns, and anyone
// who's in that cell lends a hand. They end up at the first of `places` that has a way down. If
// none has, the job is refused with `if_cut_off`.
fn Tower.rebuilt(
  self,
  take layout: Layout,
  spare_poles: Size,
  cell: Cell,
  places: [Cell],
  if_cut_off: Refusal,
) -> Tower fails Refusal {
  proved require spare_poles + layout.bays.values().sum(poles_in) == @total_poles
  proved require every at, bay in layout.bays {
    is_supported(layout, at, bay) and is_clear(layout, at)
  }

  proved require identical(layout.land, @layout.land)
  proved require every at, piece in layout.pieces {
    is_held(layout, at, piece)
      and not layout.land.has(at)
      and not is_off_grid(at)
      and (piece != :ledge or not (@gale_floors.has(at.z + 1) or is_on_rock(layout, at)))
  }

  proved require not layout.pieces.has(@yard) and not layout.bays.has(@yard)

  // It's refused only if there's nowhere to work from, or somebody would be left with no way down.
  spec has_place = any place in places { can_walk(old layout, @yard, place) }
  claim succeeds
    == (has_place
      and every builder in @crew { builder == cell or can_walk(old layout, @yard, builder) })
  claim if fails reason {
    if has_place {
      reason is :strands(builder)
        and @crew.get(builder) is some(at)
        and at != cell
        and not can_walk(old layout, @yard, at)
    } else {
      reason == if_cut_off
    }
  }

  // Only the builder whose turn it is moves, and anyone who's in the cell.
  claim if succeeds {
    every i, builder in @crew { i == @turn or builder == cell or result.crew[i] == builder }
  }

  reached = explore(layout, @yard)
  place = places.first_where(place => reached.has(place)) else fail if_cut_off
  if @crew.find_where(builder => builder != cell and not reached.has(builder)) is some(stranded) {
    fail Refusal.strands(stranded)
  }

  var crew = @crew.map(builder => if builder == cell { place } else { builder })
  crew[@turn] = place
  Tower { ..copy self, layout, spare_poles, crew, turn: (@turn + 1) % crew_size, reached }
}
