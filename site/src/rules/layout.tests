// A rock at the origin with a pond beside it, and two rooms on the rock.
fn two_floors() -> Layout {
  var layout = Layout { land: Map() }
  layout.land[Cell(0, 0, -1)] = :rock
  layout.land[Cell(1, 0, -1)] = :rock
  layout.land[Cell(0, 1, -1)] = :water
  layout.pieces[Cell(0, 0, 0)] = :bedroom
  layout.pieces[Cell(0, 0, 1)] = :bell_loft
  layout
}

test "a bay stands on rock, a ledge or a bay, and otherwise hangs from a wall" {
  var layout = two_floors()
  expect layout.bay_for(Cell(1, 0, 0)) == :standing
  expect layout.bay_for(Cell(0, 1, 0)) == :hung
  expect layout.bay_for(Cell(1, 0, 1)) == :hung
  layout.bays[Cell(1, 0, 0)] = :standing
  expect layout.bay_for(Cell(1, 0, 1)) == :standing
  layout.pieces[Cell(0, 1, 1)] = :ledge
  expect layout.bay_for(Cell(0, 1, 1)) == :standing
}

test "a roof, a corner or a garden holds no bay" {
  var layout = two_floors()
  layout.pieces[Cell(-1, 0, 1)] = :garden
  expect layout.bay_for(Cell(0, 0, 2)) is none
  expect layout.bay_for(Cell(1, 1, 1)) is none
  expect layout.bay_for(Cell(-2, 0, 1)) is none
  expect layout.bay_for(Cell(-1, 0, 2)) is none
}

test "a room juts out by one cell, and can do so again on the next floor" {
  var layout = two_floors()
  expect layout.would_hold(Cell(0, 1, 1), :bedroom)
  layout.pieces[Cell(0, 1, 1)] = :bedroom
  expect not layout.would_hold(Cell(0, 2, 1), :bedroom)
  expect layout.would_hold(Cell(0, 2, 1), :ledge)
  layout.pieces[Cell(0, 1, 2)] = :bedroom
  expect layout.would_hold(Cell(0, 2, 2), :garden)
}

test "gardens and ledges carry nothing" {
  var layout = two_floors()
  layout.pieces[Cell(-1, 0, 1)] = each(Piece.garden, Piece.ledge)
  expect not layout.would_hold(Cell(-1, 0, 2), :bedroom)
  expect not layout.would_hold(Cell(-2, 0, 1), :ledge)
}
