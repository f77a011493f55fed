// The five building sites, and what each one asks for.
import json { Json }
import ./cell { Cell }
import ./layout { Land }
import ./tower { Plot }

pub table Site | title: Str              | poles: Size | cloud_floor: Int | residents_wanted: Int {
  meadow       | "Heron Meadow"          | 12          | 5                | 8
  pond         | "Lantern Pond"          | 14          | 9                | 32
  pass         | "Gale Pass"             | 16          | 11               | 36
  rocks        | "The Wandering Rocks"   | 12          | 11               | 30
  moon         | "Ten Poles to the Moon" | 10          | 9                | 36
}

pub Site is Json

pub fn Site.next(self) -> Site? { Site.all.get(Int(self) + 1) }

// Lanterns hang in the air, and each is caught by building in its cell.
pub fn Site.lanterns(self) -> List<Cell> {
  match self {
    :meadow | :rocks => []
    :pond => [Cell(2, -1, 2), Cell(-1, 2, 4), Cell(-1, 1, 8)]
    :pass => [Cell(-1, 2, 4), Cell(2, -1, 7)]
    :moon => [Cell(2, -1, 3), Cell(-1, 2, 6)]
  }
}

// No ledge can be built on these floors.
pub fn Site.gale_floors(self) -> List<Int> {
  match self {
    :pass => [3, 4, 6, 7, 9, 10]
    :rocks => [1, 2, 3, 4, 5, 6, 7, 8, 9, 10]
    else => []
  }
}

pub fn Site.floating_rocks(self) -> List<Cell> {
  if self != :rocks { return [] }
  [Cell(0, -2, 1), Cell(-2, -1, 3), Cell(-1, 1, 5), Cell(1, 0, 7)]
}

// Each map is centered on the origin, with x running across it and y down. It has grass ("."),
// water ("~"), pines ("T"), the yard ("Y"), open sky ("_"), and crags of one to three floors.
fn Site.map(self) -> Str {
  match self {
    :meadow => """
      .TT..__
      T....T_
      ......T
      .......
      ~~.....
      ~~~..Y.
      _~~..._
      """
    :pond => """
      _T~~~~_
      T.~~~~~
      ~~..~~~
      ~~...~~
      ~~~..~~
      ~~~~.Y.
      _~~~T._
      """
    :pass => """
      321T1__
      21...1_
      T.....T
      1......
      ......~
      _T...Y~
      __...~_
      """
    :rocks => """
      _______
      _T...__
      T....._
      _....._
      _~...._
      _~~..Y_
      _______
      """
    :moon => """
      _1T.~~_
      1...~~~
      T.....~
      .......
      ~......
      ~~...Y.
      _~~.T._
      """
  }
}

const map_radius = 3

pub fn Site.plot(self) -> Plot {
  var land = Map<Cell, Land>(), yard = Cell(0, 0, 0)
  for row, line in @map().lines() {
    for column, mark in line.bytes {
      cell = Cell(column - map_radius, row - map_radius, 0)
      if mark == 'Y' { yard = cell }
      for height, part in stack_for(mark) { land[Cell { ..cell, z: height - 1 }] = part }
    }
  }

  for cell in @floating_rocks() { land[cell] = :rock }
  Plot { land, yard, poles: @poles, gale_floors: @gale_floors() }
}

// The land that a mark on a map stands for, from just below the first floor upward.
fn stack_for(mark: u8) -> List<Land> {
  match mark {
    '.' | 'Y' => [:rock]
    '~' => [:water]
    'T' => [:rock, :pine]
    '1'..='3' => List.filled(Int(mark - '0') + 1, Land.rock)
    else => []
  }
}
