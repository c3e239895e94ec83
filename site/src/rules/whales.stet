// The seven whales of a year, in the order in which they come ashore.
import json { Json }
import ./cuts { CutCount }
import ./goods { Good, Goods, Tastes }
import ./portions { Unit, most_units }

// A bigger whale draws more neighbors, and there's a cut for each of them.
pub table Whale | title: Str    | neighbors: CutCount {
  beluga        | "Beluga"      | 1
  narwhal       | "Narwhal"     | 2
  orca          | "Orca"        | 2
  right         | "Right whale" | 3
  humpback      | "Humpback"    | 3
  sperm         | "Sperm whale" | 4
  blue          | "Blue whale"  | 4
}

pub Whale is Json

pub fn Whale.next(self) -> Whale? { Whale.all.get(Int(self) + 1) }

pub fn Whale.units(self) -> [Unit] { units_by_whale[Int(self)] }

pub fn Whale.goods(self) -> Goods {
  Goods {
    meat: @units().count(unit => unit.good == :meat),
    blubber: @units().count(unit => unit.good == :blubber),
    bone: @units().count(unit => unit.good == :bone),
  }
}

// What the whole whale is worth to someone.
pub spec fn Whale.worth_to(self, tastes: Tastes) -> Int {
  tastes.meat * @units().count(unit => unit.good == :meat)
    + tastes.blubber * @units().count(unit => unit.good == :blubber)
    + tastes.bone * @units().count(unit => unit.good == :bone)
}

type Units = List<Unit> where it.size <= most_units

// The maps are read when the page is built, so one that doesn't fit the beach stops the build.
const units_by_whale: List<Units> = Whale.all.map(read_map)

fn read_map(whale: Whale) -> Units {
  var units = List<Unit>()
  for line_number, line in map_of(whale).lines() {
    for column, mark in line.bytes {
      good = good_marked(mark) else continue
      units.push(Unit { good, column, row: first_row + line_number })
    }
  }

  units
}

// The maps start this far below the top pegs.
const first_row = 2

table good_marked(mark: u8) -> Good? {
  '#'  => :meat
  'o'  => :blubber
  '='  => :bone
  else => none
}

fn map_of(whale: Whale) -> Str {
  match whale {
    :beluga => """
      ........................
      .....ooooooooo..........
      ....ooooo########.......
      ....==oo==#####===#.....
      ....===ooo#######.......
      .......oooo##...........
      """
    :narwhal => """
      ........................
      .......ooooooooo........
      ======ooooo########.....
      ......===oo==####====...
      .......=oooo#######.....
      ........ooooo##.........
      """
    :orca => """
      ........................
      .....oooo===###.........
      ...oooo##########oo.....
      ..===o#####====###===...
      ..=====####oooo####.....
      ......##ooooooo.........
      """
    :right => """
      ....oooooooooo..........
      ...===ooooooo####.......
      ...====oo##########.....
      ..=====o###=====##===...
      ..##===oooo########.....
      ...###oooooooooo........
      """
    :humpback => """
      ..........ooooo.........
      .....####oooooooo.......
      ..====######oo######....
      ..==oo###====#####===...
      ..oooooo====#####oo.....
      ....ooooo====oo.........
      """
    :sperm => """
      .oooooooo####...........
      .ooooooo######ooo.......
      .ooooo==########oo##....
      .ooo.====##=====####=...
      .ooo====####oo#####.....
      ...====ooooooo##........
      """
    :blue => """
      ......oooooooo..........
      ....==###ooo######......
      ...===######o#######....
      ..==oo##====###====##...
      ..ooooo#===######===....
      ....oooooo###ooo........
      """
  }
}
