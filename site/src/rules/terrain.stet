// The country as nature and the towns left it, before the player builds anything.
import ./hexes { Cell }
import ./weather { Cover }

// The hours that it takes to walk from a cell's middle to its edge.
pub type Pace = Int where 1 <= it <= 3

// `pace` is for a caravan with no road, and is none if there's no way through. `is_firm` ground can
// bear palms and buildings.
pub table Terrain | label: Str     | pace: Pace? | cover: Cover | is_firm: Bool {
  sand            | "Open sand"    | 2           | :open        | true
  hollow          | "Frost hollow" | 2           | :open        | true
  lee             | "Cliff shade"  | 2           | :shade       | true
  dunes           | "Dunes"        | 3           | :open        | false
  salt            | "Salt flat"    | 2           | :glare       | false
  bazaar          | "Bazaar"       | 1           | :shade       | false
  houses          | "Houses"       | none        | :open        | false
  mesa            | "Red cliffs"   | none        | :open        | false
  peak            | "Mountains"    | none        | :open        | false
  sea             | "The sea"      | none        | :open        | false
}

const chart = """
  ^ ^ ^ ^ ^ ^ ^ . . . . . . . . . . . . . . . . . . w
   ^ ^ ^ ^ , , . . . M M M . . . . # # . ~ ~ ~ . . w w
  ^ ^ ^ , , , . . . : : : M M . . B # . . ~ ~ . . . w
   ^ ^ , , , . . . . . . : : . . . . . . . M . . . w w
  ^ ^ , , , . . . . . . . . . . . . . . . : . . . . w
   ^ , , , . . . . . _ _ _ _ . _ _ . . . . . . # # # w
  ^ ^ , , . . . . _ _ _ _ _ _ _ _ _ _ . . . . # # # w
   ^ , , , . . . _ _ _ _ _ _ _ _ _ _ _ . . . # # # w w
  ^ , , , . . . . _ _ _ _ _ _ _ _ _ _ . . . . B # # w
   ^ , , . . . . . . _ _ _ _ _ _ _ . . . . . . . . w w
  ^ ^ , , . . . . . . . . _ _ . . . . M M . . . . . w
   ^ , , . . . . . # # . . . . . . . : : . . ~ . . w w
  ^ . . . ~ . . . B # . . ~ ~ . . . . . . ~ ~ ~ . w w
   ~ . ~ ~ ~ ~ . . . . ~ ~ ~ ~ ~ . . ~ ~ ~ ~ ~ ~ . w w
  ~ ~ ~ ~ ~ ~ ~ ~ ~ ~ ~ ~ ~ ~ ~ ~ ~ ~ ~ ~ ~ ~ ~ w w w
  """

table from_symbol(symbol: u8) -> Terrain? {
  '.'  => :sand
  ','  => :hollow
  ':'  => :lee
  '~'  => :dunes
  '_'  => :salt
  'B'  => :bazaar
  '#'  => :houses
  'M'  => :mesa
  '^'  => :peak
  'w'  => :sea
  else => none
}

const cells: List<Terrain> = chart.bytes.filter_map(from_symbol)

pub fn at(cell: Cell) -> Terrain { cells[cell] }

pub fn is_passable(cell: Cell) -> Bool { at(cell).pace is not none }
