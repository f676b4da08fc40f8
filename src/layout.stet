// What the rules don't need to know about the chambers: their letters, their names and where they
// are on the map.

// The map has this many rows and columns.
pub const grid_size = 3

pub data Cell { row: Int, column: Int }

pub fn Cell.is_beside(self, other: Cell) -> Bool {
  (@row - other.row).abs() + (@column - other.column).abs() == 1
}

pub data Site { name: Text, cell: Cell }

pub fn letter(chamber: Size) -> Char { Char(u8(Int('A') + chamber)) }
