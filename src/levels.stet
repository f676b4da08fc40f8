// How each level's warrens differ.

pub table Level | title: Str    | chambers: Size | dusk: Size | aunts: Size | sweethearts: Size {
  topsoil       | "The Topsoil" | 4              | 12         | 0           | 0
  roots         | "The Roots"   | 5              | 16         | 2           | 0
  clay          | "The Clay"    | 6              | 20         | 2           | 2
  chalk         | "The Chalk"   | 7              | 24         | 3           | 2
  flint         | "The Flint"   | 8              | 24         | 4           | 2
  bedrock       | "The Bedrock" | 9              | 28         | 5           | 3
}

pub fn Level.number(self) -> Int { Int(self) + 1 }

pub fn Level.checks_hat(self) -> Bool { @number() >= Level.chalk.number() }

pub fn Level.has_spade(self) -> Bool { @number() >= Level.chalk.number() }

pub fn Level.has_gong(self) -> Bool { @number() >= Level.flint.number() }

// Returns none for the deepest level.
pub fn Level.deeper(self) -> Level? { Level.all.get(Int(self) + 1) }
