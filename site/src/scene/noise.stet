// Variety that's the same in every frame, so that nothing about a room's looks has to be stored.
import ../rules/cell { Cell }

// A number from 0 up to 1.
pub fn noise(seed: Int) -> F64 {
  ((F64(seed) * 12.9898 + 4.1).sin() * 43758.5453).floor_mod(1.0)
}

// Each `salt` gives another number for the same cell.
pub fn noise_at(cell: Cell, salt: Int) -> F64 {
  noise(cell.x * 73 + cell.y * 179 + cell.z * 283 + salt * 419)
}

pub fn one_of<T: Copy>(choices: [T], cell: Cell, salt: Int) -> T {
  choices[(noise_at(cell, salt) * F64(choices.size)).floor().to_int_clamped(0, choices.size - 1)]
}
