// Places on the cloth. x runs right and y runs down, as seen from the front.

// Nearly 2 km of 14-count cloth. The bound keeps squared distances exact in an Int.
pub const max_side = 1_000_000

pub type SquareIndex = Int where 0 <= it < max_side
pub data Square { x: SquareIndex, y: SquareIndex }
