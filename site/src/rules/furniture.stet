// The parts of each piece of furniture that the marble can hit.
import ./bounce { Material }

pub type Kind =
  | rug
  | dining_table
  | sofa
  | bed
  | chest
  | stove
  | shelf
  | piano
  | speaker
  | bath
  | trampoline
  | planter
  | washer
  | boiler
  | books

// `at` is how far its middle is from the door of its room.
pub data Piece { kind: Kind, at: Int }

// `from` and `to` are measured from the middle of the piece, and `low` and `high` from the floor.
pub data Block { from: Int, to: Int, low: Int = 0, high: Int, material: Material }

pub fn blocks(kind: Kind) -> List<Block> {
  match kind {
    :rug => [centered(160, 0, :rug, low: -11)]
    :dining_table => [centered(150, 88, :veneer, low: 78)]
    :sofa => [centered(150, 40, :cushion)]
    :bed => [centered(170, 44, :springs)]
    :chest => [centered(70, 46, :veneer)]
    :stove => [centered(76, 76, :metal)]
    :shelf => [centered(110, 148, :veneer, low: 140)]
    :piano => [centered(120, 90, :veneer)]
    :speaker => [centered(46, 66, :veneer)]
    :bath => [
      centered(160, 14, :tile),
      Block { from: -80, to: -70, high: 52, material: :metal },
      Block { from: 70, to: 80, high: 52, material: :metal },
    ]
    :trampoline => [centered(110, 26, :springs)]
    :planter => [centered(84, 38, :cushion)]
    :washer => [centered(64, 74, :metal)]
    // Everyone has to pass under it, and a surface with more grip would keep sending them back.
    :boiler => [centered(110, 280, :tile, low: 115)]
    :books => [centered(48, 52, :veneer)]
  }
}

fn centered(width: Int, high: Int, material: Material, low: Int = 0) -> Block {
  Block { from: -width / 2, to: width / 2, low, high, material }
}
