// A junction as its engineer describes it. Movements and stages are referred to by their positions
// in the Junction's lists, and each `line` is where the description says so.

// The spec sets no limit. Nine digits keep every sum of seconds far inside an Int.
pub const max_number = 999_999_999

pub type Seconds = Int where 0 <= it <= max_number
pub type Weight = Int where 0 <= it <= max_number

pub type Kind = vehicle | pedestrian

// The warning follows each green. It's amber for a vehicle, and flashes for a pedestrian.
pub data Movement {
  name: Text,
  kind: Kind,
  min_green: Seconds,
  warning: Seconds,
  line: Int,
  red_amber: Seconds = 0,  // shown just before each green
} where min_green >= 1, kind == :vehicle or red_amber == 0

// Two movements conflict, and `from` has to be red for `seconds` before `to` turns green.
pub data Clearance { from: Size, to: Size, seconds: Seconds, line: Int }

// A movement's green ends this long before its stage does. Seconds that are worked out can be as
// many as a warning and a clearance together.
pub data EarlyEnd { seconds: Int, is_worked_out: Bool, line: Int }
  where 0 <= seconds <= 2 * max_number

// All of a stage's movements are green together for at least `min_green`.
pub data Stage {
  name: Text,
  movements: Set<Int>,
  min_green: Seconds,
  weight: Weight,
  line: Int,
  early_ends: Map<Int, EarlyEnd> = Map(),  // by movement, in the order written
} where min_green >= 1

pub fn Stage.allows(self, movement: Int) -> Bool { @movements.has(movement) }

// How long before the stage's end a movement's green ends, if the next stage doesn't allow it.
pub fn Stage.early_seconds(self, movement: Int) -> Int {
  claim result == if @early_ends.has(movement) { @early_ends[movement].seconds } else { 0 }

  @early_ends.get(movement)?.seconds else 0
}

// The stages run in order, and the first follows the last.
pub data Junction {
  cycle: Seconds,
  movements: List<Movement>,
  clearances: List<Clearance>,
  stages: List<Stage>,
} where cycle >= 1, stages.size >= 1

pub fn Junction.stage_after(self, stage: Size) -> Size { (stage + 1) % @stages.size }

pub fn Junction.stage_before(self, stage: Size) -> Size { (stage - 1).floor_mod(@stages.size) }
