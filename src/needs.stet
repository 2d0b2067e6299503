// The times that a description asks for, from which waits and requirements are made.
import ./junction { Junction }

// One time that has to pass. Each case holds positions in the Junction's lists.
pub type Need =
  | warning(movement: Size)
  | red(movement: Size)  // between a movement's warning and its own next red-amber or green
  | red_amber(movement: Size)
  | clearance(clearance: Size)
  | min_green(movement: Size)
  | stage_green(stage: Size)
  | early_end(stage: Size, movement: Size)           // from a green's end to its stage's end
  | early_end_backward(stage: Size, movement: Size)  // from the stage's end back to the green's

const min_red = 1

pub fn Need.seconds(self, junction: Junction) -> Int {
  match self {
    :warning(movement) => junction.movements[movement].warning
    :red(_) => min_red
    :red_amber(movement) => junction.movements[movement].red_amber
    :clearance(clearance) => junction.clearances[clearance].seconds
    :min_green(movement) => junction.movements[movement].min_green
    :stage_green(stage) => junction.stages[stage].min_green
    :early_end(stage, movement) => junction.stages[stage].early_seconds(movement)
    :early_end_backward(stage, movement) => -junction.stages[stage].early_seconds(movement)
  }
}
