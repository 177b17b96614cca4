// What the foreman can tap, as it's kept in a job's diary.
import json { Json }
import ./crew { Crew }
import ./section { Lumber }
import ./stage { Stage }

// These names are in saved jobs. So `move_to` advances a stage, though elsewhere only boards move.
pub type Change =
  | move_to(stage: Stage)
  | mark_rot(lumber: Lumber)
  | replace_board(board: Size)
  | add_replaced_board(lumber: Lumber)
  | strike_board(board: Size)

pub type Tap =
  | crew(workers: Crew)
  | section(index: Size, change: Change)
  | move_board(from: Size, board: Size, to: Size)

Change is Json
Tap is Json
