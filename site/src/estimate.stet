// How much work it takes to make a section watertight.
import ./pace { Chore, Paces }
import ./section { Board, Lumber, Section }
import ./stage { Stage }

// The amounts are in worker-seconds.
pub data Need {
  stage: Stage,
  steps: Size,
  rot: Size,
  // The part of the section's headway that has come off `steps`.
  credit: Size,
  // The deck check, which a repaired section needs again if rot reopens it.
  deck_check: Size,
}

pub fn Need.work(self) -> Int { @steps + @rot }

// The chores between a stage and a watertight section, in order.
fn chores_left(stage: Stage) -> List<Chore> {
  match stage {
    :old_roof | :tearing_off => [:strip, :deck, :waterproof]
    :stripped => [:deck, :waterproof]
    :repaired => [:waterproof]
    :waterproofed | :shingled => []
  }
}

// `headway` is the work that has gone into the step that's under way.
pub fn need(section: Section, headway: Size, paces: Paces) -> Need {
  claim is_need_of(result, section, headway, paces)

  // Every rotten board counts in full, however long the crew has been at it.
  claim result.rot == section.boards.count(board => board.condition == :rotten) * paces.board

  // Only work that was really put in comes off the estimate, and none before the tear-off.
  claim full_work(section, paces) - headway <= result.steps <= full_work(section, paces)
  claim if section.stage == :old_roof { result.steps == full_work(section, paces) }

  // Time alone never makes a section watertight.
  claim (result.work() == 0) == (section.stage is :waterproofed | :shingled)

  steps = chores_left(section.stage).map(chore => paces.work_for(chore, section.area))
  earned = credit(section, steps.first() else 0, headway)
  Need {
    stage: section.stage,
    steps: steps.sum() - earned,
    rot: section.rotten_count() * paces.board,
    credit: earned,
    deck_check: paces.work_for(:deck, section.area),
  }
}

// A step that's running late still has a quarter to go until the foreman taps it. Time spent on a
// deck with boards to replace may all have gone into those, so it earns nothing.
fn credit(section: Section, current_step: Int, headway: Size) -> Int {
  is_on_boards = section.stage == :stripped and not section.boards.is_empty()
  if not section.stage.is_open() or is_on_boards { return 0 }
  min(headway, current_step * 3 / 4)
}

pub spec fn is_need_of(need: Need, section: Section, headway: Int, paces: Paces) -> Bool {
  need.stage == section.stage
    and need.work() == work_left(section, headway, paces)
    and need.credit == work_left(section, 0, paces) - work_left(section, headway, paces)
    and need.deck_check == work_at(paces.deck, section)
}

// The estimate as the claims see it. It's kept apart from the code, so that each checks the other.
pub spec fn work_left(section: Section, headway: Int, paces: Paces) -> Int {
  current_step = match section.stage {
    :tearing_off => work_at(paces.strip, section)
    :stripped if section.boards.is_empty() => work_at(paces.deck, section)
    :repaired => work_at(paces.waterproof, section)
    else => 0
  }

  rot = section.boards.count(board => board.condition == :rotten) * paces.board
  full_work(section, paces) - min(headway, current_step * 3 / 4) + rot
}

spec fn full_work(section: Section, paces: Paces) -> Int {
  strip = work_at(paces.strip, section)
  deck = work_at(paces.deck, section)
  waterproof = work_at(paces.waterproof, section)
  match section.stage {
    :old_roof | :tearing_off => strip + deck + waterproof
    :stripped => deck + waterproof
    :repaired => waterproof
    :waterproofed | :shingled => 0
  }
}

spec fn work_at(pace: Int, section: Section) -> Int { (pace * section.area + 99) / 100 }

// Marking a rotten board adds at least a board's work, whatever stage its section is at. The
// requirements are what `Section.mark_rot` claims to do.
pub proof fn rot_always_adds(
  before: Section,
  after: Section,
  lumber: Lumber,
  headway: Size,
  paces: Paces,
) {
  require after.area == before.area
  require after.boards == before.boards + [Board { lumber, condition: :rotten }]
  require after.stage == if before.stage.has_reached(:repaired) { :stripped } else { before.stage }
  claim work_left(after, headway, paces) >= work_left(before, headway, paces) + paces.board
}
