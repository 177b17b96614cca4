// Which section a board belongs in.
import unicode
import widgets/dialog
import ./job { Job }
import ./roof { letter }
import ./section { Board }
import ./state
import ./words

data Choice { key index: Size, name: Text, reopens: Bool }

// This is all as he saw it when he asked, whatever another tab then does to the job.
pub type Move { from: Size, number: Size, board: Board, choices: List<Choice>, seen: Job }

pub fn ask_to_move(from: Size, number: Size) -> Move {
  board = state.tally.sections[from].boards[number]
  var choices = List<Choice>()
  for index, section in state.tally.sections {
    if index == from or (board.is_replaced() and section.stage == :old_roof) { continue }
    reopens = board.is_rotten() and section.stage.has_reached(:repaired)
    choices.push(Choice { index, name: state.layout.facets[index].name, reopens })
  }

  Move { from, number, board, choices, seen: state.job }
}

pub view MoveQuestion(move: Move, on.close) {
  mark = words.board_mark(move.from, move.number)

  fn choose(to: Size) {
    state.record(:move_board(move.from, move.number, to), asked_about: move.seen)
    on.close()
  }

  <dialog.AlertDialog aria-label="Move a board" on.close={on.close()}>
    <div class="question">
      <h2>"Which section does {unicode.lower(move.board.lumber.label)} {mark} belong in?"</h2>
      if move.choices.is_empty() {
        <p>
          if move.board.is_replaced() {
            "It has been replaced, and no other section's tear-off has started."
          } else {
            "This roof has no other section."
          }
        </p>
      }
      <div class="choices">
        for choice in move.choices {
          <button on.click={choose(choice.index)}>
            <b>"{letter(choice.index)} "</b>
            <span>
              {choice.name}
              if choice.reopens { <small>" Goes back to stripped"</small> }
            </span>
          </button>
        }
      </div>
      <button class="ghost" on.click={on.close()}>"Cancel"</button>
    </div>
  </dialog.AlertDialog>
}
