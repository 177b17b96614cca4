// A section's rotten boards, from finding them to replacing them.
import icons { Icon }
import unicode
import widgets/dialog
import ./job { Job }
import ./move_question { Move, MoveQuestion, ask_to_move }
import ./roof { letter }
import ./section { Board, Lumber, Section }
import ./state
import ./taps { Change }
import ./words

data Question { lumber: Lumber, seen: Job }

pub view Boards(index: Size, section: Section) {
  var question: Question? = none
  var moving: Move? = none

  fn add(lumber: Lumber) {
    if section.stage.has_reached(:repaired) {
      @question = Question { lumber, seen: state.job }
    } else {
      state.record(:section(index, :mark_rot(lumber)))
    }
  }

  <h3>
    if section.stage.has_reached(:repaired) { "Missed a board?" } else { "Found rot?" }
  </h3>
  <div class="lumber">
    for lumber in Lumber.all {
      <button aria-label="Add {lumber.name}" on.click={add(lumber)}>
        <Icon name={icons.plus}/>
        <span>{lumber.name}</span>
      </button>
    }
  </div>
  if not section.boards.is_empty() {
    <ul class="boards">
      for number, board in section.boards key number {
        <BoardRow
          mark={words.board_mark(index, number)}
          board={board}
          is_bare={section.stage.is_open()}
          on.replace={state.record(:section(index, :replace_board(number)))}
          on.move={@moving = ask_to_move(index, number)}
          on.strike={state.record(:section(index, :strike_board(number)))}
        />
      }
    </ul>
  }
  if @question is some(question) {
    <MissedBoard
      index={index}
      lumber={question.lumber}
      on.answer={
        if value is some(change) {
          state.record(:section(index, change), asked_about: question.seen)
        }
        @question = none
      }
    />
  }
  if @moving is some(moving) { <MoveQuestion move={moving} on.close={@moving = none}/> }
}

// A row stays when it's struck out or moved, so that a double tap can't strike the next one too.
view BoardRow(mark: Str, board: Board, is_bare: Bool, on.replace, on.move, on.strike) {
  <li class.gone={board.is_gone()}>
    <b>{mark}</b>
    <span>{board.lumber.label}</span>
    match board.condition {
      :rotten => if is_bare {
        <button class="replace" aria-label="Replace {mark}" on.click={on.replace()}>
          "Replace"
        </button>
      } else {
        <small>"rotten"</small>
      }
      :replaced(at) => <small class="success">"replaced {words.when(at, state.now.date)}"</small>
      :struck_out => <small>"struck out"</small>
      :moved(section, number) => <small>"moved to {words.board_mark(section, number)}"</small>
    }
    if not board.is_gone() {
      <button class="move" aria-label="Move {mark}" on.click={on.move()}>"Move"</button>
    }
    <button
      class="ghost icon"
      aria-label="Strike out {mark}"
      disabled={board.is_gone()}
      on.click={on.strike()}
    >
      <Icon name={icons.x}/>
    </button>
  </li>
}

view MissedBoard(index: Size, lumber: Lumber, on.answer: Change?) {
  <dialog.AlertDialog aria-label="A missed board" on.close={on.answer(none)}>
    <div class="stack">
      <h2>"Has the {unicode.lower(lumber.label)} been replaced?"</h2>
      <p>
        "Section {letter(index)} is past its repairs. If the rot is still there, it goes back to stripped and counts as open."
      </p>
      <button class="primary" on.click={on.answer(:add_replaced_board(lumber))}>
        "Yes, just bill it"
      </button>
      <button on.click={on.answer(:mark_rot(lumber))}>"No, reopen the section"</button>
      <button class="ghost" on.click={on.answer(none)}>"Cancel"</button>
    </div>
  </dialog.AlertDialog>
}
