// What time and taps do to the stopwatches, as the claims see it. None of this is built, and it
// calls none of the code that it checks.
import ./section { Section }
import ./tally { Tap }

pub spec fn share_of(work: Int, sections: [Section], index: Int) -> Int {
  require 0 <= index < sections.size

  if not is_bare(sections[index]) { return 0 }
  work / sections.count(is_bare)
}

pub spec fn is_open_beside_another(sections: [Section], index: Int) -> Bool {
  require 0 <= index < sections.size

  is_bare(sections[index]) and any i, other in sections { i != index and is_bare(other) }
}

spec fn is_bare(section: Section) -> Bool { section.stage is :tearing_off | :stripped | :repaired }

pub spec fn section_given_rot(tap: Tap, sections: [Section]) -> Int? {
  match tap {
    :section(index, :mark_rot(_)) => index
    :move_board(from, b, to) if sections.get(from)?.boards.get(b)?.condition is some(:rotten) => to
    else => none
  }
}
