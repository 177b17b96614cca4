import json { Json }

// A section goes through these in order. Rain gets in from the first shingle pulled, which is why
// the start of a tear-off is a stage too.
pub table Stage | label: Str {
  old_roof      | "Old roof"
  tearing_off   | "Tearing off"
  stripped      | "Stripped"
  repaired      | "Repaired"
  waterproofed  | "Waterproofed"
  shingled      | "Shingled"
}

Stage is Json

pub fn Stage.next(self) -> Stage? {
  // No stage can be skipped, so no section is covered without its deck having been checked.
  claim if result is some(next) { Int(next) == Int(self) + 1 } else { self == :shingled }

  match self {
    :old_roof => :tearing_off
    :tearing_off => :stripped
    :stripped => :repaired
    :repaired => :waterproofed
    :waterproofed => :shingled
    :shingled => none
  }
}

pub fn Stage.has_reached(self, other: Stage) -> Bool { Int(self) >= Int(other) }

// Whether rain would get into the house.
pub fn Stage.is_open(self) -> Bool {
  claim result == (self is :tearing_off | :stripped | :repaired)

  @has_reached(:tearing_off) and not @has_reached(:waterproofed)
}
