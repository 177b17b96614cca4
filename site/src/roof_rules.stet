// Which piece of the house each section is, as the claims see it. None of this is built, and it
// calls none of the code that it checks.
import ./roof { Part, Side }

pub spec fn sections_in(part: Part) -> Int {
  match part.shape {
    :shed => part.strips
    :gable => 2 * part.strips
    :hip => 2 * part.strips + 2
  }
}

// Sections are numbered from 0, one part after another.
pub spec fn first_section(parts: [Part], part: Int) -> Int {
  require 0 <= part <= parts.size

  parts[..part].sum(sections_in)
}

// `strip` counts from 1, and a hip's ends aren't cut into strips.
pub spec data Spot { faces: Side, strip: Int? }

// A part's sections go along one long slope, then along the other, and then to a hip's two ends.
pub spec fn spot_in(part: Part, number: Int) -> Spot {
  (strips, is_turned) = (part.strips, part.is_turned)
  if number < strips {
    Spot { faces: if is_turned { :right } else { :front }, strip: number + 1 }
  } else if number < 2 * strips {
    Spot { faces: if is_turned { :left } else { :back }, strip: number - strips + 1 }
  } else if number == 2 * strips {
    Spot { faces: if is_turned { :back } else { :left }, strip: none }
  } else {
    Spot { faces: if is_turned { :front } else { :right }, strip: none }
  }
}

// What the diagram and the bill call a part's section.
pub spec fn name_in(part: Part, number: Int) -> Str {
  spot = spot_in(part, number)
  slope = if part.shape == :shed { "{part.name}" } else { "{part.name} {spot.faces.name}" }
  if spot.strip is some(strip) and part.strips > 1 { "{slope} {strip}" } else { slope }
}
