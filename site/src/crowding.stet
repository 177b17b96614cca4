// Which of a drawing's labels have no room on it, and so go below it.
import ./roof { Bounds }

// Where a label falls on the screen, with all that it shows. Each is drawn over those before it.
pub data Label { index: Size, body: Bounds }

// If one of a pile stayed, it would lie over the others' sections and take their taps. So all go.
pub fn crowded(labels: [Label]) -> Set<Size> {
  // Nothing that stays is over a label that stays.
  claim every i, upper in labels {
    every lower in labels[..i] {
      result.has(upper.index) or result.has(lower.index) or not meet(upper.body, lower.body)
    }
  }

  // If nothing is covered, every label stays.
  claim result.is_empty() or any i, upper in labels {
    any lower in labels[..i] { meet(upper.body, lower.body) }
  }

  var crowded_out = Set<Size>()
  for i, upper in labels {
    spec before = crowded_out
    for done, lower in labels[..i] {
      invariant every index in before { crowded_out.has(index) }
      invariant every other in labels[..done] {
        crowded_out.has(upper.index) or not meet(upper.body, other.body)
      }

      if overlap(upper.body, lower.body) {
        crowded_out.add(lower.index)
        crowded_out.add(upper.index)
      }
    }
  }

  crowded_out
}

// Two boxes meet if each begins before the other ends, both across and down.
spec fn meet(a: Bounds, b: Bounds) -> Bool { begins_before_end(a, b) and begins_before_end(b, a) }

spec fn begins_before_end(a: Bounds, b: Bounds) -> Bool { a.left < b.right and a.top < b.bottom }

fn overlap(a: Bounds, b: Bounds) -> Bool {
  a.left < b.right and b.left < a.right and a.top < b.bottom and b.top < a.bottom
}
