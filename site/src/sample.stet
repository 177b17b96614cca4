// A job that's half done, for trying the page without a roof.
import time
import ./day { Second, Stamp, hour, minute }
import ./deadline { Limits }
import ./job { Entry, Job }
import ./roof { Part }
import ./taps { Tap }

pub const starts_at: Second = 14 * hour + 10 * minute

const parts: List<Part> = [
  Part { name: "House", shape: :hip, width: 48, depth: 28, strips: 2 },
  Part { name: "Garage", width: 22, depth: 30, is_turned: true },
  Part { name: "Porch", shape: :shed, width: 20, depth: 9, pitch: 3, side: :front },
]

// Each is an hour, a minute and the tap that was made then.
const morning: List<(Int, Int, Tap)> = [
  (7, 30, :crew(3)),
  (7, 35, :section(2, :move_to(:tearing_off))),
  (8, 10, :crew(4)),
  (8, 15, :section(2, :move_to(:stripped))),
  (8, 23, :section(2, :move_to(:repaired))),
  (8, 35, :section(2, :move_to(:waterproofed))),
  (8, 40, :section(3, :move_to(:tearing_off))),
  (9, 14, :section(3, :move_to(:stripped))),
  (9, 16, :section(3, :mark_rot(:plywood))),
  (9, 16, :section(3, :mark_rot(:plywood))),
  (9, 36, :section(3, :move_to(:repaired))),
  (9, 47, :section(3, :move_to(:waterproofed))),
  (9, 52, :section(4, :move_to(:tearing_off))),
  (10, 20, :section(4, :move_to(:stripped))),
  (10, 21, :section(4, :mark_rot(:fascia))),
  (10, 33, :section(4, :move_to(:repaired))),
  (10, 43, :section(4, :move_to(:waterproofed))),
  (11, 40, :section(2, :move_to(:shingled))),
  (11, 45, :crew(0)),
  (12, 15, :crew(4)),
  (13, 10, :section(3, :move_to(:shingled))),
  (13, 10, :crew(3)),
  (13, 12, :section(0, :move_to(:tearing_off))),
  (13, 55, :section(0, :move_to(:stripped))),
  (13, 57, :section(0, :mark_rot(:plank))),
  (13, 57, :section(0, :mark_rot(:plank))),
  (13, 58, :section(0, :mark_rot(:plywood))),
  (14, 6, :section(0, :replace_board(0))),
]

pub fn sample_job(date: time.Date) -> Job {
  Job {
    title: "14 Alder Lane",
    parts,
    limits: Limits {
      quitting: 17 * hour + 30 * minute,
      rain: Stamp { date, second: 16 * hour + 45 * minute },
    },
    diary: morning.map(((hours, minutes, tap)) => {
      Entry { at: Stamp { date, second: hours * hour + minutes * minute }, tap }
    }),
  }
}
