// What the game sounds like.
import ./round { FlipReport }

// A note is struck and then dies away. Its times are in seconds, and its pitch is in hertz.
pub data Note { pitch: F64, start: F64 = 0.0, length: F64, volume: F64 }

const chord = [523.25, 659.25, 783.99, 1046.5, 1318.5, 1568.0]

// The paper thuds, and then each tile that stuck clinks if it's right, or clunks if it's wrong.
pub fn slap(report: FlipReport) -> List<Note> {
  var notes: List<Note> = [Note { pitch: 110.0, length: 0.16, volume: 0.45 }]
  for i, cell in report.stuck {
    start = 0.03 + 0.012 * F64(i)
    notes.push(
      if cell.is_wrong() {
        Note { pitch: 170.0 + 13.0 * F64(i % 4), start, length: 0.18, volume: 0.1 }
      } else {
        Note { pitch: 2.0 * chord[i % chord.size], start, length: 0.14, volume: 0.04 }
      }
    )
  }

  notes
}

// The more stars there are, the higher this climbs.
pub fn fanfare(stars: Int) -> List<Note> {
  List.filled_by(max(1, 2 * stars), i => Note {
    pitch: chord[i],
    start: 0.09 * F64(i),
    length: 1.2,
    volume: 0.12,
  })
}
