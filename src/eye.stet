// The Catalog's eye. It's drawn in half blocks, which make pixels that are roughly square.
import extra/term_ui as ui
import ./look

const half_width = 22
const rows = 10
const beat = 110ms

// `gaze` is how far right it looks, and `lid` is how far the lids are from the middle, in pixels.
data Pose { gaze: Int, lid: Int }

// It opens, looks around the room, and then stares at the guest, with a blink now and then.
table pose_at(beats: Int) -> Pose {
  0..=8   => Pose { gaze: 0, lid: beats + 1 }
  12..=16 => Pose { gaze: -8, lid: 9 }
  18..=22 => Pose { gaze: 8, lid: 9 }
  else    => Pose { gaze: 0, lid: blinking_lid(beats % 40) }
}

table blinking_lid(beats: Int) -> Int {
  37 or 39 => 5
  38       => 1
  else     => 9
}

// The origin is the middle of the eye.
fn Pose.is_lit(self, x: F64, y: F64) -> Bool {
  opening = F64(@lid) * (1.0 - (x / F64(half_width)).powi(2)) + 0.6
  if y.abs() > opening { return false }
  is_on_lid = y.abs() > opening - 1.3
  from_pupil = ((x - F64(@gaze)).powi(2) + y.powi(2)).sqrt()
  is_on_lid or 2.7 < from_pupil < 6.3
}

table block(top: Bool, bottom: Bool) -> Str {
  true  | true  => "█"
  true  | false => "▀"
  false | true  => "▄"
  false | false => " "
}

fn Pose.line(self, row: Int) -> Text {
  y = F64(2 * row - rows) + 0.5
  var line = ""
  for x in -half_width..=half_width {
    line.add(block(@is_lit(F64(x), y), @is_lit(F64(x), y + 1.0)))
  }

  line
}

// The eye is left out of a screen that has no room for it.
fn draw(pose: Pose) {
  ui.canvas(height: :at_most(rows), (edit frame) => {
    if frame.rows < rows { return }
    for row in 0..rows {
      frame.put(frame.columns / 2 - half_width, row, pose.line(row), look.brass)
    }
  })
}

fn read_beats(stored: [u8]) -> u32? { stored.le32(0) }
fn write_beats(beats: u32, edit stored: List<u8>) { stored.put_le32(beats) }

// The beats start again each time that the eye appears.
pub fn staring() {
  ui.with_state("eye", "staring", u32(0), read_beats, write_beats, (edit beats) => {
    if ui.every("beat", beat) { beats += 1 }
    draw(pose_at(beats))
  })
}

pub fn narrowed() { draw(Pose { gaze: 0, lid: 4 }) }

test "an open eye has a dark pupil in a bright iris" {
  pose = pose_at(30)
  expect not pose.is_lit(0.0, 0.5) and pose.is_lit(4.0, 0.5) and not pose.is_lit(10.0, 0.5)
}
