// The timing that the picture and the sound share. All of it is counted in beats, one for each
// move.

// A pan is lifted as its beat begins, and is put down, and heard, this far into it.
pub const landing_percent = 70
pub const landing = F64(landing_percent) / 100.0

// Between cycles there's a breath while the rack is cleared, which fills out a bar of four.
pub fn loop_length(beat_count: Int) -> Int { (beat_count + 3).ceil_div(4) * 4 }

// The beat that's under way at a position.
pub fn beat_at(position: F64) -> Size { position.floor().to_int_clamped(0, 1_000_000) }

// How many beats have had their pans put down by a position.
pub fn landed_by(position: F64) -> Size { beat_at(position + 1.0 - landing) }

expect [1, 2, 5, 24].map(loop_length) == [4, 8, 8, 28]
expect [0.0, 0.69, 0.71, 1.0].map(position => Int(landed_by(position))) == [0, 0, 1, 1]
