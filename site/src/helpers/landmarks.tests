// What's known of the forest that the page opens with.
import shading { vec2 }

pub const fell = 11
pub const fen = 12

// This is in Fen's land, and Fen answers a mark of Fell's here at once.
pub const trespass = vec2(280, 95)

// This is well inside Fen's land, so no pack minds a mark of Fen's here.
pub const fen_home = vec2(269, 90)

// The chronicle at 0:20, if nothing is touched.
pub const first_entries: List<Text> = [
  "0:18 Spruce and Tarn drew Spruce 0 Tarn −36",
  "0:16 Reed got the better of Tarn Reed +126 Tarn −45",
  "0:15 Heath got the better of Drift Heath +441 Drift −90",
  "0:13 Hemlock got the better of Reed Hemlock +306 Reed −207",
  "0:11 Thorn got the better of Rowan Thorn +189 Rowan −72",
  "0:10 Crag and Alder drew Crag +9 Alder 0",
]

// The entry that comes of a mark of Fell's at `trespass`, forged at 0:00.
pub const fens_answer = "0:19 Fen got the better of Fell Fen +126 Fell 0 Your forgery"

// The entry that comes of a mark of Fen's at `fen_home`, forged at 0:00.
pub const no_answer = "0:30 No pack answered your forgery in Fen's scent"
