// What's known of the forest that the page opens with.
import shading { vec2 }

pub const fell = 11
pub const fen = 12

// This is in Fen's land, and Fen answers a mark of Fell's here at once.
pub const trespass = vec2(280, 95)

// This is well inside Fen's land, so no pack minds a mark of Fen's here.
pub const fen_home = vec2(269, 90)
