// Who the packs are. A pack's number is its identity, and its name and color follow from that.

pub const pack_count = 40

pub type PackId = Int where 0 <= it < pack_count

const names: [Str; pack_count] = [
  "Alder", "Ash", "Aspen", "Birch", "Bracken", "Briar", "Cairn", "Cedar", "Crag", "Drift",
  "Ember", "Fell", "Fen", "Flint", "Frost", "Gale", "Gorse", "Hazel", "Heath", "Hemlock",
  "Hollow", "Juniper", "Larch", "Lichen", "Mire", "Moss", "Raven", "Reed", "Rime", "Rowan",
  "Sedge", "Shale", "Sleet", "Sorrel", "Spruce", "Tarn", "Thaw", "Thorn", "Willow", "Yew",
]

pub fn name(pack: PackId) -> Str { names[pack] }

// In degrees. Steps of 63 keep each pack's hue well away from those of the dens around it.
pub fn hue(pack: PackId) -> Int { (pack * 63 + 20) % 360 }
