// How a wolf judges a border. `judge` is given what the wolf smells and how many companions it has
// nearby, and can see nothing else.

// How strongly a place smells of a wolf's own pack, and of all others together. A fresh mark that's
// underfoot adds 100.
pub data Smell { own: Size = 0, foreign: Size = 0 }

pub type Verdict = at_ease | turn_back | press_on

// A wolf with this many companions is in a large party.
pub const large_party = 3

const nerve_per_companion = 45

// A pack's own marks give a party heart, but only so much. Otherwise it could mark its way through
// anything.
const most_comfort = 100

pub fn judge(smell: Smell, companions: Size) -> Verdict {
  claim (result == :at_ease) == (smell.foreign == 0)

  // A lone wolf, or one of up to three, always turns back from a stranger's mark.
  claim if smell.foreign > 0 and companions < 3 { result == :turn_back }

  // Four or more always dare one mark, however fresh it is.
  claim if 0 < smell.foreign <= 100 and companions >= 3 { result == :press_on }

  // No party of up to twelve dares a place that smells like six fresh marks.
  claim if smell.foreign >= 600 and companions < 12 { result == :turn_back }

  if smell.foreign == 0 { return :at_ease }
  if companions < large_party { return :turn_back }

  nerve = companions * nerve_per_companion + min(smell.own / 2, most_comfort)
  if smell.foreign <= nerve { :press_on } else { :turn_back }
}

// More company, more of its own scent or less of a stranger's never makes a wolf turn back.
pub proof fn comfort_never_frightens(smell: Smell, companions: Size, safer: Smell, more: Size) {
  require safer.own >= smell.own and safer.foreign <= smell.foreign and more >= companions
  claim if judge(safer, more) == :turn_back { judge(smell, companions) == :turn_back }
}
