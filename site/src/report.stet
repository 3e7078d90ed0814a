// What the page says about the forest. The views show this, and work nothing out for themselves.
import fields
import shading { Vec2 }
import ./chronicle { Chronicle }
import ./dispute { March }
import ./entry { Entry }
import ./forest { Forest }
import ./forgeries { Forgeries }
import ./meat { Meat }
import ./pack { Pack }
import ./roster { PackId }

// `land` is its share of the forest, as a percentage to one decimal place.
pub data Standing { key pack: PackId, name: Text, wolves: Int, land: F64, kills: Int, stored: Int }
pub Standing is fields.Fields

pub data Headline { key pack: PackId, text: Text, is_forged: Bool }

pub data LedgerLine { key label: Text, portions: Int }

// `deer_between` is the percentage of the deer that are on ground which no pack holds.
pub data Report {
  standings: List<Standing> = [],
  dens: List<Vec2> = [],
  headlines: List<Headline> = [],
  news: Entry? = none,
  chronicle: List<Entry> = [],
  now: Int = 0,
  ledger: List<LedgerLine> = [],
  wolves: Int = 0,
  deer_between: Int = 0,
}

pub fn Report.of(forest: Forest, chronicle: Chronicle) -> Report {
  // The ledger's last line is all the meat that has been caught and no longer lies whole, and it's
  // the total of the five above it.
  spec divided = forest.packs.sum(pack => pack.hunt.divided())
  claim result.ledger.size == 6
    and result.ledger[5].portions == divided
    and result.ledger[..5].sum(line => line.portions) == divided

  holdings = forest.tracks.holdings()
  between = forest.herd.deer.count(deer => forest.tracks.holder_at(deer.at) is none)
  Report {
    standings: forest.packs.map(pack => standing_of(pack, holdings[pack.id], forest)),
    dens: forest.packs.map(pack => pack.den),
    headlines: headlines_of(forest.packs, chronicle.forgeries),
    news: chronicle.news(),
    chronicle: chronicle.entries,
    now: chronicle.now,
    ledger: ledger_of(forest.meat),
    wolves: forest.packs.sum(pack => pack.wolves.size),
    deer_between: between * 100 / forest.herd.deer.size,
  }
}

fn standing_of(pack: Pack, patches: Int, forest: Forest) -> Standing {
  Standing {
    pack: pack.id,
    name: roster.name(pack.id),
    wolves: pack.wolves.size,
    land: F64(patches * 1000 / forest.tracks.patches.size) / 10.0,
    kills: pack.hunt.kills,
    stored: forest.meat.stored[pack.id],
  }
}

fn ledger_of(meat: Meat) -> List<LedgerLine> {
  // The last line is the total of the five above it.
  claim result.size == 6 and result[..5].sum(line => line.portions) == result[5].portions

  [
    LedgerLine { label: "In wolves' jaws", portions: meat.carried.values().sum() },
    LedgerLine { label: "In the dens", portions: meat.stored.sum() },
    LedgerLine { label: "Left on the snow", portions: meat.scraps.sum(left => left.portions) },
    LedgerLine { label: "Eaten by wolves", portions: meat.eaten_by_wolves },
    LedgerLine { label: "Eaten by ravens", portions: meat.eaten_by_ravens },
    LedgerLine { label: "All that has been divided", portions: meat.killed },
  ]
}

// Those that answer a forgery come first.
fn headlines_of(packs: [Pack], forgeries: Forgeries) -> List<Headline> {
  claim result.size == packs.count(pack => pack.disputes.march is not none)
  claim every k in 1..result.size { result[k - 1].is_forged or not result[k].is_forged }
  claim every headline in result {
    any pack in packs {
      pack.id == headline.pack
        and pack.disputes.march is some(march)
        and headline.is_forged == (march.is_answer and forgeries.marks.has(march.mark))
    }
  }

  all = packs.filter_map(pack => headline_of(pack, forgeries))
  all.filter(headline => headline.is_forged) + all.filter(headline => not headline.is_forged)
}

fn headline_of(pack: Pack, forgeries: Forgeries) -> Headline? {
  march = try pack.disputes.march
  text = "{roster.name(pack.id)} {describe(march)}"
  Headline { pack: pack.id, text, is_forged: forgeries.have_caused(march) }
}

fn describe(march: March) -> Text {
  rival = roster.name(march.rival)
  match (march.stage, march.is_answer) {
    (:gathering, true) => "smells {rival} on its land"
    (:gathering, false) => "gathers against {rival}"
    (:marching, true) => "marches to answer {rival}"
    (:marching, false) => "pushes at {rival}'s border"
  }
}
