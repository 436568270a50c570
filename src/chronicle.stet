// A puzzle as its readers meet it: lettered scraps, each from a source of its own.
import random
import ./chains { Chain }
import ./dice { chance, pick }
import ./facts { Fact }
import ./kingdom { Kind, Kingdom }
import ./maker
import ./puzzle { Grade, Puzzle }
import ./wording { Style }

pub type Seed = Int where it >= 0, "can't be negative"

// `aside` is only there for color, and says nothing about dates.
pub data Scrap { letter: Text, sentence: Text, aside: Text?, source: Text }

pub data Chronicle {
  seed: Seed,
  realm: Kingdom,
  puzzle: Puzzle,
  scraps: List<Scrap>,  // In the same order as the puzzle's facts.
  correction: Text,
}

const sources: List<Text> = [
  "The Black Book",
  "The Red Book",
  "A monk’s annals",
  "The toll-keeper’s roll",
  "A bishop’s letter",
  "The harbor ledger",
  "A wall tablet",
  "The miller’s daybook",
  "A herald’s list",
  "An old ballad",
  "A psalter’s margin",
  "The guild register",
  "An envoy’s report",
  "A nun’s diary",
  "The steward’s accounts",
  "A tapestry’s border",
  "The court roll",
  "A pilgrim’s tale",
  "The sexton’s notes",
  "A merchant’s letter",
  "The town charter",
  "A schoolboy’s copy",
]

fn asides_for(kind: Kind) -> List<Text> {
  match kind {
    :reign => [
      "The bells rang until one cracked.",
      "The crown never did fit.",
      "Taxes, alas, went up.",
      "The poets were well paid.",
      "The royal cat was unmoved.",
      "All the shops were shut.",
      "The heralds grew hoarse.",
      "The barons grumbled.",
    ]
    :voyage => [
      "The biscuit was full of weevils.",
      "The cook swore he saw mermaids.",
      "Her sails were patched with shirts.",
      "The captain could not swim.",
    ]
    :building => [
      "The masons were paid in herring.",
      "It leans a little to the north.",
      "The stone came by ox cart.",
      "Jackdaws nest in it.",
    ]
    :event(:flood) => ["Eels swam in the market.", "The mayor rowed to church."]
    :event(:comet) => ["It had a tail like a broom.", "The hens would not lay."]
    :event(:fire) => ["The town smelled of toast.", "Even the mice left."]
    :event(:plague) => ["Grass grew in the streets.", "The doctors blamed the stars."]
    :event(:frost) => ["An ox was roasted on the ice.", "Wine was sold by the lump."]
    :event(:quake) => ["The bells rang by themselves.", "Not a pot was left whole."]
    :event(:revolt) => ["They threw stale loaves.", "No pies could be had."]
    :event(:whale) => ["Ten men stood in its mouth.", "It was smelled for miles."]
  }
}

pub fn compose(seed: Seed, grade: Grade) -> Chronicle {
  claim result.seed == seed and result.puzzle.draft.grade == grade
  claim maker.is_about(result.puzzle.draft, result.realm)

  // Each checked fact has its scrap, in the same place, and there are no others.
  claim result.scraps.size == result.puzzle.draft.facts.size
  claim every at, fact in result.puzzle.draft.facts {
    any style: Style {
      result.scraps[at].sentence == wording.sentence(result.realm, fact, style)
    }
  }

  // What a seed makes can't depend on a draw that a later release of Stet may change.
  claim random.Rng.between never called and random.Rng.chance never called
  claim random.Rng.choice never called

  // Each grade has its own stream, so that an easy key gives away nothing about a hard sheet.
  var rng = random.stream(seed, Int(grade))
  (realm, fair) = maker.make(edit rng, grade)
  draft = fair.draft

  // Nothing about a scrap's looks depends on whether it's the culprit.
  styles = draft.facts.map(_ => Style {
    is_turned: chance(edit rng, 0.5),
    names_death: chance(edit rng, 0.5),
  })

  cited = rng.sample(sources, draft.facts.size)
  var scraps = List<Scrap>()
  for at, fact in draft.facts {
    unused = asides_for(topic(realm, fact, styles[at]))
      .filter(aside => scraps.all(scrap => scrap.aside != aside))
    scraps.push(Scrap {
      letter: "{Char(u8(Int('A') + at))}",
      sentence: wording.sentence(realm, fact, styles[at]),
      aside: if unused.is_empty() { none } else { pick(edit rng, unused) },
      source: cited[at],
    })
  }

  correction = wording.sentence(realm, draft.correction, styles[draft.culprit])
  Chronicle { seed, realm, puzzle: fair, scraps, correction }
}

// Returns the kind of thing that a scrap is about. Given two, it takes the rarer one.
fn topic(realm: Kingdom, fact: Fact, style: Style) -> Kind {
  date = match fact {
    :dated(date, _) | :during(date, _, _) => date
    :exactly(a, b, _) | :at_least(a, b, _) | :soon_after(a, b, _) | :before(a, b) => max(a, b)
  }

  wording.named_at(realm, date, style).kind
}

// These give the parts of the checked puzzle. Claims name its fields instead, so that a slip here
// couldn't change them too.
pub fn Chronicle.grade(self) -> Grade { @puzzle.draft.grade }
pub fn Chronicle.facts(self) -> [Fact] { @puzzle.draft.facts }
pub fn Chronicle.norms(self) -> [Fact] { @puzzle.draft.norms }
pub fn Chronicle.culprit(self) -> Size { @puzzle.draft.culprit }
pub fn Chronicle.corrected_fact(self) -> Fact { @puzzle.draft.correction }
pub fn Chronicle.truth(self) -> [Int] { @puzzle.draft.truth }
pub fn Chronicle.chains(self) -> [Chain] { @puzzle.draft.chains }

pub fn Chronicle.mistake(self) -> Scrap { @scraps[@culprit()] }

// Names the puzzle on its pages, well enough to make it again, as in "hard puzzle no. 7".
pub fn Chronicle.reference(self) -> Text { "{@grade().name} puzzle no. {@seed}" }

// Names it in a message, as in "hard no. 7".
pub fn Chronicle.label(self) -> Text { "{@grade().name} no. {@seed}" }

// What a pupil's sheet is drawn from. It leaves out the puzzle, which knows the culprit.
pub data Handout { realm: read Kingdom, scraps: [Scrap], reference: Text }

pub fn Chronicle.handout(self) -> Handout {
  Handout { realm: @realm, scraps: @scraps, reference: @reference() }
}
