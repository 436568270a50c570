// Chains of dates that clash, which are the evidence against a false statement.
import ./facts { Bound, Date, Fact, distance, holds, obeys }

// One thing that a scrap says. `scrap` is an index into the puzzle's facts.
pub data Step { scrap: Size, bound: Bound }

// Steps that lead from a date back to the same date, but to a later year.
pub data Chain { steps: List<Step> }

pub fn Chain.relies_on(self, scrap: Size) -> Bool { @steps.any(step => step.scrap == scrap) }

// Returns each scrap that the chain relies on, once, in the order of its steps.
pub fn Chain.scraps(self) -> List<Size> { Set.of(@steps.map(step => step.scrap)).keys() }

// Whether the chain shows that its scraps can't all be true.
pub fn Chain.is_clash(self, facts: [Fact]) -> Bool {
  claim if result {
    every years: List<Int> {
      any step in @steps {
        step.scrap < facts.size and not holds(facts[step.scrap], years)
      }
    }
  }

  first = @steps.first() else return false
  var date = first.bound.from, elapsed = 0
  for at, step in @steps {
    // Any timeline that fits the scraps so far has `date` at least `elapsed` years after the start.
    invariant every years: List<Int> {
      distance(years, first.bound.from, date) >= elapsed or any done in @steps[..at] {
        done.scrap < facts.size and not holds(facts[done.scrap], years)
      }
    }

    fact = facts.get(step.scrap) else return false
    if step.bound.from != date or not fact.bounds().has(step.bound) { return false }
    date = step.bound.to
    elapsed += step.bound.least
  }

  date == first.bound.from and elapsed > 0
}

// Returns every clashing chain that visits no date twice. All the facts but the culprit have to be
// true of `truth`, so each such chain begins with a step of the culprit's.
pub fn find_clashes(facts: [Fact], culprit: Size, truth: [Int]) -> List<Chain> {
  var steps = List<Step>(), found = List<Chain>()
  for scrap, fact in facts {
    for bound in fact.bounds() { steps.push(Step { scrap, bound }) }
  }

  for step in steps {
    error = -step.bound.slack(truth)
    if step.scrap == culprit and error > 0 { close_chain([step], error, steps, truth, edit found) }
  }

  found
}

// Adds to `found` each way of leading `path` back to its start. A step that isn't tight explains
// away some of the error, and there's only a clash if some of it is left at the end.
fn close_chain(path: [Step], error: Int, steps: [Step], truth: [Int], edit found: List<Chain>) {
  date = path[path.size - 1].bound.to
  if date == path[0].bound.from {
    found.push(Chain { steps: copy path })
    return
  }

  for step in steps {
    if step.bound.from != date or path.any(done => done.bound.to == step.bound.to) { continue }
    left = error - step.bound.slack(truth)
    if left > 0 { close_chain(path + [step], left, steps, truth, edit found) }
  }
}

// Returns the scraps that could be blamed, since removing one of them would break every chain.
pub fn suspects(clashes: [Chain], scrap_count: Size) -> List<Size> {
  var found = List<Size>()
  for scrap in 0..scrap_count {
    if clashes.all(chain => chain.relies_on(scrap)) { found.push(scrap) }
  }

  found
}

// Returns the same chain, begun at `date` if it passes through it.
pub fn Chain.starting_at(self, date: Date) -> Chain {
  claim every step in result.steps { @relies_on(step.scrap) }

  at = @steps.find_where(step => step.bound.from == date) else return self
  Chain { steps: @steps[at..] + @steps[..at] }
}
