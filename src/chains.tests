import ./facts { find_timeline }

const truth: List<Int> = [0, 400, 410, 420, 425]

// The first is false, since date 2 is really 10 years after date 1.
const triangle: List<Fact> = [:exactly(1, 2, 14), :dated(1, 400), :dated(2, 410)]

fn clash_in(facts: [Fact]) -> Chain { find_clashes(facts, 0, truth)[0] }

// Returns how many years too late the chain comes back.
pub fn excess(chain: Chain) -> Int { chain.steps.sum(step => step.bound.least) }

test "one chain leaves all of its scraps under suspicion" {
  clashes = find_clashes(triangle, 0, truth)
  expect clashes.map(chain => chain.scraps()) == [[0, 2, 1]]
  expect excess(clashes[0]) == 4 and clashes[0].is_clash(triangle)
  expect suspects(clashes, 3) == [0, 1, 2]
}

test "a second chain clears the others" {
  more = triangle + [:exactly(1, 3, 20), :exactly(2, 3, 10)]
  expect suspects(find_clashes(more, 0, truth), 5) == [0]
}

test "a loose statement only clashes if it leaves too little room" {
  gap = each(13, 14)
  expect find_clashes([:exactly(1, 2, 14), :soon_after(1, 2, gap)], 0, truth).size == 14 - gap
}

test "a chain can begin at any of its dates" {
  chain = clash_in(triangle).starting_at(0)
  expect chain.scraps() == [1, 0, 2] and chain.is_clash(triangle)
}

test "a chain is no clash if it's empty, has a gap, misquotes a scrap or comes back in time" {
  chain = clash_in(triangle)
  expect not Chain { steps: [] }.is_clash(triangle)
  skipped = each(0..3)
  expect not Chain { steps: chain.steps[..skipped] + chain.steps[skipped + 1..] }.is_clash(triangle)
  expect not chain.is_clash([:exactly(1, 2, 10), :dated(1, 400), :dated(2, 410)])
  expect not chain.is_clash(triangle[..2])

  there_and_back = triangle[1].bounds().map(bound => Step { scrap: 1, bound })
  expect not Chain { steps: there_and_back }.is_clash(triangle)
}

type SmallDate = Int where 0 <= it <= 4
type Spare = Int where 0 <= it <= 5

test "the suspects are the scraps whose removal lets the rest agree" (
  drawn: List<(SmallDate, SmallDate, Spare, Bool)>,
) {
  var all: List<Fact> = [:exactly(1, 2, 14)]
  for (a, b, spare, is_exact) in drawn.first_items(8) {
    gap = truth[b] - truth[a]
    all.push(if is_exact { :exactly(a, b, gap) } else { :at_least(a, b, gap - spare) })
  }

  clashes = find_clashes(all, 0, truth)
  expect clashes.all(chain => chain.is_clash(all))
  for scrap in 0..all.size {
    can_be_blamed = find_timeline(all[..scrap] + all[scrap + 1..], truth.size) is not none
    expect suspects(clashes, all.size).has(scrap) == can_be_blamed
  }
}
