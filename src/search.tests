import random

fn groves_of(sizes: [Size]) -> List<Grove> {
  List.filled_by(sizes.size, entry => Grove { entry, trees: sizes[entry] })
}

// The steps for scores that are made up.
fn steps_by(groves: [Grove], budget: Size, score_after: fn(Choice) -> Score) -> List<Step> {
  worthwhile(allowed_choices(groves, budget).map(cut => {
    Step { cut, trees: trees_in(cut, groves), score: score_after(cut) }
  }))
}

// The entries of each step. `warning_after` is given a choice's entries.
fn cuts_for(sizes: [Size], budget: Size, warning_after: fn([Size]) -> Size) -> List<List<Size>> {
  groves = groves_of(sizes)
  found = steps_by(groves, budget, cut => {
    Score { outbound: warning_after(woods.entries_in(cut, groves)), inbound: 0 }
  })

  found.map(step => woods.entries_in(step.cut, groves))
}

test "with no groves or no budget, the only step is to cut nothing" {
  expect cuts_for([], 5, cut => cut.size) == [[]]
  expect cuts_for([1, 1], 0, cut => cut.size) == [[]]
}

test "two groves that only help together beat the best single one" {
  expect cuts_for([1, 1, 1], 2, cut => if cut == [1, 2] { 9 } else { Int(cut.has(0)) })
    == [[], [0], [1, 2]]
}

test "a tie goes to fewer trees, and then to the earliest entry that the other lacks" {
  expect cuts_for([3, 1, 1], 9, cut => Int(cut == [0] or cut == [1, 2])) == [[], [1, 2]]
  expect cuts_for([1, 1, 1, 1], 9, cut => Int(cut == [1, 2] or cut == [0, 3])) == [[], [0, 3]]
  expect cuts_for([1, 1, 2], 9, cut => Int(cut == [2] or cut == [0, 1])) == [[], [0, 1]]
}

test "all sixteen groves can be cut" {
  expect cuts_for(List.filled(16, 1), 16, cut => cut.size / 16).map(cut => cut.size) == [0, 16]
}

fn is_better(one: Score, other: Score) -> Bool {
  (max(one.outbound, one.inbound), min(one.outbound, one.inbound))
    > (max(other.outbound, other.inbound), min(other.outbound, other.inbound))
}

fn is_preferred(one: Step, other: Step) -> Bool {
  if is_better(one.score, other.score) { return true }
  if is_better(other.score, one.score) { return false }
  if one.trees != other.trees { return one.trees < other.trees }
  for grove in 0..choices.max_groves {
    if one.cut.has(grove) != other.cut.has(grove) { return one.cut.has(grove) }
  }

  false
}

test "the steps are the plans for each budget in turn, whatever the scores" (
  seed: u64,
  budget: u8,
) {
  var rng = random.new(seed), every_step = List<Step>()
  groves = groves_of(List.filled_by(rng.between(0, 6), _ => rng.between(1, 3)))
  for bits in 0..(1 << groves.size) {
    trees = groves.sum(grove => grove.trees * ((bits >> grove.entry) & 1))
    score = Score { outbound: rng.between(0, 1 + trees), inbound: rng.between(0, 1 + trees) }
    every_step.push(Step { cut: Choice { bits: u16(bits) }, trees, score })
  }

  var plans = List<Step>()
  for limit in 0..=Int(budget) % 20 {
    var plan = every_step[0]
    for step in every_step {
      if step.trees <= limit and is_preferred(step, plan) { plan = step }
    }

    plans.push_unique(plan)
  }

  expect steps_by(groves, Int(budget) % 20, cut => every_step[cut.bits].score) == plans
}
