// Finds what each number of trees buys, by trying every choice. Nothing less would do, since two
// groves may only help when both are cut.
import parallel
import ./choices { Choice, max_groves }
import ./ranking { Score, beats }
import ./woods { Grove, Outlook }

// A choice, the number of trees that it cuts, and the site's score once they're gone.
pub data Step { cut: Choice, trees: Size, score: Score }

pub spec fn trees_cut_by(cut: Choice, groves: [Grove]) -> Int {
  range_list(0, min(groves.size, max_groves))
    .sum(index => if cut.has(index) { groves[index].trees } else { 0 })
}

pub spec fn is_allowed(cut: Choice, groves: [Grove], budget: Int) -> Bool {
  cut.is_among(groves.size) and trees_cut_by(cut, groves) <= budget
}

fn trees_in(cut: Choice, groves: [Grove]) -> Size {
  require groves.size <= max_groves
  claim result == trees_cut_by(cut, groves)

  var trees = 0
  for index, grove in groves {
    if cut.has(index) { trees += grove.trees }
  }

  trees
}

// Whether each step cuts more trees than those before it, and beats them.
pub spec fn is_rising(steps: [Step]) -> Bool {
  every later in 0..steps.size, earlier in 0..later {
    steps[earlier].trees < steps[later].trees and beats(steps[later].score, steps[earlier].score)
  }
}

// Whether one of the steps does as well as this score, with no more trees.
pub spec fn can_match(steps: [Step], trees: Int, score: Score) -> Bool {
  any step in steps { step.trees <= trees and not beats(score, step.score) }
}

// Those that beat all the others with fewer trees, and are the best of those with as many.
fn worthwhile(tried: [Step]) -> List<Step> {
  claim every step in result { tried.has(step) }
  claim is_rising(result)
  claim every step in tried { can_match(result, step.trees, step.score) }

  sorted = tried.sorted_by(step => (step.trees, step.score.sort_key(), step.cut.sort_key()))
  var found = List<Step>()
  for index, step in sorted {
    invariant every kept in found { sorted[..index].has(kept) }
    invariant is_rising(found)
    invariant every earlier in sorted[..index] { can_match(found, earlier.trees, earlier.score) }

    if found.last() is some(best) and best.score.sort_key() <= step.score.sort_key() { continue }
    found.push(step)
  }

  found
}

fn allowed_choices(groves: [Grove], budget: Size) -> List<Choice> {
  require groves.size <= max_groves
  claim every cut: Choice { result.has(cut) == is_allowed(cut, groves, budget) }

  var allowed = List<Choice>()
  every_choice = choices.all(groves.size)
  for index, cut in every_choice {
    invariant every other: Choice {
      allowed.has(other)
        == (every_choice[..index].has(other) and trees_cut_by(other, groves) <= budget)
    }

    if trees_in(cut, groves) <= budget { allowed.push(cut) }
  }

  allowed
}

// Returns a step for cutting nothing, and one for each number of trees up to `budget` whose best
// choice beats all those with fewer. So the last is the best of all.
pub fn steps(groves: [Grove], budget: Size, outlook: Outlook) -> List<Step> {
  require groves.size <= max_groves
  claim result.size > 0 and result[0].trees == 0 and is_rising(result)
  claim every step in result {
    is_allowed(step.cut, groves, budget)
      and step.trees == trees_cut_by(step.cut, groves)
      and outlook.score_after(step.cut) returns _
      and step.score == outlook.score_after(step.cut)
  }

  claim every cut: Choice {
    if is_allowed(cut, groves, budget) {
      outlook.score_after(cut) returns _
        and can_match(result, trees_cut_by(cut, groves), outlook.score_after(cut))
    }
  }

  allowed = allowed_choices(groves, budget)
  prove is_allowed(Choice {}, groves, budget) and trees_cut_by(Choice {}, groves) == 0
  tried = parallel.map(allowed, cut => {
    Step { cut, trees: trees_in(cut, groves), score: outlook.score_after(cut) }
  })

  prove every index, step in tried {
    step.cut == allowed[index]
      and step.trees == trees_cut_by(step.cut, groves)
      and outlook.score_after(step.cut) returns _
      and step.score == outlook.score_after(step.cut)
  }

  // No allowed choice was left untried, so none can beat the steps that are kept.
  prove every cut in allowed {
    any step in tried { step.cut == cut }
  }

  worthwhile(tried)
}
