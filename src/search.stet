// Finds what each number of trees buys, by trying every choice. Nothing less would do, since two
// groves may only help when both are cut.
import parallel
import ./choices { Choice }
import ./ranking { Score }
import ./woods { Grove }

// A choice, the number of trees that it cuts, and the site's score once they're gone.
pub data Step { cut: Choice, trees: Size, score: Score }

fn trees_in(cut: Choice, groves: [Grove]) -> Size {
  var trees = 0
  for index, grove in groves {
    if cut.has(index) { trees += grove.trees }
  }

  trees
}

// Returns a step for cutting nothing, and one for each number of trees up to `budget` whose best
// choice beats all those with fewer. So the last is the best of all.
pub fn steps(groves: [Grove], budget: Size, score_after: pure fn(Choice) -> Score) -> List<Step> {
  allowed = choices.all(groves.size).filter(cut => trees_in(cut, groves) <= budget)
  tried = parallel.map(allowed, cut => {
    Step { cut, trees: trees_in(cut, groves), score: score_after(cut) }
  })

  var found = List<Step>()
  for step in tried.sorted_by(step => (step.trees, step.score.sort_key(), step.cut.sort_key())) {
    if found.last() is some(best) and best.score.sort_key() <= step.score.sort_key() { continue }
    found.push(step)
  }

  found
}
