// Invents a case, to try wording on combinations that nobody thought of.
import random
import ./findings { Case, Finding, Sides }
import ./outline { Outline, root }

const not_normal: List<Finding> = [:abnormal("a cyst"), :abnormal("a mass"), :unseen, :unreviewed]
const max_not_normal = 3

// Most of a real study is normal, so only a few structures are anything else.
pub fn case(outline: Outline, seed: Int) -> Case {
  var rng = random.new(seed), invented = Case("Random")
  invented.mark(outline, root, :both, :normal)
  structures = outline.structures(root)
  for _ in 0..=rng.below(max_not_normal) {
    at = structures[rng.below(structures.size)]
    sides = Sides.all[rng.below(Sides.all.size)]
    invented.set(outline, at, sides, not_normal[rng.below(not_normal.size)])
  }

  invented
}
