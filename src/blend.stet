// How much of each ingredient a premix holds, however it's weighed. Whatever asks whether two
// premixes are the same compares their blends.

// An ingredient, and its milligrams.
pub type Portion = (Text, Int)

// The portions are in order, so that the same weights make equal blends.
pub type Blend { pub readonly portions: List<Portion> }
  claim @portions.strictly_sorted((a, b) => a < b)

pub fn Blend.new(take portions: List<Portion>) -> Blend {
  claim have_same_portions(result.portions, old portions)

  portions.sort()
  portions.dedup()
  Blend { portions }
}

pub spec fn have_same_portions(ours: [Portion], theirs: [Portion]) -> Bool {
  (every portion in ours { theirs.has(portion) }) and every portion in theirs { ours.has(portion) }
}

pub proof fn equal_if_same_portions(one: Blend, other: Blend) {
  claim (one == other) == have_same_portions(one.portions, other.portions)

  if have_same_portions(one.portions, other.portions) {
    same_members_sorted(one.portions, other.portions, (a, b) => a < b)
  }
}
