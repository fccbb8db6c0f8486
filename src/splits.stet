// Which bags the agent split from which, whatever bags.csv says of them now.

// Each part is a list of tags, and each bag in it was split from each bag in the other parts.
pub data Split { parts: List<List<Text>> }

// Returns each two of the parts, once.
pub fn Split.pairs(self) -> List<(List<Text>, List<Text>)> {
  var pairs = List<(List<Text>, List<Text>)>()
  for at, later in @parts {
    for earlier in @parts[..at] { pairs.push((earlier, later)) }
  }

  pairs
}

// Returns the splits between bags that no longer have one owner, which the next plan's groups won't
// show. Two bags that have both left bags.csv are forgotten, since their tags may be used again.
// `owners` has today's passenger for each tag.
pub fn scattered(splits: [Split], owners: Map<Text, Size>) -> List<Split> {
  var found = List<Split>()
  for (left, right) in splits.flat_map(split => split.pairs()) {
    for left_owner, left_tags in left.group_by(tag => owners.get(tag)) {
      for right_owner, right_tags in right.group_by(tag => owners.get(tag)) {
        if left_owner != right_owner { found.push(Split { parts: [left_tags, right_tags] }) }
      }
    }
  }

  found
}

// Some splits, arranged to be looked up. `part_of[tag][split]` is the part that a bag was in.
pub type SplitIndex { part_of: Map<Text, Map<Size, Size>> }

pub fn SplitIndex.new(splits: [Split]) -> SplitIndex {
  var part_of = Map<Text, Map<Size, Size>>()
  for at, split in splits {
    for part, tags in split.parts {
      for tag in tags { part_of.get_or_insert(tag, Map())[at] = part }
    }
  }

  SplitIndex { part_of }
}

// Returns whether any of these bags was split from any of those.
pub fn SplitIndex.divides(self, these: [Text], those: [Text]) -> Bool {
  these.any(
    tag => @part_of.get(tag) is some(parts) and parts.any((split, part) => {
      those.any(other => @part_of.get(other)?.get(split) is some(its_part) and its_part != part)
    })
  )
}

// Returns whether it divides any two of these lists of tags.
pub fn SplitIndex.divides_any(self, lists: [List<Text>]) -> Bool {
  for at, tags in lists {
    if lists[..at].any(others => @divides(tags, others)) { return true }
  }

  false
}

test "a split divides just its own parts" {
  index = SplitIndex.new([Split { parts: [["A", "B"], ["C"]] }, Split { parts: [["D"], ["A"]] }])
  expect index.divides(["C"], ["B"]) and index.divides(["E", "A"], ["D"])
  expect not index.divides(["A"], ["B"]) and not index.divides(["B", "C", "E"], ["D"])
}
