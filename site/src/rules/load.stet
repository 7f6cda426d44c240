// An amount of muck, in whole units. Fiber is wipes, hair and rag.
pub data Load { fat: Size = 0, fiber: Size = 0 }

pub fn Load.is_empty(self) -> Bool { @fat == 0 and @fiber == 0 }

pub fn Load.add(edit self, other: Load) {
  @fat += other.fat
  @fiber += other.fiber
}

// Removes as much of `wanted` as there is, and returns what it removed.
pub fn Load.remove(edit self, wanted: Load) -> Load {
  removed = Load { fat: min(@fat, wanted.fat), fiber: min(@fiber, wanted.fiber) }
  @fat -= removed.fat
  @fiber -= removed.fiber
  removed
}

pub fn Load.without(self, wanted: Load) -> Load {
  Load { fat: max(@fat - wanted.fat, 0), fiber: max(@fiber - wanted.fiber, 0) }
}
