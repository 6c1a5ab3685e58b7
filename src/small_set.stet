// A set of small numbers, in one word, so that a search can try many of them quickly.
// Without `inline`, a development build takes several times as long for the hardest fix. README.md
// says how long that takes today.

// A slot is one bit of the word.
pub const slot_count = 32

pub type Slot = Int where 0 <= it < slot_count

pub type SmallSet { word: u32 }

pub spec fn SmallSet.has(self, slot: Int) -> Bool {
  opaque
  has_bit32(@word, slot)
}

pub spec fn SmallSet.is_within(self, other: SmallSet) -> Bool {
  every slot in 0..slot_count {
    if @has(slot) { other.has(slot) }
  }
}

pub spec fn SmallSet.size(self) -> Int {
  claim 0 <= result <= slot_count

  range_list(0, slot_count).count(slot => @has(slot))
}

pub proof fn more_is_larger(set: SmallSet, more: SmallSet, added: Slot) {
  require set.is_within(more), more.has(added), not set.has(added)
  claim set.size() < more.size()
}

pub inline fn SmallSet.empty() -> SmallSet {
  claim every n in 0..slot_count { not result.has(n) }

  SmallSet { word: 0 }
}

pub inline fn SmallSet.of(slot: Slot) -> SmallSet {
  claim every n in 0..slot_count { result.has(n) == (n == slot) }

  SmallSet { word: u32(1) << slot }
}

pub fn SmallSet.of_flags(flags: [Bool]) -> SmallSet {
  require flags.size <= slot_count
  claim every n in 0..slot_count { result.has(n) == (n < flags.size and flags[n]) }

  var set = SmallSet.empty()
  for slot, flag in flags {
    if flag { set = set.union(SmallSet.of(slot)) }
  }

  set
}

pub inline fn SmallSet.is_empty(self) -> Bool {
  claim result == every n in 0..slot_count { not @has(n) }

  @word == 0
}

pub inline fn SmallSet.first(self) -> Slot? {
  claim if result is some(slot) {
    @has(slot)
  } else {
    every n in 0..slot_count { not @has(n) }
  }

  Slot.of(@word.trailing_zeros())
}

pub inline fn SmallSet.pop_first(edit self) -> Slot? {
  claim if result is some(slot) {
    (old self).has(slot)
  } else {
    every n in 0..slot_count { not (old self).has(n) }
  }

  claim every n in 0..slot_count { @has(n) == ((old self).has(n) and result != n) }

  slot = try @first()
  @word &= @word - 1
  slot
}

pub fn SmallSet.list(self) -> List<Slot> {
  claim every slot in result { @has(slot) }

  var rest = self, slots = List<Slot>()
  while rest.pop_first() is some(slot) {
    invariant rest.is_within(self) and every done in slots { @has(done) }

    slots.push(slot)
  }

  slots
}

pub inline fn SmallSet.union(self, other: SmallSet) -> SmallSet {
  claim every n in 0..slot_count { result.has(n) == (@has(n) or other.has(n)) }

  SmallSet { word: @word | other.word }
}

pub inline fn SmallSet.intersection(self, other: SmallSet) -> SmallSet {
  claim every n in 0..slot_count { result.has(n) == (@has(n) and other.has(n)) }

  SmallSet { word: @word & other.word }
}

pub inline fn SmallSet.complement(self) -> SmallSet {
  claim every n in 0..slot_count { result.has(n) == not @has(n) }

  SmallSet { word: ~@word }
}

pub inline fn SmallSet.without(self, other: SmallSet) -> SmallSet {
  claim every n in 0..slot_count { result.has(n) == (@has(n) and not other.has(n)) }

  @intersection(other.complement())
}

pub inline fn SmallSet.has_any(self, other: SmallSet) -> Bool {
  claim result == any n in 0..slot_count { @has(n) and other.has(n) }

  not @intersection(other).is_empty()
}
