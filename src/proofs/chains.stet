// Where a chain is after each of its pointers. The proof of the search follows it in these terms.
part of chains

// The last pointer that was read, or before any, the base of its module.
pub spec fn Chain.base_after(self, snapshot: Snapshot, count: Int) -> u64 {
  decreases max(count, 0)

  if count <= 0 { return snapshot.module_named(@module_name)?.base else 0 }
  snapshot.word_at(@base_after(snapshot, count - 1) + @step(count - 1))
}

pub spec fn Chain.address_after(self, snapshot: Snapshot, count: Int) -> Int {
  @base_after(snapshot, count) + @step(count)
}

// Whether there's a pointer for it to read after `count` others.
pub spec fn Chain.goes_on(self, snapshot: Snapshot, count: Int) -> Bool {
  snapshot.is_slot(@address_after(snapshot, count))
    and @base_after(snapshot, count + 1) != 0
    and snapshot.captures(@base_after(snapshot, count + 1))
}

// This is `reaches`, a pointer at a time.
pub spec fn Chain.walks_to(self, snapshot: Snapshot, end: u64) -> Bool {
  snapshot.module_named(@module_name) is some(module)
    and spans.cover(module.spans, @root)
    and (every count in 0..@offsets.size { @goes_on(snapshot, count) })
    and @address_after(snapshot, @offsets.size) == end
}

pub proof fn reaching_is_walking(chain: Chain, snapshot: Snapshot, end: u64) {
  require chain.reaches(snapshot, end)
  claim chain.walks_to(snapshot, end)

  if snapshot.module_named(chain.module_name) is some(module) {
    walk_first(chain, snapshot, module.base + u64(chain.root), chain.offsets.size, end)
  }
}

proof fn walk_first(chain: Chain, snapshot: Snapshot, start: u64, count: Int, end: u64) {
  require 0 <= count <= chain.offsets.size and start == chain.address_after(snapshot, 0)
  require leads(snapshot, start, chain.offsets[..count], end)
  claim chain.address_after(snapshot, count) == end
  claim every done in 0..count { chain.goes_on(snapshot, done) }
  decreases count

  if count > 0 {
    prove every address: u64 {
      if leads(snapshot, start, chain.offsets[..count - 1], address)
          and snapshot.holds_pointer(address, end - chain.step(count)) {
        chain.address_after(snapshot, count) == end
          and every done in 0..count { chain.goes_on(snapshot, done) }
      }
    } by {
      walk_first(chain, snapshot, start, count - 1, address)
      snapshots.pointer_is_word(snapshot, address, end - chain.step(count))
    }
  }
}

pub proof fn ranks_are_ordered(a: Chain, b: Chain, c: Chain) {
  require a.ranks_above(b) and b.ranks_above(c)
  claim a.ranks_above(c)
}

// The sum of the offsets that it has yet to add, after `count` pointers.
pub spec fn Chain.sum_after(self, count: Int) -> Int {
  claim 0 <= result <= 0xffff_ffff * @offsets.size

  @offsets[(count - 1).clamp(0, @offsets.size)..].sum()
}

pub spec fn Chain.walks_in_all(self, runs: [Run]) -> Bool {
  every run in runs { @walks_to(run.snapshot, run.marked) }
}

// There's only one way to list the same chains, best first.
pub proof fn listings_agree(a: [Chain], b: [Chain]) {
  require is_best_first(a), is_best_first(b)
  require every chain: Chain { a.has(chain) == b.has(chain) }
  claim a == b

  same_members_sorted(a, b, (first, second) => first.comes_before(second))
}
