// A Map and a Set that give back their room as they empty.
//
// A plain one keeps the hash table of its largest size, and each copy of it gets a table as large.
// So use these for whatever a catalog keeps and removes from.

internal type ShrinkingMap<K: Key + Copy + Owned, V: Owned> {
  internal readonly entries: Map<K, V> = Map(),
  peak: Peak = Peak {},
}

internal fn ShrinkingMap.new() -> ShrinkingMap<K, V> { ShrinkingMap {} }

internal fn ShrinkingMap.has(self, key: K) -> Bool { @entries.has(key) }

internal fn ShrinkingMap.get(self, key: K) -> edit V? { @entries.get(key) }

internal fn ShrinkingMap.at(self, key: K) -> edit V { @entries[key] }

internal fn ShrinkingMap.get_or_insert(edit self, key: K, take value: V) -> edit V {
  @entries.get_or_insert(key, value)
}

internal fn ShrinkingMap.set(edit self, key: K, take value: V) { @entries[key] = value }

internal fn ShrinkingMap.swap_remove(edit self, key: K) -> ignorable V? {
  removed = @entries.swap_remove(key)
  if @peak.has_fallen_to(@entries.size) { @entries.shrink_to_fit() }
  removed
}

internal type ShrinkingSet<K: Key + Copy + Owned> {
  internal readonly members: Set<K> = Set(),
  peak: Peak = Peak {},
}

internal fn ShrinkingSet.new() -> ShrinkingSet<K> { ShrinkingSet {} }

internal fn ShrinkingSet.has(self, key: K) -> Bool { @members.has(key) }

internal fn ShrinkingSet.add(edit self, key: K) { @members.add(key) }

internal fn ShrinkingSet.extend(edit self, keys: [K]) { @members.extend(keys) }

internal fn ShrinkingSet.swap_remove(edit self, key: K) {
  @members.swap_remove(key)
  if @peak.has_fallen_to(@members.size) { @members.shrink_to_fit() }
}

// Keeps at most that many members, from the start of the set's order.
internal fn ShrinkingSet.truncate(edit self, count: Size) {
  claim @members.size == min(count, old @members.size)
  claim every at in 0..@members.size { @members.key_at(at) == (old @members).key_at(at) }

  while @members.size > count {
    decreases @members.size

    @swap_remove(@members.key_at(@members.size - 1))
  }
}

internal spec fn ShrinkingSet.has_in_first(self, count: Int, key: K) -> Bool {
  @members.position(key) is some(at) and at < count
}

// The largest size that a removal has left, since the last shrink.
type Peak { size: Size = 0 }

// Takes the size after a removal, and says whether it's time to shrink. That waits until three
// quarters have gone, so those removals pay for it, and a size that goes up and down by a little
// never causes one.
fn Peak.has_fallen_to(edit self, size: Size) -> Bool {
  is_due = @size > 4 * size + 16
  if is_due or size > @size { @size = size }
  is_due
}
