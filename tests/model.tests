// A slow, plain catalog, written from the spec. It borrows the package's ids, but none of its
// logic.

import tables { Gap, LinkId, OnDelete, RecordId, Reference }

pub data Row { table: Text, cents: Int }
pub data Rule { from_table: Text, on_delete: OnDelete, is_required: Bool = false }

pub data Model {
  rows: Map<RecordId, Row> = Map(),
  rules: Map<LinkId, Rule> = Map(),
  references: List<Reference> = [],
  is_in_transaction: Bool = false,
}

// Whether no link dangles, is set twice, or is required but absent outside a transaction. An edit
// is allowed if it keeps this true.
pub fn Model.is_valid(self) -> Bool {
  @references.all(it => @rows.has(it.referrer) and @rows.has(it.target))
    and @rules.all((link, rule) => not (rule.is_required and rule.on_delete == :clear))
    and @rules.all((link, _) => @rows.all((record, _) => @target_count(link, record) <= 1))
    and (@is_in_transaction or @gaps().is_empty())
}

fn Model.target_count(self, link: LinkId, record: RecordId) -> Int {
  @references.count(it => it.link == link and it.referrer == record)
}

// Both maps keep the order that their entries were added in.
pub fn Model.gaps(self) -> List<Gap> {
  var gaps = List<Gap>()
  for link, rule in @rules {
    for record, row in @rows {
      if rule.is_required and rule.from_table == row.table and @target_count(link, record) == 0 {
        gaps.push(Gap { record, link })
      }
    }
  }

  gaps
}

pub fn Model.clear(edit self, link: LinkId, referrer: RecordId) {
  @references.retain(it => it.link != link or it.referrer != referrer)
}

// Returns each record that the deletion reaches, with the fewest cascades that lead to it.
pub fn Model.doomed(self, roots: [RecordId]) -> Map<RecordId, Int> {
  var distances = Map.of(roots, root => (root, 0))
  for distance in 0..@rows.size {
    for it in @references {
      if @rules[it.link].on_delete == :cascade and distances.get(it.target) == distance {
        _ = distances.get_or_insert(it.referrer, distance + 1)
      }
    }
  }

  distances
}

// Returns the references that have this rule, and go from a survivor to a doomed record.
pub fn Model.broken(self, doomed: Map<RecordId, Int>, on_delete: OnDelete) -> List<Reference> {
  @references.filter(it => {
    @rules[it.link].on_delete == on_delete and doomed.has(it.target) and not doomed.has(it.referrer)
  })
}

pub fn Model.delete(edit self, roots: [RecordId], is_forced: Bool) {
  doomed = @doomed(roots)
  var cleared = @broken(doomed, :clear)
  if is_forced { cleared.append(@broken(doomed, :block)) }
  @rows.retain((record, _) => not doomed.has(record))
  @references.retain(it => not doomed.has(it.referrer) and not cleared.has(it))
}
