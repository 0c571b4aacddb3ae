// Finds all the declarations that give an alignment, of which a cascade names only the first. A
// record's sources are the records, at any depth, whose own declarations give it its stricter one.

part proofs/ties

import graph
import ./measure { Comparison }
import ./origin { Origin, is_suspect }
import ./schema { RecordId }
import ./trace { Traced }

// Whether the field has the stricter of its record's two alignments.
fn sets_align(comparison: Comparison, id: RecordId, at: Size) -> Bool {
  claim result == has_stricter_align(comparison, id, at)

  (a, b) = (comparison.a.of(id), comparison.b.of(id))
  max(a.members[at].align, b.members[at].align) == max(a.layout.align, b.layout.align)
}

// Whether this declaration gives its own record the stricter alignment.
fn is_giver(comparison: Comparison, origin: Origin) -> Bool {
  claim result == gives_align(comparison, origin)

  fields = comparison.schema.records[origin.record].fields
  if origin.field is some(at) {
    return fields[at].element is not :record(_) and sets_align(comparison, origin.record, at)
  }

  for at in 0..fields.size {
    if sets_align(comparison, origin.record, at) { return false }
  }

  true
}

// The record's own declarations that give it the stricter alignment.
pub fn own_givers(comparison: Comparison, id: RecordId) -> List<Size?> {
  claim every field: Size? {
    result.has(field) == gives_align(comparison, Origin { record: id, field })
  }

  var givers = List<Size?>()
  for at in 0..comparison.schema.records[id].fields.size {
    if is_giver(comparison, Origin { record: id, field: at }) { givers.push(at) }
  }

  if is_giver(comparison, Origin { record: id, field: none }) { givers.push(none) }
  givers
}

// For each record, where to look next for its sources. It's among its own steps if it's one itself.
type Routes { comparison: ProofOnly<Comparison>, steps: SideTable<RecordId, Set<RecordId>> }
  claim @steps.items.size == @comparison.schema.records.size
  claim are_routes(@steps.items, @comparison)

fn Routes.new(comparison: Comparison) -> Routes {
  claim identical(result.comparison, comparison)

  var steps = SideTable<RecordId, Set<RecordId>>.new()
  for id: RecordId, _ in comparison.schema.records { steps.push(steps_from(comparison, id, steps)) }

  Routes { comparison: proof_only(comparison), steps }
}

fn steps_from(
  comparison: Comparison,
  id: RecordId,
  earlier: SideTable<RecordId, Set<RecordId>>,
) -> Set<RecordId> {
  proved require earlier.items.size == Int(id) and are_routes(earlier.items, comparison)
  claim are_steps(result, id, comparison)

  var steps = Set<RecordId>()
  if is_giver(comparison, Origin { record: id, field: none }) { steps.add(id) }
  for at, field in comparison.schema.records[id].fields {
    invariant every step in steps { step <= id }
    invariant every source: RecordId {
      leads_to(steps, id, source, comparison)
        == ((source == id and gives_align(comparison, Origin { record: id, field: none }))
          or any done in 0..at { comes_through(comparison, id, done, source) })
    }

    if not sets_align(comparison, id, at) { continue }

    // A record with only one step is passed over, or each search would repeat a deep chain of them.
    steps.add(match field.element {
      :record(inner) => if earlier[inner].size == 1 { earlier[inner].keys()[0] } else { inner }
      else => id
    })
  }

  prove every source: RecordId {
    is_source(comparison, source, id)
      == ((source == id and gives_align(comparison, Origin { record: id, field: none }))
        or any at in 0..comparison.schema.records[id].fields.size {
          comes_through(comparison, id, at, source)
        })
  } by {
    sources_come_through_fields(comparison, id, source)
  }

  steps
}

fn Routes.sources(self, records: [RecordId]) -> List<RecordId> {
  proved require every record in records { Int(record) < @steps.items.size }
  claim every source: RecordId {
    result.has(source) == any record in records { is_source(@comparison, source, record) }
  }

  reached = graph.reachable(records, record => @steps[record].keys())
  prove every source: RecordId {
    every record in records {
      if is_source(@comparison, source, record) {
        reached.has(source) and @steps.items.get(Int(source)) is some(steps) and steps.has(source)
      }
    }
  } by {
    closed_set_has_sources(@steps.items, @comparison, reached, record, source)
  }

  proof search_finds_sources(@steps.items, @comparison, reached.keys(), records, reached.size)
  reached.keys().filter(record => @steps[record].has(record))
}

// For each record with a cascade, those whose alignments start or add to any of them.
fn realigned_by_site(cascades: [Traced]) -> Map<RecordId, List<RecordId>> {
  claim every site: RecordId {
    every record: RecordId {
      is_listed(result, site, record) == is_realigned_at(cascades, record, site)
    }
  }

  var realigned = Map<RecordId, List<RecordId>>()
  for at, traced in cascades {
    invariant every site: RecordId {
      every record: RecordId {
        is_listed(realigned, site, record) == is_realigned_at(cascades[..at], record, site)
      }
    }

    realigned.get_or_insert(traced.record, []).extend(traced.realigned)
  }

  realigned
}

// For each source, the records with a cascade that its alignment starts or adds to.
pub fn sites_by_source(
  comparison: Comparison,
  cascades: [Traced],
) -> Map<RecordId, List<RecordId>> {
  proved require every traced in cascades { trace.is_blamed_fairly(traced, comparison) }
  claim every source: RecordId {
    every site: RecordId {
      is_listed(result, source, site) == is_source_at(comparison, cascades, source, site)
    }
  }

  routes = Routes.new(comparison)
  var sites = Map<RecordId, List<RecordId>>()
  realigned = realigned_by_site(cascades)
  for site, records in realigned {
    invariant every source: RecordId {
      every other: RecordId {
        is_listed(sites, source, other)
          == (not _rest.has(other) and is_source_at(comparison, cascades, source, other))
      }
    }

    spec before = sites
    prove every record in records { Int(record) < comparison.schema.records.size } by {
      prove is_listed(realigned, site, record)
    }

    found = routes.sources(records)
    for done, each in found {
      invariant every source: RecordId {
        every other: RecordId {
          is_listed(sites, source, other)
            == (is_listed(before, source, other) or (other == site and found[..done].has(source)))
        }
      }

      sites.get_or_insert(each, []).push(site)
    }
  }

  sites
}

// The record has this field, which on one platform is as strictly aligned as the record is on both.
spec fn has_stricter_align(comparison: Comparison, id: RecordId, at: Int) -> Bool {
  comparison.a.records.get(Int(id)) is some(a)
    and comparison.b.records.get(Int(id)) is some(b)
    and a.members.get(at) is some(on_a)
    and b.members.get(at) is some(on_b)
    and ((on_a.align >= a.layout.align and on_a.align >= b.layout.align)
      or (on_b.align >= a.layout.align and on_b.align >= b.layout.align))
}

// It's a scalar, a pointer or a bit-field with its record's stricter alignment, or else the
// `record_align` of a record in which no field has that alignment.
pub spec fn gives_align(comparison: Comparison, origin: Origin) -> Bool {
  record = comparison.schema.records.get(Int(origin.record)) else return false
  match origin.field {
    some(at) => record.fields.get(at) is some(field)
      and field.element is not :record(_)
      and has_stricter_align(comparison, origin.record, at)
    none => every at in 0..record.fields.size {
      not has_stricter_align(comparison, origin.record, at)
    }
  }
}

// A declaration of `source` gives this record its stricter alignment, at any depth.
pub spec fn is_source(comparison: Comparison, source: RecordId, id: RecordId) -> Bool {
  claim if result {
    source <= id and any field: Size? { gives_align(comparison, Origin { record: source, field }) }
  }

  decreases Int(id)

  record = comparison.schema.records.get(Int(id)) else return false
  (source == id and any field: Size? { gives_align(comparison, Origin { record: id, field }) })
    or any at, field in record.fields {
      has_stricter_align(comparison, id, at)
        and field.element is :record(held)
        and held < id
        and is_source(comparison, source, held)
    }
}

// The field has its record's stricter alignment, and is a declaration of `source` or gets that
// alignment from one.
spec fn comes_through(comparison: Comparison, id: RecordId, at: Int, source: RecordId) -> Bool {
  field = comparison.schema.records.get(Int(id))?.fields.get(at) else return false
  has_stricter_align(comparison, id, at) and match field.element {
    :record(held) => held < id and is_source(comparison, source, held)
    else => source == id
  }
}

spec fn is_realigned_at(cascades: [Traced], record: RecordId, site: RecordId) -> Bool {
  any traced in cascades { traced.record == site and traced.realigned.has(record) }
}

// A declaration of `source` gives an alignment that starts or adds to a cascade in `site`.
pub spec fn is_source_at(
  comparison: Comparison,
  cascades: [Traced],
  source: RecordId,
  site: RecordId,
) -> Bool {
  any record: RecordId {
    is_realigned_at(cascades, record, site) and is_source(comparison, source, record)
  }
}

pub spec fn is_listed(lists: Map<RecordId, List<RecordId>>, key: RecordId, item: RecordId) -> Bool {
  lists.get(key) is some(items) and items.has(item)
}

spec fn leads_to(
  steps: Set<RecordId>,
  id: RecordId,
  source: RecordId,
  comparison: Comparison,
) -> Bool {
  (source == id and steps.has(id))
    or any step in steps { step < id and is_source(comparison, source, step) }
}

// The steps lead inwards, to all the record's sources and to no others.
spec fn are_steps(steps: Set<RecordId>, id: RecordId, comparison: Comparison) -> Bool {
  (every step in steps { step <= id }) and every source: RecordId {
    leads_to(steps, id, source, comparison) == is_source(comparison, source, id)
  }
}

spec fn are_routes(routes: [Set<RecordId>], comparison: Comparison) -> Bool {
  every id: RecordId {
    if routes.get(Int(id)) is some(steps) { are_steps(steps, id, comparison) }
  }
}
