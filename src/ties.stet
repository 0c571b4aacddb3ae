// Finds all the declarations that give an alignment, of which a cascade names only the first. A
// record's sources are the records, at any depth, whose own declarations give it its stricter one.

import graph
import ./measure { Comparison }
import ./schema { RecordId }
import ./trace { Origin, Traced }

// Whether the field has the stricter of its record's two alignments.
fn sets_align(comparison: Comparison, id: RecordId, at: Size) -> Bool {
  (a, b) = (comparison.a.of(id), comparison.b.of(id))
  max(a.members[at].align, b.members[at].align) == max(a.layout.align, b.layout.align)
}

// Whether this declaration gives its own record the stricter alignment.
pub fn is_giver(comparison: Comparison, origin: Origin) -> Bool {
  claim result == gives_align(comparison, origin)

  fields = comparison.schema.records[origin.record].fields
  if origin.field is some(at) {
    return fields[at].element is not :record(_) and sets_align(comparison, origin.record, at)
  }

  for at in 0..fields.size {
    if sets_align(comparison, origin.record, at) { return false }
  }

  true
}

// For each record, where to look next for its sources. It's among its own steps if it's one itself.
type Routes { comparison: ProofOnly<Comparison>, steps: SideTable<RecordId, Set<RecordId>> }

fn Routes.new(comparison: Comparison) -> Routes {
  var steps = SideTable<RecordId, Set<RecordId>>.new()
  for id: RecordId, _ in comparison.schema.records { steps.push(steps_from(comparison, id, steps)) }

  Routes { comparison: proof_only(comparison), steps }
}

fn steps_from(
  comparison: Comparison,
  id: RecordId,
  earlier: SideTable<RecordId, Set<RecordId>>,
) -> Set<RecordId> {
  var steps = Set<RecordId>()
  if is_giver(comparison, Origin { record: id, field: none }) { steps.add(id) }
  for at, field in comparison.schema.records[id].fields {
    if not sets_align(comparison, id, at) { continue }

    // A record with only one step is passed over, or each search would repeat a deep chain of them.
    steps.add(match field.element {
      :record(inner) => if earlier[inner].size == 1 { earlier[inner].keys()[0] } else { inner }
      else => id
    })
  }

  steps
}

fn Routes.sources(self, records: [RecordId]) -> List<RecordId> {
  reached = graph.reachable(records, record => @steps[record].keys())
  reached.keys().filter(record => @steps[record].has(record))
}

// For each source, the records with a cascade that its alignment starts or adds to.
pub fn sites_by_source(
  comparison: Comparison,
  cascades: [Traced],
) -> Map<RecordId, List<RecordId>> {
  // A record may have many cascades, and gets one search for them all.
  var realigned = Map<RecordId, List<RecordId>>()
  for traced in cascades {
    realigned.get_or_insert(traced.record, []).extend(traced.realigned)
  }

  routes = Routes.new(comparison)
  var sites = Map<RecordId, List<RecordId>>()
  for site, records in realigned {
    for source in routes.sources(records) { sites.get_or_insert(source, []).push(site) }
  }

  sites
}

// The record has this field, which is as strictly aligned as the record is on either platform.
spec fn is_strictest(comparison: Comparison, id: RecordId, at: Int) -> Bool {
  comparison.a.records.get(Int(id)) is some(a)
    and comparison.b.records.get(Int(id)) is some(b)
    and [a, b].any(placed => {
      placed.members.get(at) is some(member)
        and member.align >= a.layout.align
        and member.align >= b.layout.align
    })
}

// It's a scalar, a pointer or a bit-field with its record's stricter alignment, or else the
// `record_align` of a record in which no field has that alignment.
pub spec fn gives_align(comparison: Comparison, origin: Origin) -> Bool {
  record = comparison.schema.records.get(Int(origin.record)) else return false
  match origin.field {
    some(at) => record.fields.get(at) is some(field)
      and field.element is not :record(_)
      and is_strictest(comparison, origin.record, at)
    none => every at in 0..record.fields.size { not is_strictest(comparison, origin.record, at) }
  }
}
