// Decides which declarations are at fault, and where. One is at fault if it's misread wherever it
// lies, if a cascade names it, or if it gives an alignment that starts a cascade or adds to one.

import ./alignment { Alignments }
import ./measure { Comparison }
import ./origin { Origin }
import ./platform { Scalar }
import ./schema { Field, RecordId }
import ./trace { Traced }

// Each of these declarations of `record` does harm that first shows in each of the `sites`. As in
// an Origin, a field of none is the record's own alignment. They're lists because thousands of
// declarations may tie for an alignment that does harm in thousands of records.
pub data Harm { record: RecordId, fields: List<Size?>, sites: List<RecordId> }
  where fields.size > 0 and sites.size > 0

pub fn find(alignments: Alignments, cascades: [Traced]) -> List<Harm> {
  claim every origin: Origin {
    every site: RecordId {
      is_listed(result, origin, site) == harms(alignments.comparison, cascades, origin, site)
    }
  }

  misread_fields(alignments.comparison)
    + named_origins(cascades)
    + harmful_givers(alignments, cascades)
}

pub fn is_pointer(a: Scalar, b: Scalar) -> Bool {
  a.meaning.kind is :pointer or b.meaning.kind is :pointer
}

// Whether a field is misread wherever it lies. A different alignment isn't enough, since it does
// harm only through a cascade. The same goes for the size of a bit-field's type.
fn is_misread(comparison: Comparison, field: Field) -> Bool {
  (a, b) = comparison.scalars(field) else return false
  is_resized = field.written.width is none and a.footprint.size != b.footprint.size
  is_resized or a.meaning != b.meaning or is_pointer(a, b)
}

fn misread_fields(comparison: Comparison) -> List<Harm> {
  claim every origin: Origin {
    every site: RecordId {
      is_listed(result, origin, site)
        == (site == origin.record and loses_values(comparison, origin))
    }
  }

  var found = List<Harm>()
  for id: RecordId, record in comparison.schema.records {
    invariant every origin: Origin {
      every site: RecordId {
        is_listed(found, origin, site)
          == (site == origin.record and Int(site) < Int(id) and loses_values(comparison, origin))
      }
    }

    var fields = List<Size?>()
    for at, field in record.fields {
      invariant every each: Size? {
        fields.has(each)
          == (each is some(done)
            and done < at
            and loses_values(comparison, Origin { record: id, field: each }))
      }

      if is_misread(comparison, field) { fields.push(at) }
    }

    if not fields.is_empty() { found.push(Harm { record: id, fields, sites: [id] }) }
  }

  found
}

fn named_origins(cascades: [Traced]) -> List<Harm> {
  claim every origin: Origin {
    every site: RecordId {
      is_listed(result, origin, site) == is_named(cascades, origin, site)
    }
  }

  var sites_by_origin = Map<Origin, List<RecordId>>()
  for at, traced in cascades {
    for done, named in traced.origins {
      invariant every origin: Origin {
        every site: RecordId {
          is_paired(sites_by_origin, origin, site)
            == (is_named(cascades[..at], origin, site)
              or (site == traced.record and traced.origins[..done].has(origin)))
        }
      }

      sites_by_origin.get_or_insert(named, []).push(traced.record)
    }
  }

  sites_by_origin.map((origin, sites) => Harm {
    record: origin.record,
    fields: [origin.field],
    sites,
  })
}

// Returns a Harm for each record that declares givers of a harmful alignment.
fn harmful_givers(alignments: Alignments, cascades: [Traced]) -> List<Harm> {
  claim every origin: Origin {
    every site: RecordId {
      is_listed(result, origin, site)
        == is_harmful_giver(alignments.comparison, cascades, origin, site)
    }
  }

  var sites_by_declarer = Map<RecordId, List<RecordId>>()
  aligns = harmful_aligns_by_site(cascades)
  for site, records in aligns {
    invariant every origin: Origin {
      every other: RecordId {
        (is_paired(sites_by_declarer, origin.record, other)
            and alignment.is_own_giver(alignments.comparison, origin))
          == (not _rest.has(other)
            and is_harmful_giver(alignments.comparison, cascades, origin, other))
      }
    }

    spec before = sites_by_declarer
    declarers = alignments.declarers(records)
    for done, declarer in declarers {
      invariant every record: RecordId {
        every other: RecordId {
          is_paired(sites_by_declarer, record, other)
            == (is_paired(before, record, other)
              or (other == site and declarers[..done].has(record)))
        }
      }

      sites_by_declarer.get_or_insert(declarer, []).push(site)
    }
  }

  sites_by_declarer.map((record, sites) => Harm {
    record,
    fields: alignments.own_givers(record),
    sites,
  })
}

// Joins the harmful alignments of each record's cascades, so that one search serves them all.
fn harmful_aligns_by_site(cascades: [Traced]) -> Map<RecordId, List<RecordId>> {
  claim every site: RecordId {
    every record: RecordId {
      is_paired(result, site, record) == is_harmful_align(cascades, record, site)
    }
  }

  var aligns = Map<RecordId, List<RecordId>>()
  for at, traced in cascades {
    invariant every site: RecordId {
      every record: RecordId {
        is_paired(aligns, site, record) == is_harmful_align(cascades[..at], record, site)
      }
    }

    if traced.harmful_aligns.is_empty() { continue }
    aligns.get_or_insert(traced.record, []).extend(traced.harmful_aligns)
  }

  aligns
}

spec fn is_paired<K: Key>(lists: Map<K, List<RecordId>>, key: K, item: RecordId) -> Bool {
  lists.get(key) is some(items) and items.has(item)
}

pub spec fn is_listed(found: [Harm], origin: Origin, site: RecordId) -> Bool {
  any harm in found {
    harm.record == origin.record and harm.fields.has(origin.field) and harm.sites.has(site)
  }
}

// The field holds scalars whose size and meaning are the same on both platforms, and aren't
// addresses, or else it holds records. A bit-field's size is its width, whatever its type's is.
pub spec fn keeps_its_values(comparison: Comparison, field: Field) -> Bool {
  if field.element is :record(_) { return true }
  field.element is not :pointer
    and measure.supplied(comparison.a.platform, field.element) is some(a)
    and measure.supplied(comparison.b.platform, field.element) is some(b)
    and (field.written.width is not none or a.footprint.size == b.footprint.size)
    and a.meaning == b.meaning
    and a.meaning.kind is not :pointer
}

spec fn loses_values(comparison: Comparison, origin: Origin) -> Bool {
  comparison.schema.records.get(Int(origin.record)) is some(record)
    and origin.field is some(at)
    and record.fields.get(at) is some(field)
    and not keeps_its_values(comparison, field)
}

spec fn is_named(cascades: [Traced], origin: Origin, site: RecordId) -> Bool {
  any traced in cascades { traced.record == site and traced.origins.has(origin) }
}

// The record's stricter alignment starts or adds to a cascade in `site`.
spec fn is_harmful_align(cascades: [Traced], record: RecordId, site: RecordId) -> Bool {
  any traced in cascades { traced.record == site and traced.harmful_aligns.has(record) }
}

// It gives an alignment that starts or adds to a cascade in `site`.
spec fn is_harmful_giver(
  comparison: Comparison,
  cascades: [Traced],
  origin: Origin,
  site: RecordId,
) -> Bool {
  any record: RecordId {
    is_harmful_align(cascades, record, site) and alignment.is_giver(comparison, origin, record)
  }
}

pub spec fn harms(
  comparison: Comparison,
  cascades: [Traced],
  origin: Origin,
  site: RecordId,
) -> Bool {
  (site == origin.record and loses_values(comparison, origin))
    or is_named(cascades, origin, site)
    or is_harmful_giver(comparison, cascades, origin, site)
}
