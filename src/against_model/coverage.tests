// The random worlds have each kind of case that the other tests here rely on.

import ../findings
import ../model/random_worlds { for_each_world }
import ../model/world { Type }
import ./helpers { comparison_of }

test "the worlds save each kind of type, and change each part of its meaning" {
  var seen = Set<Text>()
  for_each_world(world => {
    for field in world.records.filter(each => each.is_saved).flat_map(each => each.fields) {
      if field.is_record or field.target == 0 { continue }
      (a, b) = (world.a.types[field.target], world.b.types[field.target])
      if a == b and world.a.is_big != world.b.is_big { seen.add("reversed {a.kind}") }
      if a != b and a == Type { ..b, format: a.format } { seen.add("only the format") }
      if a.kind == "pointer" and b.kind != "pointer" { seen.add("a pointer on the first") }
      if a.kind != "pointer" and b.kind == "pointer" { seen.add("a pointer on the second") }
    }
  })

  expect seen.keys().sorted() == [
    "a pointer on the first",
    "a pointer on the second",
    "only the format",
    "reversed bytes",
    "reversed float",
    "reversed pointer",
    "reversed signed",
    "reversed unsigned",
  ]
}

test "the worlds have bit-fields that pass, that start cascades and that add to them" {
  var seen = Set<Text>()
  for_each_world(world => {
    comparison = comparison_of(world)
    found = findings.examine(comparison)
    fields = comparison.schema.records.flat_map(record => record.fields)
    if fields.all(field => field.written.width is none) { return }
    if found.passes() and world.a.rule != world.b.rule { seen.add("passes under two rules") }
    for traced in found.cascades {
      (triggers, moved) = (traced.cascade.triggers, traced.cascade.fields)
      if triggers[1..].any(trigger => trigger is :placing(_)) { seen.add("adds") }
      :placing(at) = triggers[0] else continue
      seen.add(match moved.first() {
        none => "moves the end"
        some(first) => if first == at { "moves itself" } else { "moves a later field" }
      })
    }
  })

  expect seen.keys().sorted()
    == ["adds", "moves a later field", "moves itself", "moves the end", "passes under two rules"]
}

test "the worlds state alignments that mend a difference, narrow it and leave it" {
  var seen = Set<Text>()
  for_each_world(world => {
    for number, each in world.records {
      for at, field in each.fields {
        if not each.is_saved or field.align is none { continue }
        own = [world.a, world.b].map(on => world.type_image(on, number, at).align)
        raised = [world.a, world.b].map(on => world.item(on, number, at).align)
        if own[0] == own[1] { continue }
        effect = if raised[0] == raised[1] {
          "mends"
        } else if raised == own {
          "leaves"
        } else {
          "narrows"
        }

        seen.add("{effect} a {if field.is_record { "record" } else { "scalar" }}")
      }
    }
  })

  expect seen.size == 6
}
