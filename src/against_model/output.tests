// What both commands print.

import ../check_report
import ../findings
import ../layout_report
import ../measure { Comparison }
import ../model/random_worlds { for_each_world }
import ../model/reports { check_text, layout_text }
import ./helpers { comparison_of, numbers_in }

fn report(comparison: Comparison) -> Text {
  check_report.render(comparison, findings.examine(comparison))
}

// The model's reports don't line up their columns, so they're compared word by word on each line.
fn squeezed(text: Str) -> List<Text> {
  text.lines().filter(line => not line.is_blank()).map(line => line.words().list().join(" "))
}

test "check prints the model's report" {
  set_time_limit(120s)
  for_each_world(world => {
    comparison = comparison_of(world)
    expected = check_text(world, numbers_in(comparison))
    expect squeezed(report(comparison)) == squeezed(expected)
  })
}

test "layout prints the model's fields and padding" {
  for_each_world(world => {
    comparison = comparison_of(world)
    if world.checked().is_empty() { return }
    expected = layout_text(world, numbers_in(comparison))
    expect squeezed(layout_report.render(comparison.schema, comparison.a)) == squeezed(expected)
  })
}

test "types that never reach saved data change nothing in the report" {
  unsaved = `record Live { first: R0, own: Live, own: HWND[0], next: *Live } union Live {}`
  for_each_world(world => {
    expect report(comparison_of(world, unsaved)) == report(comparison_of(world))
  })
}
