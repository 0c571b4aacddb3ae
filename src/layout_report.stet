// Writes the output of `savecheck layout`: where each field and each run of padding lies.

import ./measure { Measured, Placed }
import ./prose
import ./layout { Span }
import ./schema { Record, Schema }

data Row { span: Span, scale: prose.Scale, label: Text }

fn record_table(record: Record, placed: Placed) -> Text {
  var rows = List<Row>()
  for at, field in record.fields {
    scale = prose.field_scale(placed.members[at])
    rows.push(Row { span: placed.layout.fields[at], scale, label: "{field.name}: {field.written}" })
  }

  for span in placed.layout.padding {
    rows.push(Row { span, scale: prose.padding_scale(span), label: "(padding)" })
  }

  rows.sort_by(row => row.span.offset)

  var cells: List<List<Text>> = [["offset", "size", "field"]]
  for row in rows {
    cells.push([prose.offset(row.span, row.scale), prose.size(row.span, row.scale), row.label])
  }

  size = prose.byte_count(placed.layout.size)
  "{record.shape.name} {record.name}: {size}, aligned to {placed.layout.align}\n"
    + prose.columns(cells, [:right, :right])
}

pub fn render(schema: Schema, measured: Measured) -> Text {
  if schema.records.is_empty() {
    return "No record is marked `saved`. Name those to lay out.\n"
  }

  var text = "Layouts on {measured.platform.name}, {measured.platform.byte_order.name}-endian\n"
  for at, record in schema.records { text += "\n" + record_table(record, measured.records[at]) }
  text
}
