import ./form { Form }
import ./sheet { Node }

test "every preset has room for its pleats" {
  for preset in Preset.all { expect preset.design().tightest_spans().is_empty() }
}

test "the lampshade's two ends meet all the way up" {
  design = Preset.lampshade.design()
  form = Form(design.sheet(), 1.0)
  rows = form.sheet.spans.size
  for line in 0..form.sheet.strips() {
    (first, last) = (Node { row: 0, line }, Node { row: rows - 1, line })
    start = form.pose(first).place(form.sheet.flat(first))
    end = form.pose(last).place(form.sheet.flat(Node { row: rows, line }))
    expect (start - end).length() < 0.01
  }
}
