import ./creases { creases_of }
import ./profile { Profile }
import ./samples { Sketch, extreme_profiles, profile_of }
import ./sheet { PleatCount, SpreadMm }
import ./spans { Depth }

type Percent = Int where 0 <= it <= 100
data Trial { sketch: Sketch, pleats: PleatCount, depth: Depth, spread: SpreadMm }

fn Trial.form(self, percent: Percent) -> Form {
  Form(Sheet(@sketch.profile(), @pleats, @depth, @spread), F64(percent) / 100.0)
}

// Where a node is, according to the facet that begins at `facet`.
fn place_by(form: Form, facet: Node, node: Node) -> Place {
  form.pose(facet).place(form.sheet.flat(node))
}

// The two facets on either side of a crease.
fn beside(from: Node, to: Node) -> (Node, Node) {
  if from.row == to.row {
    (from, Node { ..from, row: from.row - 1 })
  } else {
    (from, Node { ..from, line: from.line - 1 })
  }
}

test "a right angle is folded as worked out by hand" {
  profile = profile_of([(0, 0), (0, 50), (30, 50)])
  form = Form(Sheet(profile, 1, 80, 60), 1.0)
  facet = Node { row: 0, line: 0 }
  corners = form.sheet.facet(facet).map(flat => form.pose(facet).place(flat))
  expected = [
    vec3(4.0, 0.0, -30.0), vec3(-4.0, 0.0, 0.0), vec3(-4.0, 46.0, 0.0), vec3(4.0, 54.0, -30.0),
  ]

  for i, corner in corners { expect (corner - expected[i]).length() < 1e-9 }
}

fn expect_joined(form: Form) {
  for crease in creases_of(form.sheet) {
    (one, other) = beside(crease.from, crease.to)
    for node in [crease.from, crease.to] {
      expect (place_by(form, one, node) - place_by(form, other, node)).length() < 1e-6
    }
  }
}

test "the paper never tears, however far it's folded" (trial: Trial, percent: Percent) {
  expect_joined(trial.form(percent))
}

fn expect_folded_as_marked(form: Form) {
  for crease in creases_of(form.sheet) {
    (one, other) = beside(crease.from, crease.to)
    corners = form.sheet.facet(other)
    middle = (corners[0] + corners[2]) / 2.0
    away = form.pose(other).place(middle) - place_by(form, one, crease.from)

    // Past a ridge, the paper drops away behind the printed face.
    expect (away.dot(form.pose(one).normal()) < 0.0) == (crease.fold == :ridge)
  }
}

test "each crease folds the way that it's marked" (trial: Trial, percent: Percent) {
  if percent == 0 { return }
  expect_folded_as_marked(trial.form(percent))
}

fn expect_through(form: Form, profile: Profile) {
  last_row = form.sheet.spans.size - 1
  for row, point in profile.points {
    facet = Node { row: min(row, last_row), line: 0 }
    ends = [0, 1].map(line => place_by(form, facet, Node { row, line }))
    middle = (ends[0] + ends[1]).xy() / 2.0
    expect (middle - vec2(F64(point.x), F64(point.y))).length() < 0.1
  }
}

test "the finished form passes through the profile, at any depth" (trial: Trial) {
  expect_through(trial.form(100), trial.sketch.profile())
}

test "profiles at the limits fold as they should, with pleats at theirs" {
  for profile in extreme_profiles() {
    for (pleats, depth, spread) in [(1, 1, 300), (1, 400, 300), (20, 1, 40), (20, 400, 40)] {
      sheet = Sheet(profile, pleats, depth, spread)
      expect_through(Form(sheet, 1.0), profile)
      for progress in [0.0, 0.001, 0.5, 1.0] {
        expect_joined(Form(sheet, progress))
        if progress > 0.0 { expect_folded_as_marked(Form(sheet, progress)) }
      }
    }
  }
}

test "the finished form spreads as far as was asked" (trial: Trial) {
  form = trial.form(100)
  (first, last) = (Node { row: 0, line: 0 }, Node { row: 0, line: form.sheet.strips() - 1 })
  far_edge = place_by(form, last, Node { ..last, line: last.line + 1 })
  expect (far_edge.z - place_by(form, first, first).z).is_near(F64(trial.spread), 1e-6)
}

test "the unfolded sheet lies level" (trial: Trial) {
  form = trial.form(0)
  for row in 0..form.sheet.spans.size {
    expect form.pose(Node { row, line: 0 }).normal().y.abs().is_near(1.0, 1e-9)
  }
}
