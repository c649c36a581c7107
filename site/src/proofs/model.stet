// Putting a form on show changes none of its distances, apart from rounding.
part of model

proof fn shows_distances(stance: Stance, pose: Pose, a: Flat, b: Flat) {
  require a.x.abs() <= reach_mm, a.y.abs() <= reach_mm, b.x.abs() <= reach_mm, b.y.abs() <= reach_mm
  claim are_as_far_apart(stance.show(pose.place(a)), stance.show(pose.place(b)), a, b)

  keeps_distances(pose, a, b)
  moves_rigidly(stance, pose.place(a), pose.place(b))
}

proof fn moves_rigidly(stance: Stance, a: Place, b: Place) {
  require is_in_room(a), is_in_room(b)
  claim ((stance.show(a) - stance.show(b)).length_squared() - (a - b).length_squared()).abs()
    <= 4e-4
}

proof fn shows_joins(form: Form, stance: Stance, node: Node, one: Node, other: Node) {
  require form.sheet.is_corner(node, one), form.sheet.is_corner(node, other)

  spec flat = form.sheet.flat(node)
  claim are_within(
    stance.show(form.pose(one).place(flat)),
    stance.show(form.pose(other).place(flat)),
    1e-3,
  )

  stays_joined(form, node, one, other)
  is_in_reach(form.sheet, node)
  keeps_distances(form.pose(one), flat, flat)
  keeps_distances(form.pose(other), flat, flat)
  moves_together(stance, form.pose(one).place(flat), form.pose(other).place(flat))
}

proof fn moves_together(stance: Stance, a: Place, b: Place) {
  require is_in_room(a), is_in_room(b), are_within(a, b, 1e-4)
  claim are_within(stance.show(a), stance.show(b), 1e-3)
}

proof fn corners_meet(a: Facet, b: Facet, one: Pose, other: Pose, stance: Stance, flat: Flat) {
  require is_posed(a, one, stance), is_posed(b, other, stance)
  require are_within(stance.show(one.place(flat)), stance.show(other.place(flat)), 1e-3)
  claim meet_at(a, b, flat)
}
