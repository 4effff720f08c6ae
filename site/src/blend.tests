test "however it's interrupted, the shares add up to 1 and never jump" (targets: List<(Form, u8)>) {
  var blend = Blend(:cards)
  for (target, frames) in targets {
    for _ in 0..frames % 64 {
      before = copy blend
      blend.move_toward(target, 0.01)
      expect Form.all.sum(form => blend.share(form)).is_near(1.0, 1e-9)
      expect Form.all.all(form => blend.share(form).is_near(before.share(form), 0.06))
    }
  }
}

test "the lettering has gone before anything moves" {
  var blend = Blend(:cards)
  blend.move_toward(:map, 0.08)
  expect blend.detail(:cards).is_near(0.5, 1e-9) and blend.share(:cards) == 1.0
  blend.move_toward(:map, 0.42)
  expect blend.detail(:cards) == 0.0 and blend.detail(:map) == 0.0
  expect blend.share(:map).is_near(0.5, 1e-9) and blend.is_moving()
  blend.move_toward(:map, 0.7)
  expect blend == Blend(:map) and not blend.is_moving()
}
