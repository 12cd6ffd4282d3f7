fn is_threat(kick: Kick) -> Bool { kick.ball.path().any(ball => ball.contact is :pane(_)) }

test "a seed fixes the day" {
  expect plan_day(7) == plan_day(7) and plan_day(7) != plan_day(8)
}

test "a day has sixty kicks, of which many are bound for stone" (seed: Int) {
  kicks = plan_day(seed)
  expect kicks.size == 60 and kicks.count(is_threat) == 33
  for index in 1..kicks.size { expect kicks[index].tick > kicks[index - 1].tick + 30 }

  // Each comes from a child's foot, and leaves more than a second to react.
  for kick in kicks {
    expect kick.ball.position == kick.child.place(kick.tick)
    expect kick.ball.path().first_items(36).all(ball => ball.position.z > 2.0)
  }
}

test "a kick that isn't bound for a pane stays clear of the tracery too" (seed: Int) {
  for kick in plan_day(seed).filter(kick => not is_threat(kick)) {
    for ball in kick.ball.path().filter(ball => ball.contact is :wall) {
      expect (ball.position.xy() - window.center).length() >= 3.9
    }
  }
}

test "each period's kicks come closer together than the last's, and fly faster" {
  kicks = plan_day(each(1..=3))
  var last_gap = 1000.0, last_speed = 0.0
  for period in Period.all {
    own = kicks.filter(kick => kick.period == period)
    gap = F64(own[own.size - 1].tick - own[0].tick) / F64(own.size - 1)
    speed = own.sum(kick => -kick.ball.velocity.z) / F64(own.size)
    expect gap < last_gap and speed > last_speed
    (last_gap, last_speed) = (gap, speed)
  }
}

test "every child threatens the glass, and Pip does it off a buttress" {
  threats = plan_day(1).filter(is_threat)
  expect Child.all.all(child => threats.any(kick => kick.child == child))
  for kick in threats.filter(kick => kick.child is :pip) {
    expect kick.ball.path().any(ball => ball.contact is :buttress)
  }
}

test "a ball is on the screen all the way in, and over many days every pane is threatened" {
  balls = [1, 2, 3, 4].flat_map(plan_day).flat_map(kick => kick.ball.path())
  expect balls.all(ball => camera.can_see(ball.position) or not ball.is_incoming())
  for pane in 0..window.pane_count { expect balls.any(ball => ball.contact == :pane(pane)) }
}

test "a curling kick still arrives where it's aimed" {
  target = vec3(1.0, 6.0, 0.0)
  var ball = aimed(vec3(-2.0, 0.0, yard_z), target, vec3(-0.2, 0.4, 0.0), 78)
  for _ in 0..78 { ball = ball.drifted() }
  expect (ball.position - target).length() < 0.2
}
