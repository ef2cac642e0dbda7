import ../samples { SmallPoll }

fn is_near(a: Point, b: Point, distance: F64) -> Bool { (a.x - b.x).hypot(a.y - b.y) <= distance }

test "every doughnut leaves its seat, turns over in the fryer and lands" (small: SmallPoll) {
  (poll, screen) = (small.poll(), each(Screen.wide, Screen.phone))
  scenes = List.filled_by(101, step => Scene(poll, screen, F64(step) / 100.0))
  for cell in poll.cells() {
    poses = scenes.map(scene => scene.pose(cell))
    expect is_near(poses[0].at, Stage(poll, :by_rows, screen).area(:cell(cell)).center(), 0.001)
    expect is_near(
      poses[100].at,
      Stage(poll, :by_columns, screen).area(:cell(cell)).center(),
      0.001,
    )
    expect poses[0].facing == 1.0 and poses[100].facing == 1.0
    expect poses.any(pose => pose.facing < -0.9)
    expect poses.all(pose => pose.facing == 1.0 or pose.at.y < screen.fryer_height)
    oil = screen.oil()
    expect poses.all(pose => {
      pose.facing == 1.0 or (pose.at.x - oil.center().x).abs() + pose.radius <= oil.width / 2.0
    })

    for step in 1..=100 { expect is_near(poses[step - 1].at, poses[step].at, 75.0) }
  }
}
