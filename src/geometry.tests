import ./samples { percent }

const lower_right = Frame { top_left: percent(50, 60), bottom_right: percent(100, 100) }

test "a path is moved and stretched into its frame" {
  hook = Trace {
    start: percent(0, 0),
    segments: [:line(percent(100, 0)), :quadratic(percent(100, 50), percent(20, 100))],
  }

  expect hook.placed(lower_right) == Trace {
    start: percent(50, 60),
    segments: [:line(percent(100, 60)), :quadratic(percent(100, 80), percent(60, 100))],
  }
}

test "nested frames multiply their proportions" {
  expect lower_right.placed(lower_right)
    == Frame { top_left: percent(75, 84), bottom_right: percent(100, 100) }
}

test "strips meet exactly, even when the total doesn't divide evenly" {
  expect strip(:across, 0, 1, 3).top_left == percent(0, 0)
  expect strip(:across, 0, 1, 3).bottom_right == Point { x: 333_333, y: whole }
  expect strip(:across, 1, 3, 3).top_left == Point { x: 333_333, y: 0 }
  expect strip(:down, 3, 4, 4)
    == Frame { top_left: percent(0, 75), bottom_right: percent(100, 100) }
  expect strip(:down, 0, Int.max_value(), Int.max_value()) == full_frame
}
