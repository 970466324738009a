// The limits on `fit`'s options. What --from-rest and --min-speed do is tested in their own files.
import server/scenarios { run_command }
import ../protractor
import ./hands { write_hand_barely_reaching_left }
import ./harness { approve_fit, fit_sam, has_no_fit, refusal, with_tool }
import ./sweep { every_position, speed_of, velocities_from }

test "the pointer obeys the options that were typed, at each of their limits" with scenarios {
  set_time_limit(120s)

  // No two directions are locked in the same cases.
  (top_speed, locks) = each(
    (2, ""),
    (600, "up-right down-right down-left up-left"),
    (601, "right down-right left up-left left"),
    (32767, "down down-left left up-left"),
    (600, "up up-right right down-right down down-left left up-left"),
  )

  options = locks.words().map(name => " --lock {name}").join("")
  with_tool(() => {
    approve_fit("fit sam --top-speed {top_speed} --resting-zone 3 5 4 2{options}")
    before = velocities_from("old-curve")
    after = velocities_from("steer sam")
    for position in every_position() {
      (x, y) = position
      if -3 <= x <= 5 and -4 <= y <= 2 {
        expect after[position] == (0, 0)
      } else if locks.words().has(protractor.direction_name(x, y)) {
        expect after[position] == before[position]
      } else {
        expect after[position] != (0, 0)
      }
    }

    expect after.map((_, velocity) => speed_of(velocity).ceil()).max() == F64(top_speed)
  })
}

test "options out of range are refused" with scenarios {
  options = each("1", "32768", "9 --lock sideways", "9 --resting-zone 1 1 1 31")
  with_tool(() => {
    expect run_command("fit sam --top-speed {options}").exit_code == 2
  })
}

test "choices that can't all be kept are refused, with a way out" with scenarios {
  with_tool(() => {
    expect run_command("fit sam --top-speed 599 --lock right") == refusal(
      1,
      "locked, right would go faster than the top speed; "
        + "unlock it, or give a --top-speed of at least 600",
    )

    expect run_command("fit sam --top-speed 600 --resting-zone 2 2 20 2") == refusal(
      1,
      "half or more of the up reaching samples are inside the resting zone; "
        + "record them again, or give a smaller --resting-zone",
    )
  })
}

test "a bad minimum speed is refused, and nothing is written" with scenarios {
  value = each("1", "0", "-60", "32768", "12.5", "60.0", "fast", "")
  with_tool(() => {
    outcome = run_command("{fit_sam} --min-speed {value}")
    expect outcome.exit_code == 2 and outcome.stdout == "" and outcome.stderr.contains("min-speed")
    expect has_no_fit()
  })
}

test "a minimum above the top speed is a bad option, whatever the folder holds" with scenarios {
  (top_speed, minimum) = each((300, 600), (599, 600), (2, 3), (32766, 32767))
  with_tool(() => {
    write_hand_barely_reaching_left()
    for name in ["sam", "missing"] {
      outcome = run_command("fit {name} --top-speed {top_speed} --min-speed {minimum} --from-rest")
      expect outcome.exit_code == 2 and outcome.stdout == "" and has_no_fit()
      expect outcome.stderr.contains("--min-speed is above --top-speed")
    }
  })
}

test "a minimum may equal the top speed" with scenarios {
  speed = each(2, 32767)
  with_tool(() => {
    approve_fit("fit sam --top-speed {speed} --min-speed {speed}")
    expect run_command("steer sam", input: "148,128\n").stdout == "{speed},0\n0,0\n"
  })
}
