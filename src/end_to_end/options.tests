// Command lines that are refused. Each run is of the small scene.
import server/scenarios { read_file, run_command }
import ../main { results_in, with_tool }

test "the most trees to cut is any whole number from 0 up, and nothing else" with scenarios {
  with_tool(() => {
    for wrong in ["-1", "1.5", "2.0", "1e3", "two", ""] {
      expect run_command("scene.json out --cut={wrong}").exit_code == 2
    }

    expect run_command("scene.json out --cut -1").exit_code == 2
    expect run_command("scene.json out --cut").exit_code == 2
    expect read_file("out/warnings.txt") is none
    expect run_command("scene.json out --cut 100000000000000000000").stdout
      .lines()[0]
      .ends_with(", with up to 100,000,000,000,000,000,000 trees cut")
  })
}

test "a wrong list of heights is refused, and the message names the option" with scenarios {
  with_tool(() => {
    for wrong in ["8,6,8.0", "6,0", "4,5,6,7,8,9,11", "-8", "1e1", ""] {
      ended = run_command("scene.json out --heights {wrong}")
      expect ended.exit_code == 2 and ended.stdout == "" and ended.stderr.contains("--heights")
    }

    expect read_file("out/warnings.txt") is none
  })
}

test "an option that's given twice is refused by name, and the last results stay" with scenarios {
  with_tool(() => {
    expect run_command("scene.json out").exit_code == 0
    earlier = results_in("out")
    for (options, name) in [
      ("--heights 6 --heights 8", "--heights"),
      ("--heights bad --heights 8", "--heights"),
      ("--cut 1 --every 5 --cut 1", "--cut"),
      ("--every=3 --every 3", "--every"),
    ] {
      ended = run_command("scene.json out {options}")
      expect ended.exit_code == 2 and ended.stdout == "" and ended.stderr.contains(name)
      expect results_in("out") == earlier
    }
  })
}
