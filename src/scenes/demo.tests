// The demo's commands, with the worker and the simulator side by side as in README.md.
import server/scenarios { run_command, write_file }
import ../samples { demo_commands, site_json }
import ./stage { outcomes, run_line, with_sea }

with scenarios

test "the near instrument's work is done while the far one's reply is on its way" {
  with_sea("", sea => {
    result = run_command(run_line, input: demo_commands)
    expect result.exit_code == 0 and result.stderr == ""
    expect outcomes(result.stdout) == [
      `{"id":"gain-1","status":"replaced","by":"gain-2"}`,
      `{"id":"gain-2","status":"done"}`,
      `{"id":"sample","status":"done","result":1}`,
      `{"id":"gain-3","status":"done"}`,
      `{"id":"volts","status":"done","result":1}`,
      `{"id":"drop","status":"done","result":2}`,
    ]

    expect sea.stdout() == """
      address 1: set 1 to 2: done
      address 1: run 1 with 0: done
      address 2: run 1 with 0: done
      address 1: set 1 to 3: done
      address 2: run 2 once with 0: done

      """
  })
}

test "in a noisy sea the weight is dropped once, and nothing collides" {
  with_sea("--loss 30 --seed {each(1..=6)}", sea => {
    // Half of the exchanges fail here, so the usual eight tries are sometimes too few.
    write_file("site.json", site_json.replace(`"modem"`, `"max_tries": 100, "modem"`))
    result = run_command(run_line, input: demo_commands)
    expect result.exit_code == 0 and result.stdout.count(`"done"`) == 5
    expect sea.stdout().count("once") == 1 and not sea.stdout().contains("collision")
  })
}

test "a slow disk delays frames, but none misses its slot or collides" {
  with_sea("", sea => {
    scenarios.set_disk_fault(:slow(700ms))
    result = run_command(run_line, input: demo_commands)
    expect result.exit_code == 0 and result.stderr == "" and result.stdout.count(`"done"`) == 5
    expect sea.stdout().lines().size == 5
  })
}
