// Actions that aren't safe to repeat, and the status queries about them.
import server/scenarios { wait }
import ../samples { drop_weight, voltage }
import ./stage {
  answer, finish_at_sea, next_request, outcomes, run_at_sea, start_at_sea, start_on_modem,
  with_modem, with_sea, write_lander,
}

with scenarios

test "a silence after an unsafe action brings a query" {
  with_modem(() => {
    worker = start_on_modem([drop_weight("d")])
    first = next_request() else panic("the action is sent")
    expect next_request(7s) is none

    query = next_request(1s)
    expect query?.items == [:query(first.number)]
    answer(query, [:done(5)])
    wait(1s)
    expect worker.stdout().ends_with(`{"id":"d","status":"done","result":5}` + "\n")
  })
}

test "when nothing is ever heard, an unsafe action is sent once and its outcome is unknown" {
  with_modem(() => {
    worker = start_on_modem([drop_weight("d")])
    worker.close_input()
    expect next_request()?.items == [:run_once(2, 0)]
    for _ in 0..8 { expect next_request(5m)?.items is some([:query(_)]) }
    expect worker.wait_for_exit(5m) == 0
    expect worker.stdout().contains(`{"id":"d","status":"unknown","reason":"no_reply"}`)
  })
}

// An exchange of one item with the lander costs 1560 mJ.
test "an unsafe action is given up unless the allowance would cover a query too" {
  with_sea("", _ => {
    write_lander("lander", 3119)
    expect finish_at_sea(start_at_sea([drop_weight("w"), voltage("v")])) == [
      `{"id":"w","status":"not_run","reason":"battery"}`,
      `{"id":"v","status":"done","result":1}`,
    ]

    write_lander("lander", 4680)
    expect outcomes(run_at_sea([drop_weight("x")])) == [`{"id":"x","status":"done","result":2}`]
  })
}
