// A scene runs the real main on a simulated machine, with the demo's site file. Its modem is either
// played by hand, which lets a test see and lose each frame, or is the simulator with its sea.
import codec
import sim
import server/scenarios {
  HostProcess, listen_at, run_command, start_command, wait, write_bytes, write_file,
}
import ../main
import ../samples { site_json }
import ../wire { Answer, Reply, Request }

pub const run_line = "run --site site.json --modem 127.0.0.1:7000 --state state"

// Gives a running worker these lines at once.
pub fn type_lines(worker: HostProcess, lines: [Text]) {
  worker.type_text(lines.map(line => "{line}\n").join(""))
}

fn start_worker(lines: [Text]) -> HostProcess {
  worker = start_command(run_line)
  type_lines(worker, lines)
  worker
}

// Returns the lines of a worker's output, apart from those that say `queued`.
pub fn outcomes(output: Str) -> List<Text> {
  output.lines().filter(line => not line.contains("queued")).map(line => copy line)
}

pub fn held_back(id: Str) -> Text {
  `{"id":"` + id + `","status":"not_run","reason":"setting_failed"}`
}

pub fn write_lander(name: Str, allowance_mj: Int) {
  rest = `, "wake_mj": 300, "reply_byte_mj": 90`
  site = site_json.replace("lander", name).replace("500000{rest}", "{allowance_mj}{rest}")
  write_file("site.json", site)
}

pub fn write_delay_code(code: Int, lander: Str = "lander") {
  site = site_json.replace("lander", lander).replace(`"delay": 1`, `"delay": ` + "{code}")
  write_file("site.json", site)
}

// Runs a scene that plays the modem by hand, with the next four functions.
pub fn with_modem(scene: fn()) {
  sim.set_max_delay(1ms)
  scenarios.run(main.main, autostart: false, files: [("site.json", site_json)], scene)
}

pub fn start_on_modem(lines: [Text]) -> HostProcess {
  listen_at("modem", 7000)
  start_worker(lines)
}

// Waits for the worker to transmit one frame.
pub fn next_request(timeout: Duration = 1m) -> Request? {
  line = write_bytes("modem", [], timeout).bytes()
  wire.decode_request(try codec.from_hex(try line.trim().strip_prefix("TX ")))
}

pub fn answer(request: Request?, answers: [Answer]) {
  Request { address, number, .. } = request else panic("there was no request")
  _ = write_bytes("modem", "RX {codec.hex(Reply { address, number, answers }.encode())}\r\n", 1ms)
}

// Ends a worker's input, and returns all of its outcomes. It mustn't have anything more to send.
pub fn finish_on_modem(worker: HostProcess) -> List<Text> {
  worker.close_input()
  expect next_request(5m) is none and worker.exit_code() == 0
  outcomes(worker.stdout())
}

// Runs a scene beside the simulator, with the next three functions.
pub fn with_sea(options: Str, scene: fn(HostProcess)) {
  sim.set_max_delay(5ms)
  scenarios.run(main.main, autostart: false, files: [("site.json", site_json)], () => {
    sea = start_command("simulate --site site.json --listen 127.0.0.1:7000 {options}")
    wait(1s)
    scene(sea)
  })
}

// Returns a worker that has just sent its first frame, for these lines.
pub fn start_at_sea(lines: [Text]) -> HostProcess {
  worker = start_worker(lines)
  wait(300ms)
  worker
}

// Ends a worker's input, and returns all of its outcomes once it has finished.
pub fn finish_at_sea(worker: HostProcess) -> List<Text> {
  worker.close_input()
  expect worker.wait_for_exit(5m) == 0
  outcomes(worker.stdout())
}

// Gives a worker these lines at once, and returns what it printed once it has finished.
pub fn run_at_sea(lines: [Text]) -> Text {
  result = run_command(run_line, input: lines.join("\n"))
  expect result.exit_code == 0
  result.stdout
}
