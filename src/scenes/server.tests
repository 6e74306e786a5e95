// Runs the real main on a simulated network, disk and clock, and talks to it. The clock starts at
// 2027-03-01T09:00:00Z.
import tasks
import server/scenarios { power_loss, start, write_bytes }
import ../main

pub const token = "a-token-for-the-tests"

pub fn with_server(scene: fn()) { with_program(main.main, scene) }

// The same, for a program that stands in for main.
pub fn with_program(program: fn() -> u8, scene: fn()) {
  scenarios.run(program, settings: ["--listen", "127.0.0.1:8090", "TOKENS=rig:{token}"], scene)
}

// Sends a request on the named connection, which stays open. The reply is empty if none came.
pub fn send(connection: Str, request: Str) -> Text {
  write_bytes(connection, "{request}\n", 10s).bytes().utf8_lossy().trim_end()
}

pub fn sign_in(connections: [Str]) {
  for connection in connections { expect send(connection, "AUTH {token}") == "OK" }
}

// Sends each request from a client of its own, and has the test try many orders of their work.
pub fn send_at_once(requests: [Text]) -> List<Text> {
  for index in 0..requests.size { sign_in(["client-{index}"]) }
  simulate(only: [], () => {
    tasks.map_index(requests.size, index => send("client-{index}", requests[index]))
  })
}

// Every connection is lost, so this signs in a new one, named "after".
pub fn cut_power_and_restart() {
  power_loss()
  start([])
  sign_in(["after"])
}
