// These tests run the real server on a simulated network, disk and clock.
import server/scenarios { anonymous, kill, start }

with scenarios

fn with_server(scene: fn()) { scenarios.run(main, scene) }

test "a bank survives a crash" {
  with_server(() => {
    expect anonymous().put("/banks/ro", `{"demand":500}`).status() == 201
    kill()
    start([])
    expect anonymous().put("/banks/ro", `{"demand":600.25}`).status() == 200
  })
}

test "a demand that's negative, or would have to be rounded, is refused" {
  with_server(() => {
    expect anonymous().put("/banks/ro", `{"demand":-1}`).status() == 400
    expect anonymous().put("/banks/ro", `{"demand":1.005}`).status() == 400
  })
}
