import server/scenarios { count_files_containing, send_sigterm, start }
import ./scenes { Sketch }

with scenarios

test "a lost store's arrays, and files that aren't the server's, outlast a write and a restart" {
  name = each("0123456789abcdef0123456789abcdef", "lost+found/12")
  scenes.with_server_on([("data/arrays/{name}", "precious")], () => {
    expect scenes.declare(Sketch {}).status() == 201
    send_sigterm()
    start([])
    expect scenes.declare(Sketch {}).status() == 204
    expect count_files_containing("precious") == 1
  })
}
