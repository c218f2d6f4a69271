// Starting and stopping the server. The other scenes are in scenes/, in a file for each subject.
import server/scenarios { checkpoint, send_sigterm }
import ./scenes/client { join, receive, with_server }

test "the server won't start with a turn of under a second" with scenarios {
  time = each("0s", "999ms")
  scenarios.run(main, autostart: false, () => {
    ended = scenarios.run_command("--listen 127.0.0.1:8090 --turn-time {time}")
    expect ended.exit_code == 2 and ended.stderr.contains("--turn-time has to be at least 1s")
  })
}

test "a shutdown doesn't wait for an idle player or visitor, and tells both" with scenarios {
  with_server(() => {
    _ = join("ann", "skye top")
    _ = receive("visitor")
    since = checkpoint()
    send_sigterm()
    expect since.exit_codes() == [0]
    elapsed_ms = checkpoint().at - since.at
    expect elapsed_ms < 1000
    for connection in ["ann", "visitor"] {
      expect receive(connection) == "The server is stopping.\n"
    }
  })
}

test "the server exits with 1 if its port is taken" with scenarios {
  with_server(() => {
    expect scenarios.run_command("--listen 127.0.0.1:8090").exit_code == 1
  })
}
