// The server's options, and its shutdown. The other tests of the whole server are in scenes/.
import server/scenarios { checkpoint, send_sigterm, wait }
import ./scenes/steps { gather, receive, send, sign_in, with_server }

test "a shutdown tells an idle player, and doesn't wait for them" with scenarios {
  with_server(() => {
    sign_in("ann")
    since = checkpoint()
    send_sigterm()
    expect receive("ann") == "The server is shutting down.\n"
    expect since.exit_codes() == [0]
  })
}

test "the time for a turn can be set" with scenarios {
  scenarios.run(main, settings: ["--listen", "127.0.0.1:8090", "--turn-time", "20s"], () => {
    gather("attic", ["ann"])
    expect send("ann", "start").contains("Each turn has a limit of 20s.")
    wait(21s)
    expect receive("ann").starts_with("ann ran out of time.")
  })
}

test "the server doesn't start with under a second for a turn, or with no address" with scenarios {
  scenarios.run(main, autostart: false, () => {
    (arguments, complaint) = each(
      ("--listen 127.0.0.1:9000 --turn-time 500ms", "error: --turn-time: has to be at least 1s\n"),
      ("", "error: --listen is needed\n"),
    )

    expect scenarios.run_command(arguments)
      == scenarios.CommandResult { exit_code: 2, stdout: "", stderr: complaint }
  })
}
