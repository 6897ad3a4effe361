// These tests run the real main on a simulated network, disk and clock.
import server/scenarios { checkpoint, close, send_sigterm, write_bytes }

with scenarios

const token = "0123456789abcdef"

fn with_server(scenario: fn()) {
  scenarios.run(main, settings: ["--admin", "127.0.0.1:8090", "ADMIN_TOKENS=ann:{token}"], scenario)
}

// Signs in on a new connection, and returns the answer to one question.
fn ask(question: Str) -> Text {
  reply = write_bytes("admin", "auth {token}\n{question}\n", 10s).bytes().utf8_lossy()
  close("admin")
  reply.trim_prefix("ok 0\n").trim_end()
}

test "a new register has no hosts" {
  with_server(() => { expect ask("hosts") == "ok 0" })
}

test "nothing is answered without a token" {
  with_server(() => {
    reply = write_bytes("stranger", "{each("hosts", "auth", "auth ", "auth wrong")}\nhosts\n", 5s)
    expect reply.bytes() == "error denied\n"
    expect reply.is_closed()
  })
}

test "a shutdown doesn't wait for an idle administrator" {
  with_server(() => {
    expect write_bytes("admin", "auth {token}\n", 1s).bytes() == "ok 0\n"
    since = checkpoint()
    send_sigterm()
    expect since.exit_codes() == [0] and checkpoint().at - since.at < 1000
  })
}
