// Handles one administrator's connection: a token, and then a question on each line.
import error
import net
import server/auth_throttle
import server/config
import server/listener
import server/store
import ./answers { Unanswerable }
import ./question
import ./register { database }

const max_line_size = 1_024

pub const options: listener.Options = listener.Options {
  idle_timeout: 10m,
  request_read_timeout: 30s,
  shutdown_timeout: 4s,
}

pub fn handle_connection(edit connection: listener.Connection, tokens: config.Tokens) {
  // **Without a token, there's only a fixed refusal.**
  claim before listener.Connection.send(_, reply) {
    auth_throttle.verify_token_text(tokens: tokens) returned :valid(_)
      or reply == "error denied\n"
      or reply == "error try-later\n"
  }

  if not sign_in(edit connection, tokens) { return }
  loop {
    connection.mark_idle()  // A shutdown doesn't wait for a connection that is between questions.
    line = connection.read_line(max_line_size)
    connection.send(reply_to(line))
  }
}

fn sign_in(edit connection: listener.Connection, tokens: config.Tokens) -> Bool {
  connection.mark_idle()
  line = connection.read_line(max_line_size)
  token = line.utf8_lossy().strip_prefix("auth ").map(rest => "{rest}") else {
    connection.send("error denied\n")
    return false
  }

  outcome = auth_throttle.verify_token_text(connection.socket, token, tokens)
  connection.send(match outcome {
    :valid(_) => "ok 0\n"
    :invalid => "error denied\n"
    :try_later => "error try-later\n"
  })

  outcome is :valid(_)
}

// The whole answer comes from one version of the register, even if reports arrive meanwhile.
fn reply_to(line: [u8]) -> Text {
  asked = question.parse(line) else return "error bad-question\n"
  lines = store.read_state(database.state(), register => answers.answer(register, asked)) catch e {
    match e {
      Unanswerable(why) => return "error {why.word}\n"
      error.Error(failure) => {
        Log.line("can't read the register: {failure}")
        return "error try-later\n"
      }
    }
  }

  var reply = "ok {lines.size}\n"
  for each_line in lines { reply.add("{each_line}\n") }

  reply
}

pub fn send_goodbye(socket: net.Conn, reason: listener.EndReason) {
  match reason {
    :full => _ = Net.write(socket, "error try-later\n")
    :too_long => _ = Net.write(socket, "error bad-question\n")
    :draining | :idle | :stopped(_) | :closed | :aborted => {}
  }
}
