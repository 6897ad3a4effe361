// Handles one administrator's connection: a token, and then a question or a command on each line.
import error
import net
import server/auth_throttle
import server/config
import server/listener
import server/rules
import server/saved_state
import server/store
import ./answers { Unanswerable }
import ./command { Command }
import ./question
import ./register { database, Register, WaiverRefusal }
import ./waiver { Act }

const max_sign_in_size = 1_024

// There's room to accept any value that a host can report, even if every byte of it is escaped.
const max_line_size = 65_536

pub const options: listener.Options = listener.Options {
  idle_timeout: 10m,
  request_read_timeout: 30s,
  shutdown_timeout: 4s,
}

pub fn handle_connection(
  edit connection: listener.Connection,
  tokens: config.Tokens,
  silent_after: Duration?,
) {
  // **Without a token, there's only a fixed refusal.**
  claim before listener.Connection.send(_, reply) {
    auth_throttle.verify_token_text(tokens: tokens) returned :valid(_)
      or reply == "error denied\n"
      or reply == "error try-later\n"
  }

  administrator = sign_in(edit connection, tokens) else return
  loop {
    connection.mark_idle()  // A shutdown doesn't wait for a connection that is between questions.
    line = connection.read_line(max_line_size)
    connection.send(match command.parse(line) {
      some(given) => carry_out(given, administrator)
      none => reply_to(line, silent_after)
    })
  }
}

// Returns the administrator's name.
fn sign_in(edit connection: listener.Connection, tokens: config.Tokens) -> Text? {
  connection.mark_idle()
  line = connection.read_line(max_sign_in_size)
  token = line.utf8_lossy().strip_prefix("auth ").map(rest => "{rest}") else {
    connection.send("error denied\n")
    return none
  }

  outcome = auth_throttle.verify_token_text(connection.socket, token, tokens)
  connection.send(match outcome {
    :valid(_) => "ok 0\n"
    :invalid => "error denied\n"
    :try_later => "error try-later\n"
  })

  if outcome is :valid(name) { name } else { none }
}

// The whole answer comes from one version of the register, even if reports arrive meanwhile.
fn reply_to(line: [u8], silent_after: Duration?) -> Text {
  asked = question.parse(line) else return "error bad-question\n"
  state = database.state()
  now = Clock.now()  // It's read second, so that it isn't before any waiver in `state` was made.
  lines = store.read_state(
    state,
    register => answers.answer(register, asked, now, silent_after),
  ) catch e {
    match e {
      Unanswerable(why) => return "error {why.word}\n"
      error.Error(failure) => {
        Log.line("can't read the register: {failure}")
        return "error try-later\n"
      }
    }
  }

  var reply = "ok {lines.size}\n"
  for each_line in lines { reply.add("{each_line}\n") }

  reply
}

// Returns the reply.
fn carry_out(given: Command, administrator: Str) -> Text {
  // A command is acknowledged only once the store has said that it's on disk.
  claim if result.starts_with("ok") {
    saved_state.Database<Register>.change<Text>(_, _, _) returned _
  }

  // Questions go by `Clock.now()`, and `tx.now` can be ahead of it after the clock is set back.
  line: Text = database.change(rules.no_caller(), (register, _) => apply(edit register, given, Act {
    administrator,
    time: Clock.now(),
  })) catch e {
    match e {
      WaiverRefusal(why) => return "error {why.word}\n"
      error.Error(failure) => {
        Log.line("can't save a waiver or a withdrawal: {failure}")
        return "error try-later\n"
      }
    }
  }

  "ok 1\n{line}\n"
}

fn apply(edit register: Register, given: Command, act: Act) -> Text {
  match given {
    :waive(terms) => "waiver {register.add_waiver(terms, act)}"
    :withdraw(none) => fail WaiverRefusal.unknown_waiver
    :withdraw(some(number)) => {
      register.withdraw_waiver(number, act)
      "withdrawn {number}"
    }
  }
}

pub fn send_goodbye(socket: net.Conn, reason: listener.EndReason) {
  match reason {
    :full => _ = Net.write(socket, "error try-later\n")
    :too_long => _ = Net.write(socket, "error bad-question\n")
    :draining | :idle | :stopped(_) | :closed | :aborted => {}
  }
}
