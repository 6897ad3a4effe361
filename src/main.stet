// drift --reports HOST:PORT --admin HOST:PORT [--data DIR] [--silent-after DAYS]
//
// Collects hosts' snapshots and changes, and tells administrators which hosts differ from their
// peers. README.md has the protocols.
import cli
import json
import net
import settings
import system
import tasks
import server/auth_throttle
import server/config
import server/listener
import server/saved_state
import server/saved_state_disk
import ./datagram
import ./intake
import ./register { database }
import ./talk

// **Nobody reads the register without a token,** given on the same connection.
claim before saved_state.Database.state(_) inside talk.handle_connection {
  auth_throttle.verify_token_text returned :valid(_)
}

// **Nobody reports for a host without its key.** What's saved is what was signed.
claim before register.Register.receive(_, host, number, part, _) inside intake.handle_arrival {
  any datagram.open(_, _) returned opened {
    opened is some(signed)
      and signed.host == host
      and signed.number == number
      and signed.part == part
  }
}

// **Only a signed-in administrator makes or withdraws a waiver,** and in their own name.
claim before register.Register.add_waiver(_, _, act) inside talk.handle_connection {
  any auth_throttle.verify_token_text(_, _, _) returned outcome {
    outcome == :valid(act.administrator)
  }
}

claim before register.Register.withdraw_waiver(_, _, act) inside talk.handle_connection {
  any auth_throttle.verify_token_text(_, _, _) returned outcome {
    outcome == :valid(act.administrator)
  }
}

// There's no other way in or out.
claim never uses saved_state.Store except [
  talk.reply_to,
  talk.carry_out,
  intake.save,
  saved_state.Database.attend,
]

claim never uses Udp.reply except [intake.handle_arrival]
claim never uses Udp.send

const min_secret_size = 16
const min_token_size = 16

type Days = Int where 1 <= it <= 3650

data Options is cli.Cli {
  reports: net.Address,  // where hosts send their reports, over UDP
  admin: net.Address,    // where administrators connect, over TCP
  data: cli.File?,       // the folder that holds the register (data by default)
  silent_after: Days?,   // a host is silent after this many days without a report
}

fn read_fleet_secret() -> settings.Secret {
  if settings.secret("FLEET_SECRET") is some(secret) {
    bytes = intake.secret_bytes(secret)
    if bytes.utf8() is none { fail config.exit_error(2, "FLEET_SECRET isn't UTF-8 text") }
    if bytes.size >= min_secret_size { return secret }
  }

  fail config.exit_error(2, "set FLEET_SECRET to at least {min_secret_size} random characters")
}

// The library accepts a short token and keeps only hashes, so the sizes come from the setting.
fn read_admin_tokens() -> config.Tokens {
  tokens = config.tokens_from_env("ADMIN_TOKENS")
  if settings.secret("ADMIN_TOKENS") is some(listed) and has_only_long_tokens(listed.expose()) {
    return tokens
  }

  fail config.exit_error(
    2,
    "set each token in ADMIN_TOKENS to at least {min_token_size} random bytes",
  )
}

// `listed` is a JSON object from tokens to names, or else `name:token` pairs with commas between.
fn has_only_long_tokens(listed: Str) -> Bool {
  if listed.trim_start().starts_with("\{") {
    names = json.try_decode<Map<Text, Text>>(listed) else return false
    return names.all((token, _) => token.size >= min_token_size)
  }

  listed.split(',').all(pair => pair.cut(':') is (_, some(token)) and token.size >= min_token_size)
}

fn serve(options: Options, tokens: config.Tokens, fleet_secret: settings.Secret) {
  silent_after = options.silent_after.map(days => 24h * days)
  socket = net.listen_udp(options.reports.host, options.reports.port)
  has_listened = listener.serve(
    options.admin.host,
    options.admin.port,
    talk.options,
    port => Console.line("listening on {options.admin.line_with_port(port)}"),
    connection => talk.handle_connection(edit connection, tokens, silent_after),
    talk.send_goodbye,
    background: () => {
      intake.serve(socket, fleet_secret)
      if not tasks.is_canceled() {
        Log.line("the socket for reports failed")
        tasks.quit(1)
      }
    },
  )
  if not has_listened { tasks.quit(1) }
}

// The exit code is 2 for a bad setting, 3 if the data is in use, 4 if it's damaged, and 1 for any
// other failure.
fn main() {
  system.private_file_modes()  // so that this machine's other users can't read what it saves
  options = cli.read<Options>("drift")
  tokens = read_admin_tokens()
  fleet_secret = read_fleet_secret()
  data: Path = options.data?.path() else "data"
  with saved_state.Store = saved_state_disk.open_in(database, data) {
    database.upkeep().run(() => serve(options, tokens, fleet_secret))
  }
}
