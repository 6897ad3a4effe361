// Starts and stops the server, with good and bad settings.
import json
import random
import system
import server/scenarios { checkpoint, close, kill, send_sigterm, write_bytes }
import /src/helpers { signed }
import ./stage {
  ask, expect_answer, moment, send_datagram, start_with, token, with_dates, with_server,
  with_web_role,
}

with scenarios

test "a new register has no hosts" {
  with_server(() => { expect ask("hosts") == "ok 0" })
}

test "a shutdown doesn't wait for an idle administrator" {
  with_server(() => {
    expect write_bytes("admin", "auth {token}\n", 1s).bytes() == "ok 0\n"
    since = checkpoint()
    send_sigterm()
    expect since.exit_codes() == [0] and checkpoint().at - since.at < 1000
  })
}

// ## FLEET_SECRET

test "the server doesn't start with a secret that could be guessed" {
  with_server(() => {
    send_sigterm()
    expect start_with(["FLEET_SECRET={each("", "short")}"]) == [2]
  })
}

fn is_saved_under(secret: [u8]) -> Bool {
  body = with_dates("report web1 1 1/1 D1 snapshot web\n")
  send_datagram("web1", signed("web1", body, secret)) == "saved web1 1 1"
}

test "the server doesn't start with a secret that isn't UTF-8, and says why" {
  with_server(() => {
    send_sigterm()
    for secret in [concat(["caf", [0xe9], "-0123456789abcdef"]), List.filled(4, u8(0xff))] {
      since = checkpoint()
      expect start_with(["FLEET_SECRET={system.decode_file_name(secret)}"]) == [2]
      expect since.was_logged("FLEET_SECRET isn't UTF-8") and not since.was_logged("0123456789")
    }

    expect start_with(["FLEET_SECRET=café-0123456789abcdef"]).is_empty()
    expect is_saved_under("café-0123456789abcdef")
  })
}

// U+10FEE9 is UTF-8 like any other character, but is also how the environment gives the byte E9.
test "it starts exactly when the secret is 16 bytes of UTF-8, and then takes reports" (seed: u32) {
  var rng = random.new(seed), secret = List<u8>()
  characters = ["z", " ", "é", "\u{fffd}", "\u{10fee9}", "\u{10ffff}"].map(it => concat([it]))
  broken: List<List<u8>> = [[0xff], [0xe9], [0x80], [0xc0, 0xaf], [0xed, 0xa0, 0x80]]
  size = [4, 12, 15, 16, 17, 80][rng.below(6)]
  while secret.size < size {
    pieces = if rng.below(20) == 0 { broken } else { characters }
    secret.extend(pieces[rng.below(pieces.size)])
  }

  with_server(() => {
    kill()
    since = checkpoint()
    exit_codes = start_with(["FLEET_SECRET={system.decode_file_name(secret)}"])
    if secret.size >= 16 and secret.utf8() is not none {
      expect exit_codes.is_empty() and is_saved_under(secret)
    } else {
      expect exit_codes == [2] and since.was_logged("FLEET_SECRET")
    }

    expect not since.was_logged(system.decode_file_name(secret))
  })
}

// ## ADMIN_TOKENS

test "the server doesn't start with a token that could be guessed" {
  with_server(() => {
    kill()
    expect start_with(["ADMIN_TOKENS=ann:0123456789abcdef,bob:0123456789abcde"]) == [2]
    expect start_with(["ADMIN_TOKENS=ann:0123456789abcdef"]) == []
    expect ask("hosts") == "ok 0"
  })
}

// A token of exactly this many bytes, from the characters that can be written in that form.
fn draw_token(edit rng: random.Rng, index: Int, size: Int, is_json: Bool) -> Text {
  pieces: List<Text> = if is_json { ["z", ":", "é", ",", "\"", "\\"] } else { ["z", ":", "é"] }
  var drawn = "{index}"
  while drawn.size < size {
    piece = pieces[rng.below(pieces.size)]
    if drawn.size + piece.size <= size { drawn.add(piece) }
  }

  drawn
}

test "however the tokens are written, it starts exactly when each has 16 bytes" (seed: u32) {
  var rng = random.new(seed)
  is_json = rng.below(2) == 0
  tokens = List.filled_by(1 + rng.below(3), index => {
    draw_token(edit rng, index, [1, 8, 15, 16, 16, 17, 40][rng.below(7)], is_json)
  })

  name = ["ann", "an-administrator-with-a-long-name"][rng.below(2)]
  listed: Text = if is_json {
    members = tokens.map(it => "{json.quote(it).replace("z", `\u007a`)}: \"{name}\"")
    "{" ".repeat(rng.below(2))}\{{members.join(", ")}}"
  } else {
    tokens.map(it => "{name}:{it}").join(",")
  }

  with_server(() => {
    kill()
    since = checkpoint()
    exit_codes = start_with(["ADMIN_TOKENS={listed}"])
    if tokens.all(it => it.size >= 16) {
      expect exit_codes.is_empty()
      for each_token in tokens {
        expect write_bytes("admin", "auth {each_token}\n", 1s).bytes() == "ok 0\n"
        close("admin")
      }
    } else {
      expect exit_codes == [2] and not since.output().contains("listening")
      expect since.was_logged("error: set each token in ADMIN_TOKENS")
    }

    expect not tokens.any(it => it.size >= 8 and since.was_logged(it))
  })
}

// ## --silent-after

test "the limit for silence is a whole number of days from 1 to 3650" {
  with_web_role(() => {
    kill()
    for days in ["0", "3651", "1.5", "7d", "-1", "", "1e1", "0x10", "1_0", "9".repeat(30)] {
      expect (days, start_with(["--silent-after", days])) == (days, [2])
    }

    for days in [1, 3650] {
      expect start_with(["--silent-after", "{days}"]).is_empty()
      due = moment("D1") + 24h * days
      expect_answer("hosts at {due - 1us}", ["web1 web certain"])
      expect_answer("hosts at {due}", ["web1 web certain silent last D1"])
      kill()
    }
  })
}
