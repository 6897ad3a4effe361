// Sends datagrams, and checks the replies and what's saved.
import random
import tasks
import server/scenarios { power_loss, set_disk_fault, start }
import /src/helpers { signed }
import ./stage {
  ask, datagram_of, expect_answer, expect_saved, part_on, send, send_datagram, with_dates,
  with_server,
}

with scenarios

test "a report is acknowledged or refused" {
  with_server(() => {
    expect_saved("web1", 3, "D5", :snapshot("web"), "a=1", 2, 2)
    expect send("web1", 3, "D5", :snapshot("web"), "a=2", 2, 2)
      == "refused web1 3 conflict highest 3"
    expect send("web1", 2, "D6", :change, "a=2") == "refused web1 2 out-of-order highest 3"
    expect send("web1", 4, "2029-01-01T00:00:00Z", :change, "a=2")
      == "refused web1 4 in-future highest 4"
    expect send("web1", 4, "D6", :change, "a={"x".repeat(9_000)}")
      == "refused web1 4 malformed highest 4"
    expect ask("hosts") == "ok 1\nweb1 - uncertain no-snapshot missing 1-4 conflict 3"
  })
}

test "a signed report whose first line isn't UTF-8 is refused, and leaves a gap" {
  with_server(() => {
    expect_saved("web1", 1, "D1", :snapshot("web"), "a=1")
    body = concat([with_dates("report web1 2 1/1 D2 snapshot caf"), [0xe9], "\nset a 2\n"])
    expect send_datagram("web1", signed("web1", body)) == "refused web1 2 malformed highest 2"
    expect ask("hosts") == "ok 1\nweb1 web uncertain missing 2"
  })
}

// Ends the signature's line with CR LF, which leaves the signature right.
fn with_cr_after_signature(bytes: [u8]) -> List<u8> { concat([bytes[..64], "\r", bytes[64..]]) }

test "every line of a datagram may end with CR LF, and is signed as it's sent" {
  with_server(() => {
    expect_saved("win1", 1, "D1", :snapshot("win"), "x=1")
    body = with_dates("report win1 2 1/1 D2 change\r\nset x 2\r\n")
    expect send_datagram("win1", with_cr_after_signature(signed("win1", body))) == "saved win1 2 1"
    expect_answer("settings win1 at D3", ["win1 win certain", `set x "2"`])

    expect_saved("win1", 2, "D2", :change, "x=2")
    converted = datagram_of("win1", 3, part_on("D3", :change, "x=3")).replace("\n", "\r\n")
    expect send_datagram("win1", converted) == ""
    expect_answer("settings win1 at D3", ["win1 win certain", `set x "2"`])
  })
}

test "a host whose name isn't valid is told so, if it signs under that name" {
  with_server(() => {
    expect_saved("win1", 1, "D1", :snapshot("win"), "x=1")
    before = ask("hosts")
    body = with_dates("report Win1 3 1/1 D3 snapshot win\n")
    expect send_datagram("Win1", signed("Win1", body)) == "refused Win1 3 bad-name"
    expect send_datagram("Win1", signed("win1", body)) == ""
    expect ask("hosts") == before

    // This refusal writes nothing, so it never meets the fault.
    set_disk_fault(:full, optional: true)
    expect send_datagram("Win1", signed("Win1", body)) == "refused Win1 3 bad-name"
  })
}

fn draw_name(edit rng: random.Rng) -> List<u8> {
  var name = List.filled([1, 2, 4, 253, 254][rng.below(5)], u8('w'))
  odd: List<u8> = ['0', '-', '_', '.', 'W', '!', '~', '/', '"', '*', 0, 0x1b, 0x7f, 0xe9]
  for _ in 0..rng.below(3) { name[rng.below(name.size)] = odd[rng.below(odd.size)] }
  if rng.below(8) == 0 { concat([name, "é"]) } else { name }
}

test "a datagram is answered exactly when it's signed for a printable name and a number" (
  seed: u32,
) {
  var rng = random.new(seed)
  with_server(() => {
    for _ in 0..10 {
      name = draw_name(edit rng)
      number = [0, 1, 7, 1_000_000_000_000_000_000, 1_000_000_000_000_000_001][rng.below(5)]
      rests = [
        concat([""]),
        concat(["\r\n"]),
        concat([with_dates(" 1/1 D1 snapshot web\nset a 1\n")]),
        concat([" ", [0xff], "\n", "x".repeat(9_000)]),
      ]
      signer = if rng.below(4) == 0 { name.lower_ascii() } else { name }
      bytes = signed(signer, concat(["report ", name, " {number}", rests[rng.below(rests.size)]]))
      before = ask("hosts")
      reply = send_datagram("socket", bytes)

      is_printable = name.size <= 253 and name.all(c => 0x21 <= c <= 0x7e)
      is_valid = name.all(c => c is 'a'..='z' | '0'..='9' | '.' | '_' | '-')
      subject = "{name.utf8_lossy()} {number}"
      expect reply.size + 1 < bytes.size
      if signer != name or not is_printable or not (1 <= number <= 1_000_000_000_000_000_000) {
        expect reply == "" and ask("hosts") == before
      } else if is_valid {
        expect reply.contains(" {subject} ") and not reply.contains("bad-name")
      } else {
        expect reply == "refused {subject} bad-name" and ask("hosts") == before
      }
    }
  })
}

// ## Failures and races

test "a report that can't be saved isn't acknowledged" {
  with_server(() => {
    set_disk_fault(:full)
    expect send("web1", 1, "D1", :snapshot("web"), "a=1") == "try-later web1 1"
    expect ask("hosts") == "ok 0"

    set_disk_fault(:ok)
    expect_saved("web1", 1, "D1", :snapshot("web"), "a=1")
  })
}

test "when different reports with one number arrive at once, only one is saved" {
  with_server(() => {
    replies = simulate(only: [], () => tasks.map_index(3, i => {
      send_datagram("socket-{i}", datagram_of("web1", 1, part_on("D1", :snapshot("web"), "a={i}")))
    }))

    conflict = "refused web1 1 conflict highest 1"
    expect replies.sorted() == [conflict, conflict, "saved web1 1 1"]
    expect ask("hosts") == "ok 1\nweb1 web uncertain conflict 1"
  })
}

// The report is sent twice at once, since a repeat mustn't be acknowledged before the first is
// safe.
test "whatever fails, a report that was acknowledged is kept" {
  with_server(() => {
    bytes = datagram_of("web1", 1, part_on("D1", :snapshot("web"), "a=1"))
    replies = simulate(() => tasks.map_index(2, i => send_datagram("socket-{i}", bytes)))
    power_loss()
    start([])
    answer = ask("settings web1")
    was_kept = answer == "ok 2\nweb1 web certain\nset a \"1\""
    expect was_kept or (answer == "error unknown-host" and not replies.has("saved web1 1 1"))
  })
}

test "parts that arrive at once make one snapshot" {
  with_server(() => {
    replies = simulate(only: [], () => tasks.map_index(3, i => {
      bytes = datagram_of("web1", 1, part_on("D1", :snapshot("web"), "last={i}", i + 1, 3))
      send_datagram("socket-{i}", bytes)
    }))

    expect replies == ["saved web1 1 1", "saved web1 1 2", "saved web1 1 3"]
    expect ask("settings web1") == "ok 2\nweb1 web certain\nset last \"2\""
  })
}
