// What someone with no key or token can get from the server.
import server/scenarios { close, write_bytes }
import /src/helpers { fleet_secret, signed }
import ./stage { ask, expect_answer, expect_saved, send_datagram, token, with_dates, with_server }

with scenarios

test "nothing is answered without a token" {
  with_server(() => {
    reply = write_bytes("stranger", "{each("hosts", "auth", "auth ", "auth wrong")}\nhosts\n", 5s)
    expect reply.bytes() == "error denied\n"
    expect reply.is_closed()
  })
}

test "a line has less room before signing in" {
  with_server(() => {
    (size, refusal) = each((1_024, "error denied\n"), (1_025, "error bad-question\n"))
    reply = write_bytes("stranger", "{"x".repeat(size)}\n", 5s)
    expect reply.bytes() == refusal and reply.is_closed()
  })
}

test "a datagram without its host's signature gets no reply, and leaves no trace" {
  with_server(() => {
    body = with_dates("report web1 1 1/1 D1 snapshot web\n")
    for bytes in [signed("web2", body), concat(["\n", body]), concat([body])] {
      expect send_datagram("stranger", bytes) == ""
    }

    expect ask("hosts") == "ok 0"
  })
}

test "the shortest datagram gets a shorter reply, even with the longest number in it" {
  with_server(() => {
    host = "h".repeat(each(1, 253))
    for number in [1_000_000_000_000_000_000, 1] {
      bytes = signed(host, "report {host} {number}")
      reply = send_datagram("socket", bytes)
      expect reply == "refused {host} {number} malformed highest 1000000000000000000"
      expect reply.size + 1 < bytes.size
    }
  })
}

// Tries both ports without web1's key or a token, and returns everything that comes back.
fn stranger_transcript() -> List<Text> {
  var heard = List<Text>()
  for host in ["web1", "web2"] {
    for rest in [with_dates("1 1/1 D1 snapshot web\nset a 1"), "9 garbled", ""] {
      body = "report {host} {rest}\n"
      zeros = concat(["0".repeat(64), "\n", body])
      for bytes in [
        signed("db1", body),
        signed(host, body)[2..].map(b => b),
        zeros,
        concat([body]),
      ] {
        heard.push(send_datagram("stranger-udp", bytes))
      }
    }
  }

  questions = [
    "hosts",
    "settings web1",
    "history web1 a",
    "normal web",
    "drift web",
    "unusual web1",
    "waivers web",
    `ignore web * "x"`,
    `accept web * a absent "x"`,
    "withdraw 1",
  ]
  for question in questions {
    for opening in [
      "",
      "auth\n",
      "auth web1\n",
      "auth {token[1..]}\n",
      "auth {token}0\n",
      "auth {fleet_secret}\n",
    ] {
      reply = write_bytes("stranger", "{opening}{question}\nauth {token}0\n{question}\n", 5s)
      heard.push("{reply.bytes().utf8_lossy()}{if reply.is_closed() { "closed" } else { "open" }}")
      close("stranger")
    }
  }

  heard
}

test "what a stranger gets back is the same whatever the register holds" {
  var transcripts = List<List<Text>>()
  with_server(() => {
    transcripts.push(stranger_transcript())
    expect_saved("web1", 1, "D1", :snapshot("web"), "a=secret")
    expect_saved("web1", 3, "D2", :change, "b=secret")
    expect_answer(`ignore web a "secret"`, ["waiver 1"])
    before = ask("hosts\nsettings web1\nwaivers web")

    expect write_bytes("signed-in", "auth {token}\n", 1s).bytes() == "ok 0\n"
    transcripts.push(stranger_transcript())
    expect ask("hosts\nsettings web1\nwaivers web") == before
  })

  expect transcripts[0] == transcripts[1]
  expect Set.of(transcripts[0]).keys() == ["", "error denied\nclosed"]
}
