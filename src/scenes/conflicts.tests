// Hosts that reuse their numbers.
import tasks
import server/scenarios { kill, move_clock, power_loss, set_disk_fault, start }
import ./stage {
  ask, datagram_of, expect_answer, expect_saved, part_on, send, send_datagram, with_server,
}

with scenarios

test "a reinstalled host is uncertain until it sends a newer snapshot" {
  with_server(() => {
    expect_saved("web1", 1, "D1", :snapshot("web"), "a=1")
    reinstalled = datagram_of("web1", 1, part_on("D2", :snapshot("web"), "a=2"))
    expect send_datagram("web1", reinstalled) == "refused web1 1 conflict highest 1"
    expect_saved("web1", 2, "D3", :change, "b=1")
    for _ in 0..2 {
      expect_answer("settings web1", ["web1 web uncertain conflict 1", `set a "1"`, `set b "1"`])
      expect_answer("settings web1 at 2026-01-01T12:00:00Z", ["web1 web certain", `set a "1"`])
      kill()
      start([])
    }

    expect_saved("web1", 3, "D4", :snapshot("web"), "a=2 b=1")
    for _ in 0..2 {
      expect_answer("hosts", ["web1 web certain"])
      expect_answer("history web1 a", [`D1 web "1"`, "D2 web uncertain", `D4 web "2"`])
      move_clock(24h * 400)
      expect send_datagram("web1", reinstalled) == "refused web1 1 conflict highest 3"
    }
  })
}

test "a host that reuses a change's number doesn't vote until it sends a whole snapshot" {
  with_server(() => {
    for (host, edits) in [("db1", "port=22"), ("db2", "port=22"), ("db3", "port=2222")] {
      expect_saved(host, 1, "D1", :snapshot("db"), edits)
    }

    expect_saved("db1", 2, "D2", :change, "")
    expect send("db1", 2, "D3", :change, "port=23") == "refused db1 2 conflict highest 2"
    expect_answer("drift db", [
      "role db voters 2 uncertain 1",
      "abstains db1 db uncertain conflict 2",
      `split port "22" "2222" votes 1/2`,
    ])

    expect_saved("db1", 4, "D4", :change, "")
    expect_answer("unusual db1", ["db1 db uncertain missing 3 conflict 2"])
    expect_saved("db1", 3, "D3", :change, "")
    expect_answer("unusual db1", ["db1 db uncertain conflict 2"])

    expect_saved("db1", 5, "D5", :snapshot("db"), "port=22", 1, 2)
    expect_answer("unusual db1", ["db1 db uncertain missing 5 conflict 2"])
    expect_saved("db1", 5, "D5", :snapshot("db"), "", 2, 2)
    expect_answer("unusual db1", ["db1 db certain", "role db voters 3 uncertain 0"])
    expect_answer("unusual db3", [
      "db3 db certain",
      "role db voters 3 uncertain 0",
      `differs port "2222" votes 1/3 normal "22" votes 2/3 since D5 vote-changed`,
    ])
  })
}

test "a refused snapshot that's saved under a higher number leaves no uncertain stretch" {
  with_server(() => {
    expect_saved("app1", 1, "D1", :snapshot("app"), "a=1")
    for number in each([1, 2], [2, 1]) {
      reply = send("app1", number, "D2", :snapshot("app"), "a=2")
      expect reply.starts_with(if number == 1 { "refused app1 1 conflict" } else { "saved app1 2" })
    }

    expect_answer("history app1 a", [`D1 app "1"`, `D2 app "2"`])

    far_ahead = send("app1", 2, "2099-01-01T00:00:00Z", :change, "")
    expect far_ahead == "refused app1 2 in-future highest 2"
    expect_answer("hosts", ["app1 app certain"])
  })
}

// It's sent twice at once, since a repeat mustn't be refused before the first's effect is safe.
test "whatever fails, a conflict that was refused is kept" {
  with_server(() => {
    expect_saved("web1", 1, "D1", :snapshot("web"), "a=1")
    bytes = datagram_of("web1", 1, part_on("D2", :snapshot("web"), "a=2"))
    replies = simulate(() => tasks.map_index(2, i => send_datagram("socket-{i}", bytes)))
    power_loss()
    start([])
    answer = ask("hosts")
    was_refused = replies.has("refused web1 1 conflict highest 1")
    was_kept = answer == "ok 1\nweb1 web uncertain conflict 1"
    expect was_kept or (answer == "ok 1\nweb1 web certain" and not was_refused)
  })
}

test "a conflict that can't be saved isn't refused" {
  with_server(() => {
    expect_saved("web1", 1, "D1", :snapshot("web"), "a=1")
    set_disk_fault(:full)
    expect send("web1", 1, "D2", :snapshot("web"), "a=2") == "try-later web1 1"
    set_disk_fault(:ok)
    expect send("web1", 1, "D2", :snapshot("web"), "a=2") == "refused web1 1 conflict highest 1"
    expect_answer("hosts", ["web1 web uncertain conflict 1"])
  })
}
