// An administrator's connection, and the saving of waivers and withdrawals.
import tasks
import server/scenarios { power_loss, set_disk_fault, start }
import ./stage { ask, bobs_token, expect_answer, token, waivers_of, with_server, with_web_role }

with scenarios

test "a mistyped question doesn't end the session" {
  with_server(() => {
    expect ask("hots\nsettings web1\nhosts") == "error bad-question\nerror unknown-host\nok 0"
  })
}

test "the longest question is answered, and an overlong line ends the session" {
  with_server(() => {
    longest = "history {"h".repeat(253)} {"s".repeat(512)} at 2027-01-01T00:00:00.000000+01:00"
    expect ask(longest) == "error unknown-host"
    expect ask("{"x".repeat(65_536)}\nhosts") == "error bad-question\nok 0"
    expect ask("{"x".repeat(65_537)}\nhosts") == "error bad-question"
  })
}

// ## Commands

test "a command is acknowledged or refused, and a refusal doesn't end the session" {
  with_web_role(() => {
    expect ask("ignore db a \"x\"\nwithdraw 1\nwithdraw 0\nignore web a\nignore web a \"x\"")
      == "error unknown-role\nerror unknown-waiver\nerror unknown-waiver\nerror bad-question\n"
        + "ok 1\nwaiver 1"
    expect ask(`ignore web a until D1 "x"`) == "error bad-question"
    expect_answer(`accept web * a absent "x"`, ["waiver 2"])
    for _ in 0..2 { expect_answer("withdraw 1", ["withdrawn 1"]) }
  })
}

test "a command that can't be saved isn't acknowledged" {
  with_web_role(() => {
    for (line, reply) in [(`ignore web a "x"`, "waiver 1"), ("withdraw 1", "withdrawn 1")] {
      set_disk_fault(:full)
      before = ask("waivers web")
      expect ask(line) == "error try-later"
      expect ask("waivers web") == before
      set_disk_fault(:ok)
      expect_answer(line, [reply])
    }
  })
}

const administrators: List<(Text, Text)> = [("ann", token), ("bob", bobs_token)]

// ann and bob each send a line at the same time. Returns their replies.
fn ask_together(line: Str) -> List<Text> {
  tasks.map_index(2, i => ask(line, administrators[i].1, socket: administrators[i].0))
}

test "waivers that are made at once get their own numbers, and one withdrawal stands" {
  with_web_role(() => {
    (made, withdrawn) = simulate(only: [], () => {
      (ask_together(`ignore web a "x"`), ask_together("withdraw 1"))
    })

    expect made.sorted() == ["ok 1\nwaiver 1", "ok 1\nwaiver 2"]
    expect withdrawn == ["ok 1\nwithdrawn 1", "ok 1\nwithdrawn 1"]
    (first, second) = if made[0].ends_with("1") { ("ann", "bob") } else { ("bob", "ann") }
    listed = waivers_of("web")
    expect listed[0].replace(`withdrawn by "bob"`, `withdrawn by "ann"`)
      == "waiver 1 ended ignore web a from T \"x\" by \"{first}\" T withdrawn by \"ann\" T"
    expect listed[1..] == ["waiver 2 active ignore web a from T \"x\" by \"{second}\" T"]
  })
}

test "whatever fails, a waiver that was acknowledged is kept" {
  with_web_role(() => {
    replies = simulate(() => ask_together(`ignore web a "x"`))
    power_loss()
    start([])

    // A fault may set the clock back, and by that clock the waiver would be pending.
    listed = waivers_of("web", "at 2028-01-01T00:00:00Z")
    for i, reply in replies {
      number = reply.strip_prefix("ok 1\nwaiver ") else continue
      name = administrators[i].0
      expect listed.has("waiver {number} active ignore web a from T \"x\" by \"{name}\" T")
    }
  })
}

// It's sent twice at once, since a repeat mustn't be acknowledged before the first is safe.
test "whatever fails, a withdrawal that was acknowledged is kept" {
  with_web_role(() => {
    expect_answer(`ignore web a "x"`, ["waiver 1"])
    standing = ask("waivers web")
    replies = simulate(() => ask_together("withdraw 1"))
    power_loss()
    start([])
    answer = ask("waivers web")
    was_kept = answer.starts_with("{standing.replace("active", "ended")} withdrawn by ")
    expect was_kept or (answer == standing and not replies.has("ok 1\nwithdrawn 1"))
  })
}
