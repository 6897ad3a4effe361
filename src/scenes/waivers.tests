// What waivers hide, and when they're in force.
import server/scenarios { kill, move_clock, start, write_bytes }
import ./stage {
  ask, bobs_token, expect_answer, expect_saved, token, waivers_of, with_dates, with_server,
  with_web_role,
}

with scenarios

const edge_waivers: List<Text> = [
  `ignore edge net/* from D2 "per host"`,
  `accept edge eu* ntp "eu" from D2 "local time server"`,
  `accept edge us3 root "yes" from D5 until D8 "repair"`,
  `accept edge us2 net/rack "r2" from D1 "moved"`,
]

const all_vote = "role edge voters 5 uncertain 0"
const root_differs = `differs root "yes" votes 2/5 normal "no" votes 3/5`

// Five hosts each have their own name and their region's time server. us2 is in another rack, and
// eu1 and us3 allow root from D5. The first `waiver_count` of `edge_waivers` have been made.
fn with_edge_role(waiver_count: Size, scenario: fn()) {
  with_server(() => {
    for host in ["eu1", "eu2", "us1", "us2", "us3"] {
      rack = if host == "us2" { "r2" } else { "r1" }
      edits = "net/name={host} ntp={host[..2]} root=no net/rack={rack}"
      expect_saved(host, 1, "D1", :snapshot("edge"), edits)
    }

    for host in ["eu1", "us3"] { expect_saved(host, 2, "D5", :change, "root=yes") }
    make_edge_waivers(waiver_count)
    scenario()
  })
}

fn make_edge_waivers(count: Size) {
  for index, line in edge_waivers[..count] { expect_answer(line, ["waiver {index + 1}"]) }
}

test "an ignore hides what it matches, but not before its start, or from a question for all" {
  with_edge_role(waiver_count: 1, () => {
    expect_answer("normal edge", [
      all_vote,
      `normal ntp "us" votes 3/5`,
      `normal root "no" votes 3/5`,
      "waiver 1 hides 2",
    ])
    expect_answer("unusual us2", ["us2 edge certain", all_vote, "waiver 1 hides 1"])
    for question in ["unusual us2 at D1", "unusual us2 all"] {
      expect_answer(question, [
        "us2 edge certain",
        all_vote,
        `differs net/rack "r2" votes 1/5 normal "r1" votes 4/5 since D1 joined`,
      ])
    }
  })
}

test "drift groups hosts by what isn't waived, unless it's asked for all" {
  with_edge_role(waiver_count: 0, () => {
    unwaived = ask("drift edge")
    expect unwaived.lines()[2].starts_with("split net/name ")
    expect unwaived.lines().filter(it => it.starts_with("group "))
      == ["group eu1", "group eu2", "group us2", "group us3"]

    make_edge_waivers(2)
    expect_answer("drift edge", [
      all_vote,
      "group eu1 us3",
      "  {root_differs}",
      "waiver 1 hides 2",
      "waiver 2 hides 2",
    ])
    expect ask("drift edge all") == unwaived
  })
}

test "an accept hides a difference only until its end" {
  with_edge_role(waiver_count: 3, () => {
    expect_answer("unusual us3 at D5", ["us3 edge certain", all_vote, "waiver 3 hides 1"])
    for question in ["unusual us3 at D8", "unusual us3"] {
      expect_answer(question, [
        "us3 edge certain",
        all_vote,
        "{root_differs} since D5 host-changed",
      ])
    }
  })
}

test "an accept stops hiding a difference when the host's value changes" {
  with_edge_role(waiver_count: 3, () => {
    expect_saved("eu2", 2, "D9", :change, "ntp=pool")
    expect_answer("unusual eu2", [
      "eu2 edge certain",
      all_vote,
      `differs ntp "pool" votes 1/5 normal "us" votes 3/5 since D1 joined`,
    ])
  })
}

// eu2 changes its time server on D9, and us1 and us2 are uncertain from D10.
fn unsettle_edge_role() {
  expect_saved("eu2", 2, "D9", :change, "ntp=pool")
  for host in ["us1", "us2"] {
    expect_saved(host, 2, "D10", :change, "")
    expect_saved(host, 4, "D11", :change, "")
  }
}

const unsettled_drift = [
  "role edge voters 3 uncertain 2",
  "abstains us1 edge uncertain missing 3",
  "abstains us2 edge uncertain missing 3",
  `split ntp "eu" "pool" "us" votes 1/3`,
  "group eu2",
  `  differs root "no" votes 1/3 normal "yes" votes 2/3`,
  "waiver 1 hides 1",
]

test "no waiver hides an uncertain host, and an accept hides no split" {
  with_edge_role(waiver_count: 3, () => {
    unsettle_edge_role()
    expect_answer("drift edge", unsettled_drift)
  })
}

test "what's hidden counts for the lowest waiver that was in force at the time asked about" {
  with_edge_role(waiver_count: 4, () => {
    unsettle_edge_role()
    expect_answer("unusual us2 at D1", ["us2 edge certain", all_vote, "waiver 4 hides 1"])
    expect_answer("unusual us2 at D2", ["us2 edge certain", all_vote, "waiver 1 hides 1"])
  })
}

// The role is unsettled, bob and then ann have withdrawn waiver 1, and the server has been killed
// since.
fn with_withdrawal(scenario: fn()) {
  with_edge_role(waiver_count: 4, () => {
    unsettle_edge_role()
    for each_token in [bobs_token, token] {
      expect ask("withdraw 1", each_token) == "ok 1\nwithdrawn 1"
    }

    kill()
    start([])
    scenario()
  })
}

test "a withdrawn waiver hides nothing now, but still does in the past" {
  with_withdrawal(() => {
    uncovered = `split net/name "eu1" "eu2" "us3" votes 1/3`
    expect_answer("drift edge", unsettled_drift[..3] + [uncovered] + unsettled_drift[3..6])
    expect_answer("drift edge at D12", unsettled_drift)
  })
}

fn states_in(listed: [Text]) -> Text { listed.map(line => line.words().list()[2]).join(" ") }

test "waivers gives each one's state at the time asked about, and who first withdrew it" {
  with_withdrawal(() => {
    listed = waivers_of("edge")
    expect states_in(listed) == "ended active ended active"
    expect listed[0] == with_dates(
      `waiver 1 ended ignore edge net/* from D2 "per host" by "ann" T withdrawn by "bob" T`
    )
    expect listed[2] == with_dates(
      `waiver 3 ended accept edge us3 root "yes" from D5 until D8 "repair" by "ann" T`
    )
    expect states_in(waivers_of("edge", "at D4")) == "active active pending active"
  })
}

test "a command that's refused changes no waiver, and takes no number" {
  with_withdrawal(() => {
    before = ask("waivers edge")
    expect ask(`ignore nope a "x"`) == "error unknown-role"
    expect ask("withdraw 5") == "error unknown-waiver"
    for line in [
      `ignore edge a`,
      `ignore edge a ""`,
      `accept edge eu1 root yes "x"`,
      `ignore edge a from D2 until D2 "x"`,
      `withdraw 2 at D2`,
    ] {
      expect ask(line) == "error bad-question"
    }

    expect write_bytes("stranger", "ignore edge * \"x\"\n", 5s).bytes() == "error denied\n"
    expect ask("waivers edge") == before
    expect_answer(`ignore edge a "x"`, ["waiver 5"])
  })
}

test "a long value that's accepted is hidden from the very next question, but not in the past" {
  with_withdrawal(() => {
    banner = "x".repeat(5_000)
    expect_saved("eu1", 3, "D13", :change, "motd={banner}")
    at_once = ask("accept edge eu1 motd \"{banner}\" \"banner\"\nunusual eu1")
    expect at_once
      == "ok 1\nwaiver 5\nok 3\neu1 edge certain\nrole edge voters 3 uncertain 2\n"
        + "waiver 5 hides 1"
    expect_answer("unusual eu1 at D13", [
      "eu1 edge certain",
      "role edge voters 3 uncertain 2",
      "differs motd \"{banner}\" votes 1/3 normal absent votes 2/3 since D13 host-changed",
    ])
  })
}

// ## A clock that's set back

test "a waiver is in force at once, though the clock was set back just before it" {
  with_web_role(() => {
    move_clock(each(-30s, -2h))
    expect_answer(`ignore web a "x"`, ["waiver 1"])
    expect waivers_of("web") == [`waiver 1 active ignore web a from T "x" by "ann" T`]
  })
}

test "a withdrawn waiver doesn't come back when the clock is set back" {
  with_web_role(() => {
    expect_answer(`ignore web a from D1 "x"`, ["waiver 1"])
    expect_answer("withdraw 1", ["withdrawn 1"])
    before = ask("waivers web")
    move_clock(-2h)
    expect_answer("withdraw 1", ["withdrawn 1"])
    expect ask("waivers web") == before and before.contains("waiver 1 ended ")
  })
}
