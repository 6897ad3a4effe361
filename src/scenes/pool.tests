// One small role, whose reports meet the edges of the protocol.
import server/scenarios { send_sigterm }
import /src/helpers { signed }
import ./stage {
  expect_answer, expect_saved, send_datagram, start_with, waivers_of, with_dates, with_server,
}

with scenarios

// Three hosts have x at 1 on D1, and fall silent after seven days.
fn with_pool_role(scenario: fn()) {
  with_server(() => {
    send_sigterm()
    expect start_with(["--silent-after", "7"]).is_empty()
    for host in ["pool1", "pool2", "pool3"] {
      expect_saved(host, 1, "D1", :snapshot("pool"), "x=1")
    }

    scenario()
  })
}

test "a change whose empty part arrives first is missing until its edits do" {
  with_pool_role(() => {
    expect_saved("pool3", 2, "D2", :change, "", 2, 2)
    expect_answer("settings pool3 at D2", ["pool3 pool uncertain missing 2", `set x "1"`])
    expect_saved("pool3", 2, "D2", :change, "x=2", 1, 2)
    expect_answer("settings pool3 at D2", ["pool3 pool certain", `set x "2"`])
  })
}

test "an empty snapshot removes every setting, even after over a batch of empty changes" {
  set_time_limit(120s)
  with_pool_role(() => {
    expect_saved("pool3", 2, "D2", :change, "", 2, 2)
    expect_saved("pool3", 2, "D2", :change, "x=2", 1, 2)
    for number in 3..=1_500 { expect_saved("pool3", number, "D3", :change, "") }
    expect_saved("pool3", 1_501, "D4", :snapshot("pool"), "")
    expect_answer("history pool3 x", [`D1 pool "1"`, `D2 pool "2"`, "D4 pool absent"])
    expect_answer("unusual pool3 at D4", [
      "pool3 pool certain",
      "role pool voters 3 uncertain 0",
      `differs x absent votes 1/3 normal "1" votes 2/3 since D2 host-changed`,
    ])
  })
}

test "a time is cut to microseconds, and of two edits to one setting the later wins" {
  with_pool_role(() => {
    body = "report pool1 2 1/1 2026-01-05T01:00:00.1234567+01:00 change\nset x 3\nset x 4\n"
    expect send_datagram("pool1", signed("pool1", body)) == "saved pool1 2 1"
    expect_answer("history pool1 x", [`D1 pool "1"`, `2026-01-05T00:00:00.123456Z pool "4"`])
  })
}

test "carriage returns count toward a datagram's 8,192 bytes" {
  with_pool_role(() => {
    opening = with_dates("report pool2 2 1/1 D6 change\nset pad ")
    body = "{opening}{"a".repeat(8_192 - signed("pool2", "{opening}\n").size)}\n"
    with_cr = signed("pool2", body.replace("\n", "\r\n"))
    expect send_datagram("pool2", concat([with_cr[..64], "\r", with_cr[64..]]))
      == "refused pool2 2 malformed highest 2"
    expect send_datagram("pool2", signed("pool2", body)) == "saved pool2 2 1"
  })
}

// Each host has another x, and last reported on another day. Only pool2 has pad, which is ignored.
fn with_split_pool(scenario: fn()) {
  with_pool_role(() => {
    expect_saved("pool3", 2, "D4", :snapshot("pool"), "")
    expect_saved("pool1", 2, "D5", :change, "x=4")
    expect_saved("pool2", 2, "D6", :change, "pad=a")
    expect_answer(`ignore pool pad from D1 "\ud800"`, ["waiver 1"])
    scenario()
  })
}

const split_three_ways = [
  "role pool voters 3 uncertain 0",
  `split x "1" "4" absent votes 1/3`,
  "waiver 1 hides 1",
]

test "half a surrogate pair is a reason, and is read as U+FFFD" {
  with_split_pool(() => {
    expect waivers_of("pool")
      == [with_dates("waiver 1 active ignore pool pad from D1 \"\u{fffd}\" by \"ann\" T")]
    expect_answer("drift pool at D6", split_three_ways)
  })
}

test "a silent host's value drops out of a split" {
  with_split_pool(() => {
    expect_answer("drift pool at D11", [
      "role pool voters 2 uncertain 0 silent 1",
      "abstains pool3 pool certain silent last D4",
      `split x "1" "4" votes 1/2`,
      "waiver 1 hides 1",
    ])
  })
}

test "the answers are the same after a restart with the tokens as a JSON object" {
  with_split_pool(() => {
    send_sigterm()
    tokens = `ADMIN_TOKENS={"0123456789abcdef": "ann"}`
    expect start_with([tokens, "--silent-after", "7"]).is_empty()
    expect_answer("drift pool at D6", split_three_ways)
  })
}
