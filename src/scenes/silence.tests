// Hosts that go quiet, under --silent-after.
import time
import server/scenarios { move_clock, send_sigterm }
import ./stage { expect_answer, expect_saved, start_with, with_server }

with scenarios

test "hosts that were switched off stop voting, until they report again" {
  with_server(() => {
    for host in ["lab1", "lab2", "lab3", "lab4", "lab5"] {
      expect_saved(host, 1, "D1", :snapshot("lab"), "ssl=1 root=no")
    }

    for host in ["lab1", "lab2"] { expect_saved(host, 2, "D5", :change, "ssl=2") }
    expect_saved("lab3", 2, "D5", :change, "")
    all_voting = [
      "role lab voters 5 uncertain 0",
      "group lab1 lab2",
      `  differs ssl "2" votes 2/5 normal "1" votes 3/5`,
    ]
    expect_answer("drift lab at D8", all_voting)

    send_sigterm()
    for days in ["0", "3651", "1.5", "7d"] { expect start_with(["--silent-after", days]) == [2] }
    expect start_with(["--silent-after", "7"]).is_empty()
    expect_answer("drift lab at 2026-01-07T23:59:59Z", all_voting)
    lab4 = "lab4 lab certain silent last D1"
    expect_answer("drift lab at D8", [
      "role lab voters 3 uncertain 0 silent 2",
      "abstains {lab4}",
      "abstains lab5 lab certain silent last D1",
      "group lab3",
      `  differs ssl "1" votes 1/3 normal "2" votes 2/3`,
    ])

    expect_answer("unusual lab4 at D8", [lab4])
    expect_answer("settings lab4 at D8", [lab4, `set root "no"`, `set ssl "1"`])
    expect_answer("hosts at D8", [
      "lab1 lab certain",
      "lab2 lab certain",
      "lab3 lab certain",
      lab4,
      "lab5 lab certain silent last D1",
    ])
    expect_answer("history lab4 ssl at D8", [`D1 lab "1"`])

    expect_saved("lab2", 3, "D9", :change, "root=yes")
    expect_answer("unusual lab2 at D9", [
      "lab2 lab certain",
      "role lab voters 3 uncertain 0 silent 2",
      `differs root "yes" votes 1/3 normal "no" votes 2/3 since D9 host-changed`,
    ])

    expect_saved("lab4", 2, "D10", :change, "")
    expect_answer("normal lab at D10", [
      "role lab voters 4 uncertain 0 silent 1",
      `normal root "no" votes 3/4`,
      `split ssl "1" "2" votes 2/4`,
    ])
    expect_answer("unusual lab4 at D9", [lab4])

    expect_saved("lab5", 3, "D11", :change, "")
    expect_answer("drift lab at D9", [
      "role lab voters 3 uncertain 1 silent 1",
      "abstains {lab4}",
      "abstains lab5 lab uncertain missing 2 silent last D1",
      "group lab2",
      `  differs root "yes" votes 1/3 normal "no" votes 2/3`,
      "group lab3",
      `  differs ssl "1" votes 1/3 normal "2" votes 2/3`,
    ])
    expect_answer("unusual lab5 at D11", ["lab5 lab uncertain missing 2"])

    expect_answer("normal lab", ["role lab voters 0 uncertain 1 silent 4"])
    expect_saved("lab1", 3, time.format(Clock.now()), :change, "")
    expect_answer("normal lab", [
      "role lab voters 1 uncertain 1 silent 3",
      `normal root "no" votes 1/1`,
      `normal ssl "2" votes 1/1`,
    ])

    move_clock(24h * 7)
    expect_answer("normal lab", ["role lab voters 0 uncertain 1 silent 4"])
  })
}
