import ./helpers { act, minute, part_at, terms_between }
import ./waiver { Terms }

fn cover_of(scopes: [Scope]) -> Cover {
  var register = Register.new()
  _ = register.receive("a", 1, part_at(0, :snapshot("web"), ""), minute(0))
  for scope in scopes {
    _ = register.add_waiver(Terms { ..terms_between(none, none), scope }, act("ann", 0))
  }

  Cover(register, "web", :waived_at(:now(minute(0))))
}

test "a prefix covers the names that start with it, and a name only itself" {
  cover = cover_of([:ignore(:exact("net")), :ignore(:prefix("net/"))])
  settings: List<Setting> = ["ne", "net", "network", "net/", "net/rack", "a/net/"]
  expect settings.map(it => cover.of_verdict(it)) == [none, 1, none, 2, 2, none]
  expect settings.map(it => cover.of_difference("a", it, none)) == [none, 1, none, 2, 2, none]
  expect cover_of([:ignore(:prefix(""))]).of_verdict("anything") == 1
}

test "an accept covers just that value on those hosts, and no verdict" {
  cover = cover_of([:accept(:prefix("eu"), "ntp", ""), :accept(:exact("us1"), "ntp", none)])
  expect cover.of_difference("eu1", "ntp", "") == 1
  expect cover.of_difference("us1", "ntp", none) == 2
  expect cover.of_difference("eu1", "ntp", each(none, "eu")) is none
  expect cover.of_difference("us1", "ntp", each("", "absent")) is none
  expect cover.of_difference("us10", "ntp", none) is none
  expect cover.of_difference("eu1", "ntp2", "") is none
  expect cover.of_verdict("ntp") is none
}

test "the lowest waiver counts, however closely the others match" {
  matching: List<Scope> = [
    :ignore(:exact("ntp")),
    :ignore(:prefix("n")),
    :ignore(:prefix("")),
    :accept(:exact("eu1"), "ntp", "eu"),
    :accept(:prefix("eu"), "ntp", "eu"),
  ]
  cover = cover_of([:ignore(:exact("other")), matching[each(0..5)], matching[each(0..5)]])
  expect cover.of_difference("eu1", "ntp", "eu") == 2
}
