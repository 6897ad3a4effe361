"""Fleets that scripts in both test/ and slow/ try, at different sizes."""
from harness import date, in_parts, report
from timing import cost_of, is_within


def package_parts(count, ssl):
    versions = {f"package/library-{i}": f"1.{i % 20}.3-4build1" for i in range(count - 1)}
    return in_parts({**versions, "package/openssl": ssl}, 150)


def try_fleet(server, hosts, packages, days):
    """Every host sends a snapshot and a change each day, and all but web0 upgrade on day 1."""
    before, after = package_parts(packages, "3.0.1"), package_parts(packages, "3.0.2")

    def history():
        for today in range(days):
            for index in range(hosts):
                host = f"web{index}"
                parts = after if index > 0 and today > 0 else before
                yield from report(host, 2 * today + 1, date(days=today), "snapshot web", parts)
                yield from report(host, 2 * today + 2, date(days=today), "change", [f"set backup {today}\n"])

    server.deliver(history())

    differs = f'differs package/openssl "3.0.1" votes 1/{hosts} normal "3.0.2" votes {hosts - 1}/{hosts}'
    assert server.ask("drift web")[1:] == ["group web0", f"  {differs}"]
    assert server.ask(f"drift web at {date()}") == [f"role web voters {hosts} uncertain 0"]
    assert server.ask("unusual web0")[2:] == [f"{differs} since {date(days=1)} vote-changed"]
    assert len(server.ask("normal web")) == packages + 2
    assert len(server.ask("history web1 backup")) == days
    assert sum(line.endswith(" web certain") for line in server.ask("hosts")) == hosts


def adds_little(server, question, baseline, hosts_question):
    """Whether `question` costs more than `baseline` by at most five times what `hosts` does."""
    def multiple_added():
        return (cost_of(server, question) - cost_of(server, baseline)) / cost_of(server, hosts_question)

    return is_within(5, question, multiple_added)


def try_empty_changes(server, minutes_apart):
    """For 30 days, 60 hosts send only empty changes. The server needs --silent-after 7."""
    d1, d31, d32, d33, d39 = (date(days=n - 1) for n in (1, 31, 32, 33, 39))
    last = 1 + 30 * 1440 // minutes_apart

    def history():
        for index in range(60):
            parts = in_parts({f"package/p{n}": 2 if (index, n) == (0, 7) else 1 for n in range(2000)}, 250)
            yield from report(f"beat{index}", 1, d1, "snapshot beat", parts)
        for number in range(2, last + 1):
            when = date(minutes=(number - 1) * minutes_apart)
            for index in range(60):
                yield from report(f"beat{index}", number, when, "change", [""])

    server.deliver(history())
    differs = 'differs package/p7 "2" votes 1/60 normal "1" votes 59/60'
    assert server.ask(f"drift beat at {d31}") == ["role beat voters 60 uncertain 0", "group beat0", f"  {differs}"]
    assert server.ask(f"unusual beat0 at {d31}")[2:] == [f"{differs} since {d1} joined"]

    for topic in ["normal beat", "drift beat", "unusual beat0"]:
        assert adds_little(server, f"{topic} at {d31}", f"{topic} at {d1}", f"hosts at {d31}"), topic

    server.deliver(report("beat1", last + 2, d33, "change", [""]))
    assert server.ask(f"drift beat at {d33}")[:2] == [
        "role beat voters 59 uncertain 1",
        f"abstains beat1 beat uncertain missing {last + 1}",
    ]

    server.deliver(report("beat1", last + 1, d32, "change", ["set package/p7 2\n"]))
    differs = 'differs package/p7 "2" votes 2/60 normal "1" votes 58/60'
    assert server.ask(f"unusual beat1 at {d33}")[-1] == f"{differs} since {d32} host-changed"
    assert server.ask(f"normal beat at {d39}")[0] == "role beat voters 1 uncertain 0 silent 59"
