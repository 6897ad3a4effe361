"""Compares what questions cost, by the server's processor time.

A shared machine's speed can halve from one second to the next, so even the best of several times
can't be compared with another's best. Only times that were taken together are compared, and the
median of those comparisons counts.
"""
import statistics


def cost_of(server, question):
    """Asks once. Two of these can be compared only within one round of `is_within`."""
    began = server.processor_seconds()
    server.ask(question)
    return server.processor_seconds() - began


def is_within(limit, label, compare, rounds=15):
    """Whether the median of what `compare` gives is at most `limit`. It stops once that's settled."""
    within, over = [], []
    while max(len(within), len(over)) <= rounds // 2:
        multiple = compare()
        (within if multiple <= limit else over).append(multiple)
    print(f"{label}: {statistics.median(within + over):.1f}, against a limit of {limit}", flush=True)
    return len(within) > len(over)
