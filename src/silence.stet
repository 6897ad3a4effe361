// When a host has been quiet for too long to vote.

// How one question judges silence: a host is silent if its latest report is at least `limit` old at
// `judged_at`.
pub data Silence { limit: Duration, judged_at: Moment }

// When a host with this latest report fell silent, or none if it hasn't by `judged_at`.
pub fn Silence.start_after(self, last_report: Moment?) -> Moment? {
  last = try last_report
  if @judged_at - last >= @limit { last + @limit } else { none }
}
