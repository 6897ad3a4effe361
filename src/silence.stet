// When a host has been quiet for too long to vote.

// How one question judges silence: a host is silent if, at `time`, its latest report is at least
// `limit` old. A question has none if the server was given no limit.
pub data Silence { limit: Duration, time: Moment }

// When a host with this latest report fell silent, or none if it hasn't by the question's time.
pub fn Silence.start_after(self, last_report: Moment?) -> Moment? {
  last = try last_report
  if @time - last >= @limit { last + @limit } else { none }
}
