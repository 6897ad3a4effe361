// The times by which one question looks at the hosts.
import ./silence { Silence }

// The question covers the reports and conflicts that are dated up to `reports_through`. `silence`
// has a time of its own, which is never later, and is none if the server was given no limit.
pub data AsOf { reports_through: Moment, silence: Silence? }
