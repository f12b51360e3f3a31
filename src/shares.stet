// Limits how much of the machine one group's requests can take. Runs get fair turns from
// background.stet, but reading a file, validating a submission and writing a large sheet happen in
// requests, which a group may send by the hundred.
import error
import server/slots

// A request that waits behind its group's others needs this as its route's time limit. It allows
// for a whole quota of the largest submissions.
pub const time_limit = 10m

// Does `work` once none of this group's other requests is doing any. Other groups never wait for
// it. Read what's large inside `work`, so that a request doesn't hold that while it waits.
pub fn one_at_a_time<R>(group: Str, work: fn() -> R fails error.Error) -> R {
  slots.run_when_free(group, () => 1, time_limit, work)
    else fail error.unavailable("the group's other requests took too long", code: "busy")
}
