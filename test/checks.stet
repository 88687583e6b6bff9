// Each script in this folder gives one job the largest and the most hostile inputs that we know of,
// and fails if an answer is wrong, or takes too much time or memory. A new case belongs with the
// call that it measures:
// - reading.stet has `parse`.
// - printing.stet has printing a mask and reading that back.
// - combining.stet has the calls that take several masks, including `parse_request`.
// - trimming.stet has `trim` and `find_overlooked`.
// - updating.stet has `update`.
import tasks { Limits }

data Wrong { job: Text }

// Runs a case as a server's request would. It should need a small part of the time that it's
// allowed, so that a slow machine passes too.
pub fn check<E: Copy>(
  job: Str,
  megabytes: u16 = 64,
  time: Duration = 5s,
  is_right: concurrent fn() -> Bool fails E,
) {
  Console.print(job)
  start = Clock.monotonic()
  limits = Limits { cpu: :total(time), memory: Int(megabytes) << 20 }
  if not tasks.isolated(limits: limits, is_right) { fail Wrong { job } }
  Console.print("  {Clock.monotonic() - start}")
}
