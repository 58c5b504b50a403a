// Counts plain verdicts one by one, to compare with a replay's tally.

import weighscreen { Reason, Tally, Verdict }

pub data Counts {
  stops: Int = 0,
  newly_stopped: Int = 0,
  newly_passed: Int = 0,
  reasons: Map<Reason, Int> = Map(),
}

pub fn Counts.add(edit self, before: Verdict, after: Verdict) {
  @stops += Int(after.signal() == :pull_in)
  @newly_stopped += Int(before.signal() == :pass and after.signal() == :pull_in)
  @newly_passed += Int(before.signal() == :pull_in and after.signal() == :pass)
  for reason in after.reasons { @reasons.increment(reason) }
}

pub fn Counts.matches(self, tally: Tally) -> Bool {
  (@stops, @newly_stopped, @newly_passed) == (tally.stops, tally.newly_stopped, tally.newly_passed)
    and Reason.all.all(reason => tally.count(reason) == (@reasons.get(reason) else 0))
}
