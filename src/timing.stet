// Whether something that began at `since` is still within its time limit. It isn't if the clock has
// been set back to before it began, since that would otherwise prolong it.
pub fn is_within(limit: Duration, since: Moment, now: Moment) -> Bool {
  since <= now < since + limit
}
