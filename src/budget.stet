// How much looking for a change may do before it gives up. Counting tries isn't enough, since
// there's no limit to what one of them can cost.

pub unique type Budget { tries: Int, deadline: MonotonicTime? }

pub fn Budget.new(tries: Int, time: Duration = 10s) -> Budget {
  Budget { tries, deadline: Clock.monotonic() + time }
}

pub fn Budget.of_time(time: Duration) -> Budget { Budget.new(Int.max_value(), time) }
pub fn Budget.unlimited() -> Budget { Budget { tries: Int.max_value(), deadline: none } }

pub fn Budget.has_time(self) -> Bool {
  deadline = @deadline else return true
  Clock.monotonic() < deadline
}

// Returns false if there's no try left, or no time.
pub fn Budget.spend_try(edit self) -> Bool {
  if @tries <= 0 or not @has_time() { return false }
  @tries -= 1
  true
}
