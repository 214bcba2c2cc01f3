// Lets the caller stop a pass over the whole problem, which can take seconds for a long cycle.
pub data Stopped {}

pub fn stop_if(should_stop: fn() -> Bool) {
  if should_stop() { fail Stopped {} }
}

// Each part of a search asks whether to stop for itself, so once the caller has said so, the answer
// has to stay true. The caller isn't asked again.
pub type Latch { is_stopped: Bool }

pub fn Latch.new() -> Latch { Latch { is_stopped: false } }

pub fn Latch.ask(edit self, should_stop: fn() -> Bool) -> Bool {
  if not @is_stopped { @is_stopped = should_stop() }
  @is_stopped
}
