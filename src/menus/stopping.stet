// Lets the caller stop a pass over the whole problem, which can take seconds for a long cycle.
pub data Stopped {}

pub fn stop_if(should_stop: fn() -> Bool) {
  if should_stop() { fail Stopped {} }
}
