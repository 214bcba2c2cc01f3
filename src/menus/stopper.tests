// Stands in for a caller who may say to stop. It counts the questions, which measure work in a way
// that no machine's speed affects.

pub type Stop =
  | not_at_all
  | after(Int)    // at every question after this many
  | only_at(Int)  // at just this question, counting from 1

pub type Stopper {
  stop: Stop,
  pub readonly asked: Int = 0,
  pub readonly has_said_stop: Bool = false,
}

pub fn Stopper.new(stop: Stop) -> Stopper { Stopper { stop } }

pub fn Stopper.should_stop(edit self) -> Bool {
  @asked += 1
  answer = match @stop {
    :not_at_all => false
    :after(patience) => @asked > patience
    :only_at(question) => @asked == question
  }

  if answer { @has_said_stop = true }
  answer
}
