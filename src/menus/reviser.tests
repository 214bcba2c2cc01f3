import ./caps { Cap }
import ./samples { any_of, every_menu, problem_of, random_caps, random_former }
import ./stopper { Stopper }

fn task_of(choices: [Choices], caps: [Cap], former: Former) -> Task {
  Task {
    problem: problem_of(choices, caps),
    seated: choices,
    former,
    cycle: Cycle { days: List.filled_by(choices.size, day => day), length: choices.size },
  }
}

// Returns true if it was told to stop, which it is from the question after `patience` on.
fn answers_truly(task: Task, patience: Int) -> Bool {
  var stopper = Stopper(:after(patience))
  progress = revise(task, 1, () => stopper.should_stop())

  counts = every_menu(task.problem.choices)
    .filter(menu => is_solution(task.problem, menu))
    .map(menu => count_new(task.former, menu))
  expect counts.all(count => count >= progress.least)
  expect progress.best.map(menu => is_solution(task.problem, menu)) else true
  expect counts.is_empty() or not progress.is_impossible

  was_stopped = stopper.has_said_stop
  expect was_stopped or progress.is_impossible or progress.is_fewest(task.former)

  // Once it's told, it only asks again on its way out.
  expect stopper.asked <= patience + 5
  was_stopped
}

test "wherever time runs out, what's been found is true, and with time it's the whole answer" {
  seed = u64(each(0..60))
  (choices, caps) = random_caps(seed)
  task = task_of(choices, caps, random_former(seed))
  var patience = 0
  while answers_truly(task, patience) { patience += 1 + patience / 8 }
}

test "gaps are filled for variety, but a repetitive menu is otherwise left alone" {
  task = task_of(any_of(4, 6), [], [[0], [0], [], [0], [], []])
  menu = revise(task, u64(each(0..5)), () => false).best else panic("there's a menu")
  expect [menu[0], menu[1], menu[3]] == [0, 0, 0]
  expect [menu[2], menu[4], menu[5]].sorted() == [1, 2, 3]
}
