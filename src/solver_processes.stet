// The solvers that are running, each a child process that's working on one recipe.
import children { Children }
import cli
import error
import exec
import tasks
import ./formula { Formula }
import ./log_queue { LogQueue }
import ./solver { Answer }

// No real answer comes near this. It keeps a runaway solver from using up the worker's memory.
const max_output_bytes = 16 << 20

pub type SolverProcesses {
  program: cli.Setting,
  time_limit: Duration,
  // It's only while this waits that requests are written, output is read and time limits are
  // enforced.
  running: Children<Size>,
  outputs: Map<Size, List<u8>> = Map(),
  ended: Deque<(Size, exec.ExitStatus)> = Deque(),  // Their answers haven't been taken yet.
}

// Fails if there's no such program, so that this isn't first noticed when a recipe needs it.
pub fn SolverProcesses.new(program: cli.Setting, time_limit: Duration) -> SolverProcesses {
  exec.check_exists("{program.setting()}") catch e {
    fail error.other("can't run {program.text()}: {e}")
  }

  SolverProcesses { program, time_limit, running: Children<Size>.new(0) }
}

pub fn SolverProcesses.is_idle(self) -> Bool { @running.is_empty() and @ended.is_empty() }

pub fn SolverProcesses.start(edit self, recipe: Size, formula: Formula) {
  options = exec.Start {
    input: :pipe,
    output: :pipe,
    error: :pipe,
    // A solver may be a script, and whatever it starts has to end with it. But a filter such as tee
    // needs a moment to pass the answer on.
    group: :tree(1s),
    input_permit: exec.any_input(),
  }

  if not @running.add(recipe, exec.start("{@program.setting()}", options), @time_limit) {
    panic("the pool never gives a recipe two solvers")
  }

  @outputs[recipe] = []
  _ = @running.send(recipe, "{solver.request(formula)}\n")  // If it didn't start, its exit says so.
  @running.close(recipe)
}

// Waits for an answer, and sends the log on meanwhile. Canceling this loses nothing.
pub fn SolverProcesses.wait(edit self, edit log: LogQueue) {
  while @ended.is_empty() {
    tasks.cancel_when(() => @running.wait(), () => log.wait_for_room())
    @take_events(edit log)
    log.send_some()
    if tasks.is_canceled() { return }
  }
}

// Keeps the solvers going until it's canceled, for a caller that can't take their answers yet. The
// log is only queued, or it could land in the middle of a line that the caller is writing.
pub fn SolverProcesses.keep_running(edit self, edit log: LogQueue) {
  while not tasks.is_canceled() {
    @running.wait()
    @take_events(edit log)
  }
}

fn SolverProcesses.take_events(edit self, edit log: LogQueue) {
  while @running.next() is some(event) {
    match event {
      :output(recipe, bytes) => {
        edit output = @outputs[recipe]
        output.extend(bytes)
        if output.size > max_output_bytes { @running.stop(recipe) }
      }
      :exited(recipe, ending) => @ended.push_back((recipe, ending.status))
      :error(_, bytes) => log.add(bytes)
      :writable(_) => {}
    }
  }
}

// Returns a recipe whose solver has ended, and its answer.
pub fn SolverProcesses.next_answer(edit self, formulas: [Formula]) -> (Size, Answer)? {
  (recipe, status) = try @ended.pop_front()
  output = @outputs.swap_remove(recipe) else panic("every solver has an output")
  if failure(status) is some(reason) { return (recipe, :failed(reason)) }
  (recipe, solver.read_answer(formulas[recipe].recipe, output))
}

fn failure(status: exec.ExitStatus) -> Text? {
  match status {
    :exited(0) => none
    :exited(code) => "it exited with code {code}"
    :killed(signal) => "it was killed by signal {signal}"
    :timed_out => "it took too long"
    :too_large | :canceled => "it printed too much"  // That's the only reason to stop one.
    :needs_terminal => "it needed the terminal"
    :not_runnable => "it isn't a program"
    :failed(e) => "it didn't start: {e}"
  }
}
