// The event loop. It waits for input, for solvers and for retries, all at once.
import error
import io
import json
import streams { LineReader }
import system
import tasks
import ./log_queue { LogQueue }
import ./solver_processes { SolverProcesses }
import ./store { Store }
import ./worker { Worker }

type Runner {
  worker: Worker,
  solvers: SolverProcesses,
  store: Store,
  retry_delay: Duration,
  lines: LineReader,
  log: LogQueue,
  is_input_open: Bool = true,
  output: Text = "",
}

// Runs until the input has ended and no recipe is queued or being solved.
pub fn run(
  take worker: Worker,
  take solvers: SolverProcesses,
  take store: Store,
  retry_delay: Duration,
) {
  claim never uses Stdout except [Runner.report]

  // A plain log line blocks the worker while standard error is full, and the solvers' time runs.
  claim never uses Log except [Store.save, LogQueue.add]

  // In each round, input is taken before any answer is judged.
  claim before Runner.take_answers(_) {
    Runner.take_input.calls.size > Runner.take_answers.calls.size
  }

  var runner = Runner {
    worker,
    solvers,
    store,
    retry_delay,
    lines: LineReader.new(system.no_limit),
    log: LogQueue(),
  }

  loop {
    runner.start_solvers()
    runner.report()
    if not runner.is_input_open and runner.solvers.is_idle() { return runner.log.send_all() }

    // Input goes first, so that an answer is judged by an analysis that arrived along with it.
    runner.take_input(runner.wait())
    runner.take_answers()
  }
}

fn Runner.start_solvers(edit self) {
  // Retries stop with the input, or a broken solver would keep the worker from ever ending.
  if @is_input_open { @worker.pool.retry_failures(Clock.monotonic()) }
  for recipe in @worker.assign_solvers() {
    @solvers.start(recipe, @worker.mill.book.formulas[recipe])
  }
}

// Verdicts are only worked out here, so none is sent that a later line has already overturned.
fn Runner.report(edit self) {
  // The mill is told nothing that a crash could take back.
  claim before io.write_stdout(_) {
    last Store.save(_, saved) returned _ and identical(saved, old @worker.mill)
  }

  claim if succeeds {
    any Worker.new_verdicts returned verdicts { verdicts.is_empty() or io.write_stdout returned _ }
  }

  claim identical(@worker.mill, old @worker.mill)

  for verdict in @worker.new_verdicts() { @output.add("{json.encode(verdict)}\n") }
  if @output.is_empty() { return }
  @store.save(@worker.mill)

  // The mill may be slow to read, and the solvers' time is running.
  _ = tasks.all(
    () => @solvers.keep_running(edit @log),
    () => {
      io.write_stdout(@output)
      tasks.cancel_siblings()
    },
  )

  @output.clear()
}

fn Runner.wait(edit self) -> Stdin.read {
  if not @is_input_open {
    @solvers.wait(edit @log)
    return :closed
  }

  until_retry = if @worker.pool.next_retry() is some(time) {
    time - Clock.monotonic()
  } else {
    forever
  }

  (_, input, _) = tasks.race(
    () => @solvers.wait(edit @log),
    () => Stdin.read(1 << 16),
    () => tasks.sleep(until_retry),
  )
  input
}

fn Runner.take_input(edit self, take input: Stdin.read) {
  var bytes: List<u8> = match take input {
    :ok(chunk) => chunk
    :closed => {
      @is_input_open = false
      []
    }
    :timed_out | :canceled => return
    :failed(_) | :malformed => fail error.other("standard input can't be read")
  }

  while @lines.next_from_buffer(edit bytes, not @is_input_open) {
    if @lines.line().trim().is_empty() { continue }
    reply = @worker.mill.handle_line(@lines.number, @lines.line())
    @output.add("{json.encode(reply)}\n")
  }
}

fn Runner.take_answers(edit self) {
  while @solvers.next_answer(@worker.mill.book.formulas) is some((recipe, answer)) {
    if @worker.take_answer(recipe, answer, Clock.monotonic() + @retry_delay) is some(problem) {
      @log.send_line(
        "recheck: {@worker.mill.book.formulas[recipe].recipe.name}: {system.unquoted_line(problem)}"
      )
    }
  }
}
