// recheck PLANT --state FOLDER --solver PROGRAM [--solvers N] [--timeout TIME] [--retry TIME]
//
// Reads events from standard input, and writes replies, approvals and holds to standard output.
import cli
import error
import io
import system
import ./batches
import ./book
import ./mill { Mill }
import ./plant
import ./pool { PoolSize }
import ./runner
import ./solver_processes { SolverProcesses }
import ./store { Store }
import ./worker { Worker }

// Only a solver's answer or a reset moves weights. The claims of these two say which recipe's.
claim never uses book.Book.offer except [Worker.take_answer, Mill.handle_line]

// Only a start draws from the bins.
claim never uses book.Book.draw except [batches.Batches.start]

// The worker itself only writes by a save, which checks that the state is still its own.
claim never uses files except [files.read, Store.open, Store.save, SolverProcesses.start]

// Rechecks feed recipes as analyses arrive on standard input.
data Options {
  plant: cli.File,        // the file of bins and recipes
  state: cli.File,        // where to keep analyses, weights and batches between runs
  solver: cli.Setting,    // the program that finds new weights for a recipe
  solvers: PoolSize = 2,  // how many solvers to run at once
  timeout: Delay = 5m,    // how long a solver may take
  retry: Delay = 30s,     // how long to wait before trying a failed solver again
}

Options is cli.Cli {
  plant as "PLANT"
  state as "--state FOLDER"
  solver as "--solver PROGRAM"
  timeout as "--timeout TIME"
  retry as "--retry TIME"
}

type Delay = Duration where it > 0s

fn run(options: Options) {
  // A start that's refused saves nothing, and tells the mill nothing.
  claim before io.update(_, _, _, _) { Store.load returned _ }
  claim before io.write_stdout(_) { Store.load returned _ }

  setup = plant.parse(io.read(options.plant.path())) catch plant.InvalidPlant(e) {
    fail error.other("{options.plant}: {system.unquoted_line(e.reason)}")
  }

  solvers = SolverProcesses(options.solver, options.timeout)
  var store = Store.open(options.state.path())
  mill = store.load(setup)
  runner.run(Worker(mill, options.solvers), take solvers, take store, options.retry)
}

fn main() -> u8 {
  options = cli.read<Options>("recheck") catch e { return cli.report(e) }
  run(options) catch e { return io.report(1, "recheck: {e}") }
  0
}
