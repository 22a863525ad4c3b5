// recheck PLANT --solver PROGRAM [--solvers N] [--timeout DURATION] [--retry DURATION]
//
// Reads events from standard input, and writes replies, approvals and holds to standard output.
import cli
import io
import system
import ./batches { Batches }
import ./book { Book }
import ./mill { Mill }
import ./plant
import ./runner
import ./solver_processes { CannotRun, SolverProcesses }
import ./worker { Worker }

// Rechecks feed recipes as analyses arrive on standard input.
data Options {
  plant: cli.File,      // the file of bins and recipes
  solver: cli.Setting,  // the program that finds new weights for a recipe
  solvers: Count = 2,   // how many solvers to run at once
  timeout: Delay = 5m,  // how long a solver may take
  retry: Delay = 30s,   // how long to wait before trying a failed solver again
}

Options is cli.Cli {
  plant as "PLANT"
  solver as "--solver PROGRAM"
  timeout as "--timeout DURATION"
  retry as "--retry DURATION"
}

type Count = Size where it >= 1
type Delay = Duration where it > 0s

fn run(options: Options) {
  setup = plant.parse(io.read(options.plant.path()))
  solvers = SolverProcesses(options.solver, options.timeout)
  mill = Mill { book: Book(setup), batches: Batches() }
  runner.run(Worker(mill, options.solvers), take solvers, options.retry)
}

fn main() -> u8 {
  options = cli.read<Options>("recheck") catch e { return cli.report(e) }
  run(options) catch failure {
    message = match failure {
      plant.InvalidPlant(e) => "{options.plant}: {e.reason}"
      CannotRun(e) => e.reason
      else => "{failure}"
    }

    return io.report(1, "recheck: {system.unquoted_line(message)}")
  }

  0
}
