// The command line. README.md describes it.
import cli
import error
import io
import net
import settings
import system
import ./scheduler { Scheduler, Stranded }
import ./sea { Percent, Sea }
import ./simulator
import ./site { Site }
import ./store { Store }
import ./worker

// Sends commands to seabed instruments through an acoustic modem.
data Options {
  site: cli.File,  // the file that describes the modem and the instruments
  command: Command,
}

type Command =
  | run(Run)            // read commands from standard input, and print their outcomes
  | simulate(Simulate)  // play the modem and the instruments, for trying the worker

data Run {
  modem: settings.Peer,  // where the modem listens
  state: cli.File,       // where to keep the queue and the energy that has been spent
}

data Simulate {
  listen: net.Address,  // where to wait for the worker
  loss: Percent = 0,    // the share of frames that are lost, in each direction
  seed: u64 = 1,        // chooses the losses, and where exactly the instruments lie
}

Options is cli.Cli { site as "--site FILE", command as "COMMAND" }
Run is cli.Cli { modem as "--modem HOST:PORT", state as "--state FOLDER" }
Simulate is cli.Cli { listen as "--listen HOST:PORT", loss as "--loss PERCENT" }

fn run(site: Site, options: Run) {
  store = Store.open(options.state.path())
  seed = u64(Random.below(Int.max_value()))
  scheduler = Scheduler.new(site, seed, store.load(), Clock.now()) catch Stranded(e) {
    fail error.other("{e.instrument} has commands waiting, so it has to keep its name and address")
  }

  link = net.connect(options.modem.host, options.modem.port) catch e {
    fail error.other("can't reach the modem: {e.detail()}")
  }

  worker.run(scheduler, store, link)
}

fn simulate(site: Site, options: Simulate) {
  listener = net.listen(options.listen.host, options.listen.port)
  simulator.serve(Sea.new(site, options.loss, options.seed), listener, line => Console.print(line))
}

fn report(exit_code: u8, message: Str) -> u8 {
  io.report(exit_code, "seabed: {system.unquoted_line(message)}")
}

fn main() -> u8 {
  options = cli.read<Options>("seabed") catch e { return cli.report(e) }
  site = settings.json_file<Site>(options.site.path()) catch e { return report(2, "{e}") }
  match options.command {
    :run(given) => run(site, given) catch e { return report(1, "{e}") }
    :simulate(given) => simulate(site, given) catch e { return report(1, "{e}") }
  }

  0
}
