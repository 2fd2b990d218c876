import cli
import ./all_to_all
import ./options { Options }
import ./simulator { Ending, Simulator }
import ./summary

// A wrong command line exits with 2.
table exit_code(ending: Ending) -> u8 {
  :complete  => 0
  :stalled   => 1
  :unsafe(_) => 3
}

fn main() -> u8 {
  // The command never exits as unsafe unless it names more liars than it allows for.
  claim every cli.read<Options>(_, _, _, _, _) returned asked {
    if asked.liars.size <= asked.max_liars { result != 3 }
  }

  options = cli.read<Options>("tell") catch e { return cli.report(e) }
  scenario = options.scenario() catch e { return cli.report(e) }

  var world = Simulator.new(scenario, options.follow)
  ending = world.run()
  baseline = all_to_all.run(scenario)
  Console.print(summary.describe(world, ending, baseline).trim_end())
  exit_code(ending)
}
