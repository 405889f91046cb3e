// The dumpsort command. It reads the command line and the files, and leaves the rest to the other
// modules.

import cli
import io
import ./samples
import ./wren

// Groups crash dumps by their likely cause.
data Options { command: Command }

type Command =
  | sample(SampleOptions)  // make up some dumps to try this on

data SampleOptions {
  out: cli.File,                // the folder to write them to
  count: Size = 1000,           // how many dumps
  bugs: samples.BugCount = 20,  // how many bugs they come from
  seed: u32 = 1,                // another seed gives other crashes from the same bugs
}

Options is cli.Cli { command as "COMMAND" }
SampleOptions is cli.Cli { out as "--out FOLDER" }

const exit_ok: u8 = 0
const exit_failed: u8 = 2

fn main() -> u8 {
  options = cli.read<Options>("dumpsort") catch e { return cli.report(e) }
  run(options) catch e { io.report(exit_failed, "dumpsort: {e}") }
}

fn run(options: Options) -> u8 {
  match options.command {
    :sample(sampling) => write_samples(sampling.out.path(), sampling)
  }

  exit_ok
}

fn write_samples(folder: Path, options: SampleOptions) {
  io.make_folders(folder)
  for number in 0..options.count {
    file = wren.write_dump(samples.sample(options.seed, number, options.bugs).process)
    io.save("{folder}/{options.seed}-{number.zero_pad(6)}.dmp", file, durable: false)
  }
}
