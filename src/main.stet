// The dumpsort command. It reads the command line and the files, and leaves the rest to the other
// modules.

import cli
import io
import system
import ./catalog { BadHelper, BadMaps, Catalog }
import ./catalog_file { Unusable }
import ./dump
import ./intake { Batch, Reading }
import ./modules { Build }
import ./report { GroupName }
import ./samples
import ./signature { Helper }
import ./symbols { BuildMap }
import ./wren

// Groups crash dumps by their likely cause.
data Options {
  catalog: cli.File?,  // where the groups are kept (default: dumpsort.catalog)
  command: Command,
}

type Command =
  | add(paths: Paths, AddOptions)  // sort these dumps, or folders of them, and rank the groups
  | report(ReportOptions)          // rank the groups again
  | members(group: GroupName)      // list the dumps in a group
  | show(dump: cli.File)           // decode one dump, and say which group it's in
  // keep these symbol maps, and list the builds that have one
  | symbols(maps: List<cli.File>, SymbolsOptions)
  | sample(SampleOptions)  // make up some dumps to try this on

type Paths = List<cli.File> where it.size > 0

data AddOptions {
  // in an empty catalog, also skip this MODULE, MODULE+0xOFFSET or MODULE:FUNCTION
  helpers: List<Helper>,
  top: Size?,     // list only the N largest groups, and the new ones
  unnamed: Bool,  // go ahead even if a build has no map while another of its module has one
}

data ReportOptions {
  top: Size?,         // list only the N largest groups, and the new ones
  since: GroupName?,  // take the groups numbered above this one as the new ones
}

data SymbolsOptions {
  replace: Bool,  // correct the maps that these builds have, unless dumps were sorted with them
}

data SampleOptions {
  out: cli.File,                // the folder to write them to
  count: Size = 1000,           // how many dumps
  bugs: samples.BugCount = 20,  // how many bugs they come from
  seed: u32 = 1,                // another seed gives other crashes from the same bugs
}

Options is cli.Cli { catalog as "--catalog FILE", command as "COMMAND" }
AddOptions is cli.Cli { helpers as "--helper CODE", top as "--top N" }
ReportOptions is cli.Cli { top as "--top N", since as "--since GROUP" }
SymbolsOptions is cli.Cli
SampleOptions is cli.Cli { out as "--out FOLDER" }

const exit_ok: u8 = 0
const exit_some_skipped: u8 = 1
const exit_failed: u8 = 2

// No other code changes a file, so none can save the catalog without taking turns with other runs.
claim never uses files except [files.read, add_to_saved, save_maps, write_samples]

data Refusal { message: Text }

// Each build that an add would have made unnamed, with the path of one of its dumps.
data ForgottenMaps { dumps: Map<Build, Text> }

fn main() -> u8 {
  options = cli.read<Options>("dumpsort") catch e { return cli.report(e) }
  catalog_path: Path = if options.catalog is some(file) { file.path() } else { "dumpsort.catalog" }
  run(options.command, catalog_path, is_catalog_named: options.catalog is not none) catch e {
    complain(match e {
      io.Error(error) => error.unquoted()
      Unusable(problem) => "{catalog_path.display()}: {problem.message}"
      BadHelper(problem) => helper_refusal(problem)
      BadMaps(problem) => map_refusal(problem)
      ForgottenMaps(forgotten) => {
        for build, path in forgotten.dumps { complain("{build} has no map, and {path} calls it") }
        "nothing was added: give the maps to `dumpsort symbols`, or use --unnamed"
      }
      Refusal(refusal) => refusal.message
    })

    exit_failed
  }
}

fn complain(message: Str) { Log.line("dumpsort: {system.unquoted_line(message)}") }

fn helper_refusal(problem: BadHelper) -> Text {
  match problem {
    :not_in_a_map(helper) => "none of the catalog's maps has {helper}"
    :offset_in_mapped_module(helper) => "{helper} is an offset in a module with a map"
    :fixed(kept) => {
      listed = if kept.is_empty() { "none" } else { kept.map(helper => "{helper}").join(", ") }
      "a catalog keeps the helpers that it was started with: {listed}"
    }
  }
}

fn map_refusal(problem: BadMaps) -> Text {
  match problem {
    :unmappable(build, reason) => "can't take a map for {build}: {reason.message}"
    :loses_helper(helper) => "none of the catalog's maps would have the helper {helper}"
  }
}

fn run(command: Command, catalog_path: Path, is_catalog_named: Bool) -> u8 {
  match command {
    :add(paths, options) => return add(paths.map(file => file.path()), options, catalog_path)
    :report(options) => rank_groups(options, load(catalog_path))
    :members(name) => list_members(name, load(catalog_path))
    :show(file) if is_catalog_named => show(file.path(), load(catalog_path))
    :show(file) => show(file.path(), load_or_empty(catalog_path))
    :symbols(files, options) => give_maps(files.map(file => file.path()), options, catalog_path)
    :sample(options) => write_samples(options.out.path(), options)
  }

  exit_ok
}

fn add(places: [Path], options: AddOptions, catalog_path: Path) -> u8 {
  // However the run ends, the catalog never gains part of a batch unless the rest has been named.
  claim before add_to_saved(saved, _, _) { name_skipped(saved) called }

  var reading = plan_reading(options.helpers, catalog_path)
  loop {
    batch = intake.read_batch(places, reading, catalog_path)
    name_skipped(batch)
    sorted = add_to_saved(batch, options, catalog_path) catch Outdated(why) {
      match why {
        :other_helpers_or_maps => reading = plan_reading(options.helpers, catalog_path)
        :emptied => reading.watched = reading.helpers
      }

      continue
    }

    io.write_stdout(report.ranking(sorted, options.top))
    return if batch.skipped.is_empty() { exit_ok } else { exit_some_skipped }
  }
}

fn plan_reading(asked: [Helper], catalog_path: Path) -> Reading {
  var sorted = load_or_empty(catalog_path)
  sorted.offer_helpers(asked)
  watched = sorted.helpers_to_watch()
  Reading { helpers: sorted.helpers, symbols: sorted.symbols, watched }
}

fn name_skipped(batch: Batch) {
  for skipped in batch.skipped {
    complain("skipped {skipped.path.display()}: {skipped.reason}")
  }
}

fn add_to_saved(batch: Batch, options: AddOptions, catalog_path: Path) -> Catalog {
  claim never uses files except [io.update]
  claim io.update.calls.size <= 1

  // A batch goes only into a catalog that has the helpers and the maps that it was read with.
  claim before Catalog.add(into, arrivals) {
    into.helpers == batch.reading.helpers
      and into.symbols == batch.reading.symbols
      and arrivals == batch.arrivals
  }

  // No catalog gains its first dumps until its helpers have been checked against them.
  claim before Catalog.add(into, arrivals) {
    if into.members.is_empty() and not arrivals.is_empty() {
      batch.reading.watched == into.helpers and warn_of_idle_helpers(batch, into) called
    }
  }

  update_catalog(catalog_path, if_missing: Catalog(batch.reading.helpers), (edit sorted) => {
    admit(batch, options, edit sorted)

    // This comes before the save, which may land even if it reports an error or the run is killed.
    warn_of_idle_helpers(batch, sorted)
    sorted.add(batch.arrivals)
  })
}

// While the dumps were being read, another run gave the catalog other helpers or maps. Or it lost
// its dumps, as when it's deleted, so that these are its first after all.
type Outdated = other_helpers_or_maps | emptied

// Readies the catalog for the batch, unless the batch is refused or has to be read again.
fn admit(batch: Batch, options: AddOptions, edit sorted: Catalog) {
  // This offers what was asked for, and not the batch's helpers, which may be ones that the catalog
  // has since given up.
  sorted.offer_helpers(options.helpers)
  reading = batch.reading
  if sorted.helpers != reading.helpers or sorted.symbols != reading.symbols {
    fail Outdated.other_helpers_or_maps
  }

  if not options.unnamed { check_maps(batch, sorted) }
  if sorted.members.is_empty() and reading.watched != sorted.helpers { fail Outdated.emptied }
}

fn check_maps(batch: Batch, sorted: Catalog) {
  forgotten = sorted.forgotten_maps(batch.arrivals)
  if not forgotten.is_empty() { fail ForgottenMaps { dumps: forgotten } }
}

// A helper that matches no call in a catalog's first dumps may be mistyped.
fn warn_of_idle_helpers(batch: Batch, sorted: Catalog) {
  for helper in sorted.idle_helpers(batch.arrivals) {
    complain(
      "warning: the helper {helper} matches no call in these dumps, and changing it takes a new "
        + "catalog"
    )
  }
}

fn give_maps(files: [Path], options: SymbolsOptions, catalog_path: Path) {
  if options.replace and files.is_empty() {
    fail Refusal { message: "--replace needs a map's file" }
  }

  var maps = List<BuildMap>()
  for file in files { maps.append(read_maps(file)) }

  sorted = if files.is_empty() {
    load(catalog_path)
  } else {
    save_maps(maps, options, catalog_path)
  }

  io.write_stdout(report.mapped_builds(sorted.symbols))
}

fn read_maps(path: Path) -> List<BuildMap> {
  file = io.read(path)
  symbols.parse(file) catch bad {
    message = match bad {
      :line(number, problem) => "{path.display()}:{number}: {problem.message}"
      :no_builds => "{path.display()}: the map has no builds"
    }

    fail Refusal { message }
  }
}

// If one map is refused, none is saved.
fn save_maps(maps: [BuildMap], options: SymbolsOptions, catalog_path: Path) -> Catalog {
  claim never uses files except [io.update]
  claim io.update.calls.size <= 1

  if_missing = if options.replace { none } else { Catalog([]) }
  update_catalog(catalog_path, if_missing, (edit sorted) => sorted.take_maps(maps, options.replace))
}

// Changes the saved catalog, and returns it. If there's none, this starts from `if_missing`, and
// fails without that. Other runs wait their turn, and the file is replaced whole or not at all.
fn update_catalog<E>(
  catalog_path: Path,
  if_missing: Catalog?,
  change: readonly fn(edit Catalog) fails E,
) -> Catalog {
  var sorted = Catalog([])
  io.update(catalog_path, saved => {
    sorted = if saved is some(file) {
      catalog_file.decode(file)
    } else {
      if_missing else fail io.error(catalog_path, :missing)
    }

    change(edit sorted)
    catalog_file.encode(sorted)
  })

  sorted
}

fn load(catalog_path: Path) -> Catalog { catalog_file.decode(io.read(catalog_path)) }

fn load_or_empty(catalog_path: Path) -> Catalog {
  load(catalog_path) catch io.Error { reason: :missing, .. } { Catalog([]) }
}

fn check_group(name: GroupName, sorted: Catalog) {
  if name.group >= sorted.founders.size { fail Refusal { message: "there's no group {name}" } }
}

fn rank_groups(options: ReportOptions, sorted: Catalog) {
  if options.since is some(name) { check_group(name, sorted) }
  io.write_stdout(report.ranking(sorted, options.top, options.since))
}

fn list_members(name: GroupName, sorted: Catalog) {
  check_group(name, sorted)
  io.write_stdout(report.members(sorted, name))
}

fn show(path: Path, sorted: Catalog) {
  (crash, digest) = intake.read_dump(path) catch dump.Unreadable(problem) {
    fail Refusal { message: "{path.display()}: {problem.message}" }
  }

  io.write_stdout(report.details(crash, digest, sorted))
}

fn write_samples(folder: Path, options: SampleOptions) {
  io.make_folders(folder)
  for number in 0..options.count {
    file = wren.write_dump(samples.sample(options.seed, number, options.bugs).process)
    io.save("{folder}/{options.seed}-{number.zero_pad(6)}.dmp", file, durable: false)
  }
}
