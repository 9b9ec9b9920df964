// The command. It's the only module that reads or writes anything.
import cli
import io
import system
import ./input { Loads, Network }
import ./merging { Percent }
import ./migration
import ./weights { Weight }

// Flattens a nested traffic policy into primary and backup lists, and compares the two.
data Options {
  policy: cli.File,         // the policy, as JSON
  out: cli.File?,           // write the new records here, as JSON
  max_weight: Weight = 20,  // the largest weight that the new service allows
  merge_within: Percent?,   // merge records with the same sites if at most this much traffic moves
  details: Bool,            // show every site's shares in each outage
  loads: cli.File?,         // each region's traffic and each site's capacity, as JSON
  allow_overload: Bool,     // save the records even if they add or worsen an overload
} where loads is not none or not allow_overload, "--allow-overload needs --loads"

Options is cli.Cli {
  policy as "POLICY",
  out as "-o --out FILE",
  max_weight as "--max-weight N",
  merge_within as "--merge-within PERCENT",
  loads as "--loads FILE"
}

// Each holds the message for the user.
type Failure = bad_input(Text) | cannot_start(Text) | write_failed(Text) | overloaded(Text)

// Only `save_records` changes a file, and only within `run`, whose claims say what it saves.
claim never uses files except [files.read, save_records]
claim never uses save_records except [run]

fn read_input(path: Path) -> List<u8> {
  io.reader(path).read_all() catch e { fail Failure.cannot_start("{e}") }
}

fn check_output(out: Path, input_file: Path, description: Str) {
  is_input = io.is_same_file(input_file, out) catch e {
    fail Failure.write_failed("couldn't write the records: {e}")
  }

  if is_input {
    fail Failure.cannot_start("--out would overwrite {description}")
  }
}

fn parse_loads(source: [u8], network: Network) -> Loads {
  input.parse_loads(source, network) catch e { fail Failure.bad_input("--loads: {e.message}") }
}

fn save_records(path: Path, text: Str) {
  io.save_or_print(path, add => add(text)) catch e {
    fail Failure.write_failed("couldn't write the records: {e}")
  }
}

fn run(options: Options) {
  // All that's ever saved is a file that keeps the rules for the policy that was read.
  claim before save_records(_, text) {
    any input.parse(_) returned network {
      migration.is_faithful_file(text, network, options.max_weight, options.merge_within)
    }
  }

  // Unless it's allowed, saved records put no site above both its capacity and its old load.
  claim before save_records(_, text) {
    options.loads is none or options.allow_overload or any input.parse(_) returned network {
      any input.parse_loads(_, _) returned loads {
        loads.are_for(network)
          and migration.is_judged_file(text, network, loads, adds_overload: false)
      }
    }
  }

  // The records never replace the policy, even if the disk can't say whether they would.
  claim before save_records(out, _) { io.is_same_file(options.policy.path(), out) returned false }

  // Nor do they replace the loads.
  claim before save_records(out, _) {
    if options.loads is some(file) { io.is_same_file(file.path(), out) returned false }
  }

  claim if succeeds and options.out is not none { save_records returned _ }

  // Records are refused just when they add an overload that wasn't allowed.
  claim if fails :overloaded(_) {
    not options.allow_overload
      and any migration.prepare returned prepared { prepared.adds_overload }
  }

  claim if succeeds and not options.allow_overload {
    any migration.prepare returned prepared { not prepared.adds_overload }
  }

  source = read_input(options.policy.path())
  loads_source = if options.loads is some(file) { read_input(file.path()) } else { none }
  if options.out is some(out) {
    check_output(out.path(), options.policy.path(), "the policy")
    if options.loads is some(file) { check_output(out.path(), file.path(), "the loads") }
  }

  network = input.parse(source) catch e { fail Failure.bad_input(e.message) }
  loads = loads_source.map(text => parse_loads(text, network))
  prepared = migration.prepare(
    network, options.max_weight, options.details, loads, options.merge_within,
  ) catch e {
    fail Failure.bad_input("the policy has no answer for {e.region}, even with every site healthy")
  }

  is_refused = prepared.adds_overload and not options.allow_overload
  if not is_refused and options.out is some(out) { save_records(out.path(), prepared.records_json) }
  io.with_stdout(add => {
    add(prepared.report_text)
    add(prepared.loads_text)
  }) catch e {
    fail Failure.write_failed("the report is incomplete: {e}")
  }

  if is_refused {
    fail Failure.overloaded(
      "the new records add or worsen an overload, so nothing was saved (see --allow-overload)"
    )
  }
}

// Prints the message on standard error, with any control characters escaped, and returns the code.
fn report_error(exit_code: u8, message: Str) -> u8 {
  io.report(exit_code, "flatten-policy: {system.unquoted_line(message)}")
}

// `reject_repeats` only covers options that take a value, so flags are counted here. A value that
// looks like a flag has to be joined to its option's name, or else follow `--`.
fn read_options() -> Options {
  options = cli.read<Options>("flatten-policy", reject_repeats: true)
  var seen = Set<Text>()
  for argument in Env.args() {
    word = "{argument}"
    if word == "--" { break }
    if word.starts_with("--") and seen.has(word) {
      fail cli.invalid("flatten-policy", "{system.unquoted_line(word)} was given twice")
    }

    seen.add(word)
  }

  options
}

fn main() -> u8 {
  options = read_options() catch e { return cli.report(e) }
  run(options) catch failure {
    return match failure {
      :bad_input(message) => report_error(1, message)
      :cannot_start(message) => report_error(2, message)
      :write_failed(message) => report_error(3, message)
      :overloaded(message) => report_error(4, message)
    }
  }

  0
}
