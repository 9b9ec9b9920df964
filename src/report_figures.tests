// These tests read the report as an operator would, and compare each figure with the plain models.
import ./input { Network }
import ./lists { flatten }
import ./migration { prepare }
import ./model
import ./policy { Policy }
import ./samples { SmallLimit, set_of }
import ./weights { Weight }

// A random policy, and the sections of its detailed report.
data Trial { policy: Policy, limit: Weight, sections: List<Text> }

fn Trial.new(seed: u64, limit: Weight) -> Trial {
  policy = samples.convertible_policy(seed)
  network = Network { sites: Set.of(samples.sites), regions: Set.of(samples.regions), policy }
  printed = prepare(network, limit, true).report_text

  // With no spaces in a list of regions, it's one word.
  Trial {
    policy,
    limit,
    sections: printed.replace(", ", ",").split_text("\n\n").map(it => copy it),
  }
}

// Returns the words of each line below the title.
fn Trial.section(self, title: Str) -> List<List<Text>> {
  text = @sections.first_where(it => it.starts_with(title)) else panic("the report has {title}")
  text.lines()[1..].map(line => line.words().map(word => copy word))
}

fn names(regions: Str, region: Str) -> Bool { regions.trim_suffix(":").split(',').has(region) }

// Returns the line that names the region, and the lines for its sites.
fn block_for(lines: [List<Text>], region: Str) -> List<List<Text>>? {
  first = try lines.find_where(words => words[0].ends_with(":") and names(words[0], region))
  size = lines[first + 1..].find_where(words => words[0].ends_with(":")) else lines.size - first - 1
  copy lines[first..=first + size]
}

fn shows(figure: Str, expected: F64) -> Bool {
  match figure {
    "0%" => expected < 1e-12
    "100%" => expected > 1.0 - 1e-12
    "<0.01%" => expected < 0.000_05 + 1e-12
    ">99.99%" => expected > 0.999_95 - 1e-12
    else => {
      percent = figure.trim_suffix("%").to_float() else return false
      (percent / 100.0 - expected).abs() < 0.000_05 + 1e-12
    }
  }
}

data Chances { before: F64, after: F64 }

// Each site's chances in the two models.
fn Trial.expected(self, region: Str, down: Set<Text>) -> Map<Text, Chances> {
  new_lists = flatten(@policy, @policy.path(region), @limit)
  Map.of(
    samples.sites,
    name => (
      name,
      Chances {
        before: model.chance(@policy, region, down, name),
        after: model.chance_in_lists(new_lists, down, name),
      },
    ),
  )
}

fn moved(expected: Map<Text, Chances>) -> F64 {
  var differences = 0.0
  for _, chances in expected { differences += (chances.before - chances.after).abs() }
  differences / 2.0
}

fn expect_block(block: [List<Text>], expected: Map<Text, Chances>) {
  used = samples.sites.filter(name => expected[name].before > 0.0 or expected[name].after > 0.0)
  expect block[1..].map(words => words[0]) == used
  expect if used.is_empty() { block[0][1] == "no" } else { shows(block[0][1], moved(expected)) }
  for words in block[1..] {
    expect shows(words[1], expected[words[0]].before) and shows(words[3], expected[words[0]].after)
  }
}

test "the report has each region's shares, normally and in each outage" (
  seed: u64,
  limit: SmallLimit,
) {
  trial = Trial(seed, limit)
  for region in samples.regions {
    normal = block_for(trial.section("Normal conditions"), region) else panic("{region} is named")
    expect_block(normal, trial.expected(region, Set()))
    for lost_site in samples.sites {
      block = block_for(trial.section("With {lost_site} down"), region) else normal
      expect_block(block, trial.expected(region, set_of([lost_site])))
    }
  }
}

test "the report has each region's shares with every primary site down, just if they differ" (
  seed: u64,
  limit: SmallLimit,
) {
  trial = Trial(seed, limit)
  title = "Backup lists that differ"
  has_section = trial.sections.any(it => it.starts_with(title))
  lines = if has_section { trial.section(title) } else { List<List<Text>>() }
  expect has_section == not lines.is_empty()
  for region in samples.regions {
    primary = samples.sites.filter(name => model.chance(trial.policy, region, Set(), name) > 0.0)
    expected = trial.expected(region, Set.of(primary))
    if block_for(lines, region) is some(block) {
      expect block[0][1] != "0%" and block.size > 1
      expect_block(block, expected)
    } else {
      expect moved(expected) < 1e-12
    }
  }
}

// `words` is the end of a row, such as "a 50.00% -> 0%,b 50.00% -> 100%".
fn expect_largest_changes(words: [Text], expected: Map<Text, Chances>) {
  if words[0] == "none" {
    expect moved(expected) < 1e-12
  } else if words[0] == "no" {
    expect expected.all((_, chances) => chances.before == 0.0 and chances.after == 0.0)
  } else {
    (after_loss, some(gainer)) = words[3].cut(',') else panic("two changes")
    loss = expected[words[0]]
    gain = expected[gainer]
    expect shows(words[1], loss.before) and shows(after_loss, loss.after)
    expect shows(words[4], gain.before) and shows(words[6], gain.after)
    for _, other in expected {
      expect other.before - other.after < loss.before - loss.after + 1e-12
      expect other.after - other.before < gain.after - gain.before + 1e-12
    }
  }
}

test "the table covers each region in each outage, and the verdict normal conditions too" (
  seed: u64,
  limit: SmallLimit,
) {
  trial = Trial(seed, limit)
  lines = trial.section("Single-site outages")
  var most_moved = 0.0
  for region in samples.regions {
    most_moved = max(most_moved, moved(trial.expected(region, Set())))
    for lost_site in samples.sites {
      expected = trial.expected(region, set_of([lost_site]))
      most_moved = max(most_moved, moved(expected))
      rows = lines.filter(words => words[0] == lost_site and names(words[1], region))
      expect rows.size
        == if model.chance(trial.policy, region, Set(), lost_site) > 0.0 { 1 } else { 0 }
      for words in rows {
        expect shows(words[2], moved(expected))
        expect_largest_changes(words[3..], expected)
      }
    }
  }

  // For example, "At worst,59.00% moves,for east,west with a down."
  verdict = lines[lines.size - 1]
  if verdict[0] == "The" {
    expect most_moved < 1e-12
  } else {
    figure = verdict[1].trim_prefix("worst,")
    expect shows(figure, most_moved)
    down = if verdict[5] == "every" { Set<Text>() } else { set_of([verdict[5]]) }
    for region in verdict[3].split(',') {
      expect shows(figure, moved(trial.expected(region, down)))
    }
  }
}
