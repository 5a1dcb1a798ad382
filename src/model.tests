// A slow model of the audit and its report, for generated puzzles. It tries every combination of
// answers, and calls none of the real code. main.tests, audit.tests, ground.tests and speed.tests
// compare the program with it.
import ./samples { Attempt, Place, Sample }

// The side of a patch.
pub type Metres = Int where 1 <= it <= 100

fn metres_north(thousandths: Int) -> F64 { F64(thousandths) * 1.852 }

fn metres_east(thousandths: Int, cache: Place) -> F64 {
  metres_north(thousandths) * min(F64(cache.north.abs()) / 60_000.0, 80.0).to_radians().cos()
}

pub fn searches(places: [Place], patch: Metres?, cache: Place) -> List<List<Place>> {
  side =
    patch else return places.sorted_by(place => (place.north, place.east)).map(place => [place])
  var left = copy places, made = List<List<Place>>()
  while left.map(place => place.north).min() is some(south) {
    var strip = left.filter(place => metres_north(place.north - south) <= F64(side))
    left.retain(place => metres_north(place.north - south) > F64(side))
    while strip.map(place => place.east).min() is some(west) {
      made.push(strip.filter(place => metres_east(place.east - west, cache) <= F64(side)))
      strip.retain(place => metres_east(place.east - west, cache) > F64(side))
    }
  }

  made
}

pub fn most_in_one_search(patch: Metres?, cache: Place) -> Int {
  side = patch else return 1
  steps = List.filled_by(1000, step => step)
  steps.count(step => metres_north(step) <= F64(side))
    * steps.count(step => metres_east(step, cache) <= F64(side))
}

pub data Left { locations: Int, searches: List<List<Place>> }

fn Left.of(places: Set<Place>, patch: Metres?, cache: Place) -> Left {
  Left { locations: places.size, searches: searches(places.keys(), patch, cache) }
}

pub fn Left.guesses(self) -> Int { @searches.size }

// What's left with every hint, without each one, and without any.
pub data Counts { with_all: Left, without_each: List<Left>, without_any: Left }

pub fn counts(sample: Sample, truth: Attempt, skipped: [Size], patch: Metres? = none) -> Counts {
  var combinations: List<List<Int>> = [[]]
  for at, span in sample.spans {
    values = if skipped.any(stage => stage == sample.stage_of(at)) {
      List.filled_by(span.high() - span.low() + 1, step => span.low() + step)
    } else {
      List.filled(1, truth.answers[at])
    }

    combinations = combinations.flat_map(answers => values.map(value => answers + [value]))
  }

  pieces = sample.pieces()
  hints = sample.hints()
  var with_all = Set<Place>(), without_any = Set<Place>()
  var without_each = List.filled(hints.size, Set<Place>())
  for answers in combinations {
    place = samples.follow(pieces, answers) else continue
    passes = hints.map(hint => hint.passes(Attempt { answers, place }, truth))
    failures = passes.count(passed => not passed)
    without_any.add(place)
    if failures == 0 { with_all.add(place) }
    for at, passed in passes {
      if failures == 0 or (failures == 1 and not passed) { without_each[at].add(place) }
    }
  }

  Counts {
    with_all: Left.of(with_all, patch, truth.place),
    without_each: without_each.map(places => Left.of(places, patch, truth.place)),
    without_any: Left.of(without_any, patch, truth.place),
  }
}

// Returns the true answers and their place, or none if the puzzle should be refused or rejected.
pub fn accepted_truth(sample: Sample) -> Attempt? {
  if sample.has_too_wide_area() { return none }

  truth = try sample.truth()
  if sample.hints().all(hint => hint.passes(truth, truth)) { truth } else { none }
}

// Each set is the bits of a number.
fn sets_of(stage_count: Size, max_size: Int) -> List<List<Size>> {
  stages: List<Size> = List.filled_by(stage_count, stage => stage)
  List
    .filled_by(1 << stage_count, bits => stages.filter(stage => ((bits >> stage) & 1) == 1))
    .filter(set => 1 <= set.size <= max_size)
    .sorted_by(set => (set.size, copy set))
}

// Rows have a name on the left, then numbers on the right of their columns, and last a remark.
data Row { name: Text, numbers: List<Text>, remark: Text }

fn layout(rows: [Row]) -> Text {
  var text = ""
  for row in rows {
    text.add("  " + row.name.pad_end(rows.map(other => other.name.size).max() else 0))
    for at, number in row.numbers {
      text.add("  " + number.pad_start(rows.map(other => other.numbers[at].size).max() else 0))
    }

    text.add(if row.remark.is_empty() { "\n" } else { "  {row.remark}\n" })
  }

  text
}

data Skip { name: Text, stages: Set<Size>, counts: Counts }

fn Skip.is_shortcut(self, limit: Int) -> Bool { @counts.with_all.guesses() <= limit }

fn Skip.is_left_out(self, all: [Skip], limit: Int) -> Bool {
  smaller = all.filter(other => other.stages != @stages and @stages.has_all(other.stages))
  smaller.any(other => not other.is_shortcut(limit)) and not @is_shortcut(limit)
}

fn left_out_line(count: Int) -> Text {
  match count {
    0 => ""
    1 => "  1 larger set is left out.\n"
    else => "  {count.with_commas()} larger sets are left out.\n"
  }
}

fn counts_section(skips: [Skip], limit: Int, patch: Metres?) -> Text {
  columns = if patch is none { 1 } else { 2 }
  titles: List<Text> = ["Locations", "Searches"]
  rows = skips.map(skip => {
    left = skip.counts.with_all
    Row {
      name: skip.name,
      numbers: [left.locations, left.guesses()][..columns].map(number => number.with_commas()),
      remark: if left.guesses() > limit { "" } else { "shortcut" },
    }
  })

  layout([Row { name: "Skipped", numbers: titles[..columns], remark: "" }] + rows)
}

fn stage_line(skip: Skip, shortcuts: [Skip], limit: Int) -> Text {
  left = skip.counts.with_all.locations
  guesses = skip.counts.with_all.guesses()
  plural = if guesses == 1 { "" } else { "es" }
  if left > limit and guesses <= limit {
    "  {skip.name} can be swept: {left.with_commas()} locations in {guesses} search{plural}.\n"
  } else if left > limit {
    for fewest in 1..=limit {
      for other in shortcuts {
        if other.stages.has_all(skip.stages) and other.counts.with_all.guesses() == fewest {
          return "  {skip.name} can be bypassed: skipping {other.name} takes {fewest} searches.\n"
        }
      }
    }

    "  {skip.name} is needed: skipping it leaves {left.with_commas()} locations.\n"
  } else if left > 1 {
    "  {skip.name} is skippable, in at most {guesses} guess{plural}.\n"
  } else {
    "  {skip.name} adds nothing: the other clues already leave one location.\n"
  }
}

fn opened_by(left: Counts, limit: Int) -> Text {
  var text = ""
  for at, without in left.without_each {
    if without.guesses() > limit {
      text.add("{if text.is_empty() { "" } else { " with " }}hint {at + 1}")
    }
  }

  if not text.is_empty() { return text }

  if left.without_any.guesses() <= limit { "the formula alone" } else { "overlapping hints" }
}

fn shortcuts_section(shortcuts: [Skip], hint_count: Size, limit: Int) -> Text {
  if shortcuts.is_empty() { return "  There are none.\n" }

  // With one hint or none, the last column would repeat the one before it.
  columns = if hint_count < 2 { hint_count + 1 } else { hint_count + 2 }
  titles = ["Guesses"] + List.filled_by(hint_count, at => "Without hint {at + 1}") + ["Without any"]
  rows = shortcuts.map(skip => {
    cases = [skip.counts.with_all] + skip.counts.without_each + [skip.counts.without_any]
    Row {
      name: skip.name,
      numbers: cases[..columns].map(left => left.guesses().with_commas()),
      remark: opened_by(skip.counts, limit),
    }
  })

  layout([Row { name: "Skipped", numbers: titles[..columns], remark: "Opened by" }] + rows)
}

fn shortcut_count(count: Int) -> Text {
  if count == 1 { "1 shortcut" } else { "{count} shortcuts" }
}

fn hints_section(shortcuts: [Skip], lines: [Text], limit: Int) -> Text {
  var text = ""
  for at, line in lines {
    text.add("  {at + 1}. {if line.starts_with("area") { "area" } else { line }}: ")
    text.add(match shortcuts.count(skip => skip.counts.without_each[at].guesses() > limit) {
      0 => "withdrawing it alone closes no shortcut.\n"
      closed => "gives away too much. Withdrawing it closes {shortcut_count(closed)}.\n"
    })
  }

  overlaps = shortcuts.count(skip => opened_by(skip.counts, limit) == "overlapping hints")
  if overlaps == 0 { return text }

  "{text}  The hints overlap: to close {shortcut_count(overlaps)}, withdraw more than one.\n"
}

fn halfway(angles: [Int]) -> Int {
  sorted = angles.sorted()
  (sorted[0] + sorted[sorted.size - 1]).floor_div(2)
}

fn plans_section(shortcuts: [Skip], cache: Place) -> Text {
  if shortcuts.is_empty() { return "  There are none.\n" }

  var text = ""
  for skip in shortcuts {
    text.add("  {skip.name}\n")
    for places in skip.counts.with_all.searches {
      middle = Place {
        north: halfway(places.map(place => place.north)),
        east: halfway(places.map(place => place.east)),
      }

      text.add("    {middle.text()}: {places.size.with_commas()} location")
      if places.size > 1 { text.add("s") }
      text.add(if places.has(cache) { ", with the cache\n" } else { "\n" })
    }
  }

  text
}

// Returns all that the command should print, or none if it should refuse or reject the puzzle.
pub fn report(
  sample: Sample,
  max_skipped: Int,
  patch: Metres?,
  has_plans: Bool,
  is_brief: Bool,
) -> Text? {
  truth = try accepted_truth(sample)
  limit = sample.limit
  stages = sample.stages()
  hints = sample.hints().map(hint => hint.line(truth))
  all = sets_of(stages.size, max_skipped).map(set => Skip {
    name: set.map(stage => stages[stage]).join(" + "),
    stages: Set.of(set),
    counts: counts(sample, truth, set, patch),
  })

  skips = all.filter(skip => not (is_brief and skip.is_left_out(all, limit)))
  shortcuts = all.filter(skip => skip.is_shortcut(limit))
  verdicts =
    skips.filter(skip => skip.stages.size == 1).map(skip => stage_line(skip, shortcuts, limit))
  "The true location, {truth.place.text()}, survives every clue.\n"
    + "The guessing limit is {limit}.\n"
    + (if patch is some(side) { "One search covers {side} m by {side} m.\n" } else { "" })
    + "\nLocations that remain\n{counts_section(skips, limit, patch)}"
    + left_out_line(all.size - skips.size)
    + "\nStages\n{verdicts.join("")}"
    + "\nShortcuts\n{shortcuts_section(shortcuts, hints.size, limit)}"
    + (if hints.is_empty() { "" } else { "\nHints\n{hints_section(shortcuts, hints, limit)}" })
    + (if has_plans { "\nPlans\n{plans_section(shortcuts, truth.place)}" } else { "" })
}
