// Reads a log of the script lines that were carried out, which README.md describes.
import ./experiment { Experiment }
import ./units { Kelvin, Name, Position, Seconds, Slot, read_kelvin, read_rate }

pub data Invalid { line_number: Int, message: Text }

// The label 007_gel_300K_near has the number 7, and the name gel_300K_near.
pub data Label { text: Text, number: Int, name: Text }

// A `count` line, and how the lines before it had left the instrument. `setting` is none unless
// the axes stood at one of the experiment's settings.
pub data Count { label: Label, seconds: Seconds, kelvin: Kelvin, setting: Size?, slot: Slot? }

// A count that a later line marks as lost is `lost` too.
pub type Entry = ramp(Kelvin) | count(Count) | lost(Label) | fresh(sample: Name)

spec fn cancels(later: Entry, earlier: Entry) -> Bool {
  later is :lost(label) and earlier is :count(count) and count.label.text == label.text
}

pub fn parse(text: Str, experiment: Experiment) -> List<Entry> {
  // Data that has since been marked lost is never passed on as a count.
  claim if succeeds {
    every later in 0..result.size {
      every earlier in 0..later { not cancels(result[later], result[earlier]) }
    }
  }

  with_lf = text.replace("\r\n", "\n").replace("\r", "\n")
  lines = with_lf.lines().map(line => line.cut('#').0.words().list())
  last_lost = last_lost_lines(lines)
  var reader = Reader { positions: List.filled(experiment.instrument.axes.size, none) }
  for index, words in lines {
    invariant every entry in reader.entries {
      if entry is :count(count) and last_lost.get(count.label.text) is some(at) { at < index }
    }

    is_lost_later = words is ["count", _, label] and last_lost.get(label) is some(at) and at > index
    reader.read(words, is_lost_later, experiment) catch mistake {
      fail Invalid { line_number: index + 1, message: mistake.message }
    }
  }

  reader.entries
}

// Returns the index of the last `lost` line for each label.
fn last_lost_lines(lines: [List<Str>]) -> Map<Text, Size> {
  claim every index, words in lines {
    if words is ["lost", _, label] { result.get(label) is some(at) and at >= index }
  }

  var last = Map<Text, Size>()
  for index, words in lines {
    if words is ["lost", _, label] { last[label] = index }
  }

  last
}

pub fn counts(log: [Entry]) -> List<Count> {
  log.filter_map(entry => if entry is :count(count) { count } else { none })
}

// Returns the temperature that each ramp went to.
pub fn ramps(log: [Entry]) -> List<Kelvin> {
  log.filter_map(entry => if entry is :ramp(kelvin) { kelvin } else { none })
}

// Returns 0 if there are no runs.
pub fn highest_number(log: [Entry]) -> Int {
  claim every entry in log {
    if entry is :count(Count { label, .. }) | :lost(label) { label.number <= result }
  }

  var highest = 0
  for entry in log {
    if entry is :count(Count { label, .. }) | :lost(label) { highest = max(highest, label.number) }
  }

  highest
}

data Mistake { message: Text }

data Reader {
  kelvin: Kelvin? = none,
  positions: List<Position?>,
  slot: Slot? = none,
  counted_labels: Set<Text> = Set(),  // A `lost` line frees its label for a repeat.
  entries: List<Entry> = [],
}

spec fn is_entry_for(entry: Entry, words: [Str], is_lost_later: Bool) -> Bool {
  match entry {
    :count(count) => words is ["count", _, text] and text == count.label.text and not is_lost_later
    :lost(label) =>
      words is [command, _, text] and text == label.text and (command == "lost" or is_lost_later)
    :ramp(_) | :fresh(_) => true
  }
}

fn Reader.read(edit self, words: [Str], is_lost_later: Bool, experiment: Experiment) {
  claim if succeeds and @entries != old @entries {
    @entries.last() is some(entry)
      and @entries == old @entries + [entry]
      and is_entry_for(entry, words, is_lost_later)
  }

  match words {
    [] => {}
    ["ramp", target, rate] => {
      kelvin = read_kelvin(target) else fail misfit(target, "a temperature")
      if read_rate(rate) is none { fail misfit(rate, "a rate") }
      @kelvin = kelvin
      @entries.push(:ramp(kelvin))
    }
    ["wait", seconds] => _ = read_seconds(seconds)
    ["move", name, to] => {
      axis = experiment.instrument.axes.find_where(axis => axis.name == name)
        else fail Mistake { message: "there's no axis named {name}" }
      position = Position.read(to) else fail misfit(to, "a position")
      @positions[axis] = position
    }
    ["slot", number] => {
      slot = number.parse_digits(10) else fail misfit(number, "a slot")
      @slot = slot
    }
    ["count", seconds, label] =>
      @count(read_seconds(seconds), read_label(label), is_lost_later, experiment)
    ["lost", seconds, label] => {
      _ = read_seconds(seconds)
      @entries.push(:lost(read_label(label)))
      _ = @counted_labels.swap_remove(label)
    }
    ["fresh", name] => {
      sample = experiment.samples.first_where(sample => sample.name == name)
        else fail Mistake { message: "there's no sample named {name}" }
      @entries.push(:fresh(sample.name))
    }
    else => fail misfit(words.join(" "), "a ramp, wait, move, slot, count, lost or fresh line")
  }
}

fn Reader.count(
  edit self,
  seconds: Seconds,
  label: Label,
  is_lost_later: Bool,
  experiment: Experiment,
) {
  if @counted_labels.has(label.text) {
    fail Mistake { message: "{label.text} is on an earlier count line too" }
  }

  @counted_labels.add(label.text)
  if is_lost_later {
    @entries.push(:lost(label))
    return
  }

  kelvin = @kelvin else fail Mistake { message: "this count comes before any ramp" }
  setting = experiment.instrument.settings.find_where(setting => {
    setting.positions.map(position => some(position)) == @positions
  })

  @entries.push(:count(Count { label, seconds, kelvin, setting, slot: @slot }))
}

fn read_seconds(word: Str) -> Seconds {
  if word.parse_digits(10) is some(number) and Seconds.of(number) is some(seconds) {
    return seconds
  }

  fail misfit(word, "a time in whole seconds")
}

fn read_label(text: Str) -> Label {
  (digits, name) = text.cut('_')
  number = digits.parse_digits(10) else fail misfit(text, "a label that begins with a run's number")
  Label { text, number, name: name else "" }
}

fn misfit(text: Str, expected: Str) -> Mistake { Mistake { message: "`{text}` isn't {expected}" } }
