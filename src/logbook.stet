// Reads a log of the script lines that were carried out, which README.md describes.
import ./experiment { Experiment }
import ./units { Kelvin, Name, Position, Seconds, Slot, read_kelvin, read_rate }

pub data Invalid { line_number: Int, message: Text }

// The label 007_gel_300K_near has the number 7, and the name gel_300K_near.
pub data Label { text: Text, number: Int, name: Text }

// A `count` line, and how the lines before it had left the instrument. `setting` is none unless
// the axes stood at one of the experiment's settings.
pub data Count { label: Label, seconds: Seconds, kelvin: Kelvin, setting: Size?, slot: Slot? }

// A count that a later line marks as lost is `lost` too.
pub type Entry = ramp(Kelvin) | count(Count) | lost(Label) | fresh(sample: Name)

spec fn cancels(later: Entry, earlier: Entry) -> Bool {
  later is :lost(label) and earlier is :count(count) and count.label.text == label.text
}

pub fn parse(text: Str, experiment: Experiment) -> List<Entry> {
  // Data that has since been marked lost is never passed on as a count.
  claim if succeeds {
    every later in 0..result.size {
      every earlier in 0..later { not cancels(result[later], result[earlier]) }
    }
  }

  with_lf = text.replace("\r\n", "\n").replace("\r", "\n")
  var reader = Reader { positions: List.filled(experiment.instrument.axes.size, none) }
  for line in with_lf.lines() { reader.read(line.cut('#').0.words().list(), experiment) }

  // A mistake has to wait until here, since a `lost` line further down may have cancelled it.
  var entries = List<Entry>()
  for index, reading in reader.readings {
    invariant every entry in entries { reader.readings[..index].has(:entry(entry)) }

    match reading {
      :entry(entry) => entries.push(entry)
      :no_entry => {}
      :mistake(message) => fail Invalid { line_number: index + 1, message }
    }
  }

  entries
}

pub fn counts(log: [Entry]) -> List<Count> {
  log.filter_map(entry => if entry is :count(count) { count } else { none })
}

// Returns the temperature that each ramp went to.
pub fn ramps(log: [Entry]) -> List<Kelvin> {
  log.filter_map(entry => if entry is :ramp(kelvin) { kelvin } else { none })
}

// Returns 0 if there are no runs.
pub fn highest_number(log: [Entry]) -> Int {
  claim every entry in log {
    if entry is :count(Count { label, .. }) | :lost(label) { label.number <= result }
  }

  var highest = 0
  for entry in log {
    if entry is :count(Count { label, .. }) | :lost(label) { highest = max(highest, label.number) }
  }

  highest
}

data Mistake { message: Text }

// What a line of the log comes to.
type Reading = entry(Entry) | no_entry | mistake(Text)

type Reader {
  kelvin: Kelvin? = none,
  positions: List<Position?>,
  slot: Slot? = none,
  readings: List<Reading> = [],         // One for each line so far.
  counted_at: Map<Text, Size> = Map(),  // The line of each label's count, until it's marked lost.
}
  // Every count can be found by its label, so none is left standing above a `lost` line for it.
  claim every at, reading in @readings {
    if reading is :entry(:count(count)) { @counted_at.get(count.label.text) == at }
  }

  claim every later in 0..@readings.size {
    every earlier in 0..later {
      if @readings[later] is :entry(second) and @readings[earlier] is :entry(first) {
        not cancels(second, first)
      }
    }
  }

spec fn is_entry_for(entry: Entry, words: [Str]) -> Bool {
  match entry {
    :count(count) => words is ["count", _, text] and text == count.label.text
    :lost(label) => words is ["lost", _, text] and text == label.text
    :ramp(_) | :fresh(_) => true
  }
}

fn Reader.read(edit self, words: [Str], experiment: Experiment) {
  claim @readings.size == (old @readings).size + 1

  reading = @follow(words, experiment) catch e { Reading.mistake(e.message) }
  @readings.push(reading)
}

// Takes in what one line does to the instrument and to the earlier counts.
fn Reader.follow(edit self, words: [Str], experiment: Experiment) -> Reading {
  claim if succeeds and result is :entry(entry) { is_entry_for(entry, words) }
  claim if succeeds and words is ["lost", _, _] { result is :entry(:lost(_)) }
  claim if succeeds and result is :entry(:count(count)) {
    @counted_at.get(count.label.text) == @readings.size
  }

  claim if succeeds and result is :entry(:lost(label)) { not @counted_at.has(label.text) }

  match words {
    [] => {}
    ["ramp", target, rate] => {
      kelvin = read_kelvin(target) else fail misfit(target, "a temperature")
      if read_rate(rate) is none { fail misfit(rate, "a rate") }
      @kelvin = kelvin
      return :entry(:ramp(kelvin))
    }
    ["wait", seconds] => _ = read_seconds(seconds)
    ["move", name, to] => {
      axis = experiment.instrument.axes.find_where(axis => axis.name == name)
        else fail Mistake { message: "there's no axis named {name}" }
      position = Position.read(to) else fail misfit(to, "a position")
      @positions[axis] = position
    }
    ["slot", number] => {
      slot = number.parse_digits(10) else fail misfit(number, "a slot")
      @slot = slot
    }
    ["count", seconds, label] =>
      return :entry(:count(@count(read_seconds(seconds), read_label(label), experiment)))
    ["lost", seconds, label] => {
      @cancel_count(label)  // This comes first, so that bad seconds aren't blamed on the count.
      _ = read_seconds(seconds)
      return :entry(:lost(read_label(label)))
    }
    ["fresh", name] => {
      sample = experiment.samples.first_where(sample => sample.name == name)
        else fail Mistake { message: "there's no sample named {name}" }
      return :entry(:fresh(sample.name))
    }
    else => fail misfit(words.join(" "), "a ramp, wait, move, slot, count, lost or fresh line")
  }

  :no_entry
}

fn Reader.count(edit self, seconds: Seconds, label: Label, experiment: Experiment) -> Count {
  if @counted_at.has(label.text) {
    fail Mistake { message: "{label.text} is on an earlier count line too" }
  }

  @counted_at[label.text] = @readings.size
  kelvin = @kelvin else fail Mistake { message: "this count comes before any ramp" }
  setting = experiment.instrument.settings.find_where(setting => {
    setting.positions.map(position => some(position)) == @positions
  })

  Count { label, seconds, kelvin, setting, slot: @slot }
}

// Turns the earlier count with this label into a `lost` line, even if it came before any ramp, and
// frees the label for a repeat.
fn Reader.cancel_count(edit self, label: Str) {
  at = @counted_at.get(label) else return
  @readings[at] = :entry(:lost(read_label(label)))
  _ = @counted_at.swap_remove(label)
}

fn read_seconds(word: Str) -> Seconds {
  if word.parse_digits(10) is some(number) and Seconds.of(number) is some(seconds) {
    return seconds
  }

  fail misfit(word, "a time in whole seconds")
}

fn read_label(text: Str) -> Label {
  (digits, name) = text.cut('_')
  number = digits.parse_digits(10) else fail misfit(text, "a label that begins with a run's number")
  Label { text, number, name: name else "" }
}

fn misfit(text: Str, expected: Str) -> Mistake { Mistake { message: "`{text}` isn't {expected}" } }
