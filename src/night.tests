// Generated experiments, and the files that describe them. Like the rehearsal, this calls none of
// the program's code. Each generated number picks one of a few values, so that requests often
// overlap.

type Picks = List<u8> where 1 <= it.size <= 3

pub data Request { sample: u8, temperatures: Picks, settings: Picks, minutes: u8, priority: u8 }

pub data Night {
  minutes: u16,
  starts_at: u8,
  start: u8,
  end: u8,
  rates: u8,
  detector: u8,
  slot_change: u8,
  holder_counts: u8,
  requests: List<Request>,
}

// Slots 0 to 3 have samples, and 4 and 5 the empty holders. Even slots have one kind of holder, and
// odd slots the other.
pub const sample_count = 4
const limits: List<Text?> = ["310", "325.25", none, none]

pub const temperatures: List<Text> = [
  "280", "295", "300", "310", "320", "340", "309.999", "325.25", "295.05", "77.4",
]

// The name of each setting, and the positions of its detector and its chopper.
pub const settings: List<(Text, (Text, Text))> = [
  ("near", ("2", "6")),
  ("far", ("8", "6")),
  ("slow", ("8", "12")),
  ("tilted", ("-0.25", "6.000001")),
]

pub const settle_seconds = 100
pub const chopper_seconds = 30

// Reads a temperature or a rate.
pub fn thousandths(word: Str) -> Int {
  (whole, decimals) = word.cut('.')
  digits = "{whole}{(decimals else "").pad_end(3, '0')}"
  digits.to_int() else panic("this is a number")
}

// The temperature at which the sample in this slot is changed for good, in thousandths.
pub fn limit_of(slot: Int) -> Int? { thousandths(try try limits.get(slot)) }

// One measurement that was asked for.
pub data Wanted { slot: Int, kelvin: Text, setting: Text, seconds: Int, priority: Int }

fn Request.slot(self) -> Int { Int(@sample) % sample_count }
fn Request.seconds(self) -> Int { (Int(@minutes) % 20 + 1) * 60 }
fn Request.rank(self) -> Int { Int(@priority) % 3 + 1 }

fn Request.kelvins(self) -> List<Text> {
  @temperatures.map(pick => temperatures[Int(pick) % temperatures.size])
}

fn Request.setting_names(self) -> List<Text> {
  @settings.map(pick => settings[Int(pick) % settings.size].0)
}

// Every measurement, in the order of the file.
pub fn Night.wanted(self) -> List<Wanted> {
  var wanted = List<Wanted>()
  for request in @requests.sorted_by(request => request.slot()) {
    for kelvin in request.kelvins() {
      for setting in request.setting_names() {
        wanted.push(Wanted {
          slot: request.slot(),
          kelvin,
          setting,
          seconds: request.seconds(),
          priority: request.rank(),
        })
      }
    }
  }

  wanted
}

pub fn Night.granted(self) -> Int { Int(@minutes) % 400 * 60 + 2700 }
pub fn Night.start_kelvin(self) -> Text { ["270", "300", "309", "309.999"][@start % 4] }
pub fn Night.heating(self) -> Text { ["7", "2.125", "60.5"][@rates % 3] }
pub fn Night.cooling(self) -> Text { ["11", "0.75", "13.001"][@rates / 3 % 3] }
pub fn Night.detector_seconds(self) -> Int { [0, 50, 900][@detector % 3] }
pub fn Night.slot_seconds(self) -> Int { [0, 7, 600][@slot_change % 3] }

// These are below every limit, and some are temperatures that runs have too.
pub fn Night.end_kelvin(self) -> Text? {
  choices: List<Text?> = [none, "295", none, "280", "309.999", none, "250.125"]
  choices[@end % 7]
}

// The time of day, as the file has it and in seconds since midnight.
pub fn Night.clock_start(self) -> (Text, Int)? {
  choices: List<(Text, Int)?> = [none, ("20:00", 72_000), ("23:59:30", 86_370), ("00:00", 0)]
  choices[@starts_at % 4]
}

// A holder's own time for its backgrounds, which may be shorter or longer than a measurement.
pub fn Night.holder_seconds(self, holder: Int) -> Int? {
  choices: List<Int?> = [none, 45, 700]
  choices[(Int(@holder_counts) / 3.pow(holder)) % 3]
}

fn Request.entry(self) -> Text {
  names = @setting_names().map(name => "\"{name}\"")
  """
    \{"kelvin": [{@kelvins().join(", ")}], "settings": [{names.join(", ")}],
     "count": "{@seconds()}s", "priority": {@rank()}}
    """
}

fn Night.sample_entry(self, slot: Int) -> Text {
  limit = if limits[slot] is some(kelvin) { "\"irreversible_from\": {kelvin}, " } else { "" }
  requests = @requests.filter(request => request.slot() == slot).map(request => request.entry())
  """
    "s{slot}": \{"slot": {slot}, "holder": "h{slot % 2}", {limit}"measure": [{requests.join(",")}]}
    """
}

fn Night.holder_entry(self, holder: Int) -> Text {
  count = if @holder_seconds(holder) is some(seconds) { ", \"count\": \"{seconds}s\"" } else { "" }
  "\"h{holder}\": \{\"slot\": {sample_count + holder}{count}}"
}

pub fn Night.file(self) -> Text {
  starts_at = if @clock_start() is some((time, _)) { "\"starts_at\": \"{time}\", " } else { "" }
  end = if @end_kelvin() is some(kelvin) { "\"end\": {kelvin}, " } else { "" }
  setting_entries = settings.map(((name, (detector, chopper))) => {
    "\"{name}\": \{\"chopper\": {chopper}, \"detector\": {detector}}"
  })

  """
    \{"granted": "{@granted()}s", {starts_at}"slot_change": "{@slot_seconds()}s",
     "temperature": \{"start": {@start_kelvin()}, {end}"heating_per_minute": {@heating()},
                     "cooling_per_minute": {@cooling()}, "settle": "{settle_seconds}s"},
     "axes": \{"detector": "{@detector_seconds()}s", "chopper": "{chopper_seconds}s"},
     "settings": \{{setting_entries.join(",")}},
     "holders": \{{@holder_entry(0)}, {@holder_entry(1)}},
     "samples": \{{List.filled_by(sample_count, slot => @sample_entry(slot)).join(",")}}}
    """
}
