// An experiment with one sample, and logs of its first runs, for tests with exact answers.

// An item of `measure`. Several temperatures are written as in "300, 350".
pub fn request(
  kelvins: Str,
  settings: [Str] = ["near"],
  count: Str = "20m",
  priority: Int = 1,
) -> Text {
  names = settings.map(name => "\"{name}\"").join(", ")
  """
    \{"kelvin": [{kelvins}], "settings": [{names}], "count": "{count}", "priority": {priority}}
    """
}

// The gel is changed from 335 K.
pub fn gel_file(
  requests: [Text],
  granted: Str = "3h",
  start: Int = 300,
  end: Str? = none,
  holder_count: Bool = true,
) -> Text {
  end_field = if end is some(kelvin) { ", \"end\": {kelvin}" } else { "" }
  """
    \{"granted": "{granted}", "slot_change": "20s", "axes": \{"detector": "6m"},
     "temperature": \{"start": {start}, "heating_per_minute": 2, "cooling_per_minute": 1,
                     "settle": "5m"{end_field}},
     "settings": \{"near": \{"detector": 2}, "far": \{"detector": 8}},
     "holders": \{"quartz": \{"slot": 1{if holder_count { `, "count": "10m"` } else { "" }}}},
     "samples": \{"gel": \{"slot": 3, "holder": "quartz", "irreversible_from": 335,
                         "measure": [{requests.join(", ")}]}}}
    """
}

pub const near_is_counted = """
  # Made by beamplan. The times assume that the rack starts at 295 K.

  ramp 300 2
  wait 300
  move detector 2
  slot 3
  count 1200 001_gel_300K_near

  """

pub const near_is_paired = near_is_counted + "slot 1\ncount 600 002_empty-quartz_300K_near\n"
