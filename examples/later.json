{
  "granted": "8h",
  "starts_at": "21:15",
  "temperature": {"start": 283, "heating_per_minute": 2, "cooling_per_minute": 1, "settle": "5m"},
  "slot_change": "20s",
  "axes": {"detector": "6m", "wavelength": "90s"},
  "settings": {
    "high-q": {"detector": 2, "wavelength": 6},
    "low-q": {"detector": 8, "wavelength": 12}
  },
  "holders": {
    "quartz": {"slot": 1, "count": "10m"},
    "titanium": {"slot": 2}
  },
  "samples": {
    "lysozyme": {"slot": 3, "holder": "quartz", "irreversible_from": 335, "measure": [
      {"kelvin": [283, 310, 350], "settings": ["high-q", "low-q"], "count": "20m", "priority": 1}
    ]},
    "buffer": {"slot": 4, "holder": "quartz", "measure": [
      {"kelvin": [283, 310, 350], "settings": ["high-q", "low-q"], "count": "10m", "priority": 1}
    ]},
    "polymer": {"slot": 5, "holder": "titanium", "measure": [
      {"kelvin": [310, 350], "settings": ["low-q"], "count": "30m", "priority": 2},
      {"kelvin": [283, 330], "settings": ["low-q"], "count": "30m", "priority": 3}
    ]}
  }
}
