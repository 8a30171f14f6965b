ramp 283 1
wait 300
move detector 2
move wavelength 6
slot 3
count 1200 001_lysozyme_283K_high-q
slot 4
count 600 002_buffer_283K_high-q
slot 1
lost 600 003_empty-quartz_283K_high-q  # the beam tripped
