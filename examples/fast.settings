# A 12 MW island, with short delays.
system load_kw=12000
stage trip_hz=59.3 restore_hz=59.8 delay_s=0.3 load_kw=1200
stage trip_hz=58.9 restore_hz=59.7 delay_s=0.3 load_kw=1200
stage trip_hz=58.5 restore_hz=59.6 delay_s=0.3 load_kw=1800
