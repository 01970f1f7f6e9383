# The recordings in this folder, and how much load each event needed shed.
recording file=generator-loss.csv interval_s=0.1 min_kw=3000
