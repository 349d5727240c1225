# The characters for "water" and "stone", and a sweep below them that runs the brush dry.
size 960 540
porosity 50
warmth 26
seed 1
brush 42
reach 1000

# Water. Each point is TIME X Y PRESSURE.
dip 0
stroke  # the upright, with its hook
  0.20 268  48 0.25
  0.32 282  62 0.90
  0.42 282  62 0.90
  0.60 280 170 0.66
  0.80 282 300 0.72
  0.95 279 385 0.92
  1.08 279 385 0.92
  1.14 252 368 0.55
  1.20 218 340 0.05
stroke  # across, and down to the left
  1.45 100 186 0.30
  1.55 122 192 0.62
  1.72 212 170 0.55
  1.84 212 170 0.78
  1.98 186 246 0.62
  2.10 136 316 0.42
  2.20  70 364 0.04
dip 2.35
stroke  # the short slant
  2.50 396 100 0.30
  2.60 408 116 0.80
  2.66 408 116 0.80
  2.76 362 164 0.50
  2.84 312 198 0.10
stroke  # the long slant, pressed at its foot
  3.00 292 184 0.15
  3.14 332 252 0.48
  3.30 386 312 0.82
  3.46 432 342 1.00
  3.62 508 352 0.05

# Stone.
dip 4.0
stroke  # the top
  4.30 566 112 0.30
  4.42 590 120 0.78
  4.62 710 104 0.58
  4.82 836  90 0.72
  4.94 858  98 0.88
  5.02 858  98 0.70
stroke  # the long fall to the left
  5.25 684 112 0.40
  5.35 690 128 0.78
  5.52 652 212 0.66
  5.68 594 296 0.46
  5.80 524 352 0.04
dip 5.9
stroke  # the left of the box
  6.05 642 246 0.35
  6.15 656 262 0.68
  6.42 670 384 0.50
stroke  # its top and right
  6.62 668 262 0.35
  6.82 760 248 0.52
  6.94 818 246 0.72
  7.06 818 246 0.88
  7.32 798 372 0.58
stroke  # its foot
  7.52 680 366 0.40
  7.72 770 356 0.55
  7.84 818 360 0.70

# The sweep.
dip 8.1
stroke
  8.35  40 476 0.20
  8.47  84 478 0.95
  8.70 330 456 1.00
  8.92 620 474 1.00
  9.12 850 458 0.95
  9.22 945 428 0.45
