# Each slot has a name, and then its left edge, top edge, width and height in points.
size 960 540

layout Title and text
  title   heading        40  30 880  70  lines 2 width 45
  body    text           40 120 880 360  lines 8 width 70
  footer  small-print    40 505 600  20  lines 1 width 90

layout Cover
  title   heading        80 170 800 110  lines 2 width 30
  body    subtitle       80 300 800  80  lines 2 width 55

layout Two columns
  title   heading        40  30 880  70  lines 2 width 45
  body    left           40 120 425 360  lines 8 width 34
  body    right         495 120 425 360  lines 8 width 34
  footer  small-print    40 505 600  20  lines 1 width 90

layout Comparison
  title   heading        40  30 880  70  lines 2 width 45
  body    left-heading   40 120 425  40  lines 1 width 28
  body    left           40 170 425 310  lines 7 width 34
  body    right-heading 495 120 425  40  lines 1 width 28
  body    right         495 170 425 310  lines 7 width 34
  footer  small-print    40 505 600  20  lines 1 width 90

layout Text and picture
  title   heading        40  30 880  70  lines 2 width 45
  body    text           40 120 425 360  lines 8 width 34
  picture picture       495 120 425 310
  caption caption       495 440 425  40  lines 2 width 55
  footer  small-print    40 505 600  20  lines 1 width 90

layout Picture
  title   heading        40  30 880  70  lines 2 width 45
  picture picture        40 120 880 320
  caption caption        40 450 880  40  lines 2 width 110
  footer  small-print    40 505 600  20  lines 1 width 90

layout Two pictures
  title   heading        40  30 880  70  lines 2 width 45
  picture left           40 120 425 310
  caption left-caption   40 440 425  40  lines 2 width 55
  picture right         495 120 425 310
  caption right-caption 495 440 425  40  lines 2 width 55
  footer  small-print    40 505 600  20  lines 1 width 90
