Examined 3 names.

names  pattern    what varies (#)
    0  *{ad}.jpg

3 names fit no pattern:
  81c8727c62e800be708dbf37c4695dff_1000505.jpg
  c4ca4238a0b923820dcc509a6f75849b_1000506.jpg
  cfcd208495d565ef66e7dff9f98764da_1000505.jpg

No scheme is recommended, since no ad's number was found. Try --pattern.
