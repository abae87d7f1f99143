Examined 7 names.

names  pattern       what varies (#)
    3  {ad}_{n}.jpg  4100#_#.jpg

4 names fit no pattern:
  Thumbs.db
  banner.png
  index.html
  logo.png

Later means after 3 more pictures, for about 2 ads.
Their numbers rise by 1 from 41008.

Schemes use the ad's number or date. A folder is overfull above 10,000 files.
                          empty  fullest  empty  fullest  most new
scheme           folders    now      now  later    later    in one  verdict
first digit           10      9        4      9        6         3  fits, but lopsided
first 2 digits       100     99        4     99        6         3  fits, but lopsided
last digit            10      8        4      6        4         2  fits, but lopsided
last 2 digits        100     98        4     96        4         2  fits, but lopsided
remainder by 16       16     14        4     12        4         2  fits, but lopsided
remainder by 31       31     29        4     27        4         2  fits, but lopsided
remainder by 64       64     62        4     60        4         2  fits, but lopsided
remainder by 97       97     95        4     93        4         2  fits, but lopsided

No scheme is recommended, since most names fit no pattern. Try --pattern.
