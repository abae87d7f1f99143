Examined 10 names.

names  pattern         what varies (#)
    7  ad{ad}_{n}.jpg  ad100012#_#.jpg

3 names fit no pattern:
  2906d548_1000123.jpg
  4417d392_1000121.jpg
  8830d761_1000122.jpg

Later means after 7 more pictures, for about 3 ads.
Their numbers rise by 1 from 1000123.

Schemes use the ad's number or date. A folder is overfull above 5 files.
                          empty  fullest  empty  fullest  most new
scheme           folders    now      now  later    later    in one  verdict
first digit           10      9        7      9       14         7  all new in one overfull folder
first 2 digits       100     99        7     99       14         7  all new in one overfull folder
last digit            10      7        3      4        3         3  fits, but lopsided
last 2 digits        100     97        3     94        3         3  fits, but lopsided
remainder by 16       16     13        3     10        3         3  fits, but lopsided
remainder by 31       31     28        3     25        3         3  fits, but lopsided
remainder by 64       64     61        3     58        3         3  fits, but lopsided
remainder by 97       97     94        3     91        3         3  fits, but lopsided

Recommended: last digit
  Now: 10 folders, 7 empty. The fullest is other/, with 3 files.
  Later: 10 folders, 4 empty. The fullest is other/, with 3 files.
  For example, ad1000122_2.jpg goes in 2/.
  Names that fit no pattern go in other/.
