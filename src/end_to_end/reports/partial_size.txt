Examined 8 names.

names  pattern       what varies (#)
    7  {ad}_{n}.jpg  4100#_#.jpg

1 name fits no pattern:
  800x600_41007_1.jpg

Later means after 7 more pictures, for about 3 ads.
Their numbers rise by 1 from 41009.

Schemes use the ad's number or date. A folder is overfull above 10,000 files.
                          empty  fullest  empty  fullest  most new
scheme           folders    now      now  later    later    in one  verdict
first digit           10      9        7      9       14         7  fits, but lopsided
first 2 digits       100     99        7     99       14         7  fits, but lopsided
last digit            10      7        3      4        3         3  fits, but lopsided
last 2 digits        100     97        3     94        3         3  fits, but lopsided
remainder by 16       16     13        3     10        3         3  fits, but lopsided
remainder by 31       31     28        3     25        3         3  fits, but lopsided
remainder by 64       64     61        3     58        3         3  fits, but lopsided
remainder by 97       97     94        3     91        3         3  fits, but lopsided

Recommended: last digit
  Now: 10 folders, 7 empty. The fullest is 8/, with 3 files.
  Later: 10 folders, 4 empty. The fullest is 2/, with 3 files.
  For example, 41008_2.jpg goes in 8/.
  Names that fit no pattern go in other/.
