Examined 66 names.

names  pattern       what varies (#)
   66  {ad}_{n}.jpg  #######_#.jpg

Every name fits a pattern.

Later means after 66 more pictures, for about 23 ads.
Their numbers rise by 1 from 54699.

Schemes use the ad's number or date. A folder is overfull above 10,000 files.
                          empty  fullest  empty  fullest  most new
scheme           folders    now      now  later    later    in one  verdict
first digit           10      8       63      8      129        66  fits, but lopsided
first 2 digits       100     98       63     98      129        66  fits, but lopsided
last digit            10      0        9      0       17         9  fits
last 2 digits        100     77        3     56        5         3  fits, but lopsided
remainder by 16       16      0        8      0       11         6  fits
remainder by 31       31      9        5      0        8         3  fits, but lopsided
remainder by 64       64     41        3     19        3         3  fits
remainder by 97       97     74        3     51        3         3  fits, but lopsided

Recommended: last digit
  Now: 10 folders, 0 empty. The fullest is 0/, with 9 files.
  Later: 10 folders, 0 empty. The fullest is 0/, with 17 files.
  For example, 54690_1.jpg goes in 0/.

Warning: the later figures ignore ad numbers above 54699, as in 9000010_1.jpg.
