Examined 10 names.

names  pattern       what varies (#)
    4  {ad}_{n}.jpg  4100#_1.jpg

6 names fit no pattern:
  g.tmp
  h.tmp
  i.tmp
  j.tmp
  k.tmp
  and 1 more

Later means after 4 more pictures, for about 4 ads.
Their numbers rise by 1 from 41003.

Schemes use the ad's number or date. A folder is overfull above 5 files.
                          empty  fullest  empty  fullest  most new
scheme           folders    now      now  later    later    in one  verdict
first digit           10      9        6      9        8         4  all new in one overfull folder
first 2 digits       100     99        6     99        8         4  all new in one overfull folder
last digit            10      6        6      2        6         1  overfull now
last 2 digits        100     96        6     92        6         1  overfull now
remainder by 16       16     12        6      8        6         1  overfull now
remainder by 31       31     27        6     23        6         1  overfull now
remainder by 64       64     60        6     56        6         1  overfull now
remainder by 97       97     93        6     89        6         1  overfull now

No scheme is recommended, since the names that fit no pattern would overfill other/.
Clear them out, describe them with --pattern, or raise --limit.
