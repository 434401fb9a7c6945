Desk at 12:00
  Ito    here 11:50  101  ready 12:40, wait 40 min
  Silva  due 14:00   201  ready 13:45, no wait      promised 14:00, kept
  Roy    due 17:00   202  ready 16:40, no wait

Ana: 65 of 180 min
  12:00-12:30  101
  12:30-13:00  break
  13:05-13:35  201    go to floor 2

Cy: 30 of 240 min
  16:00-16:30  202
