Desk at 12:00
  Ito     here 11:20  201  ready 12:25, wait 25 min
  Roy     here 11:45  102  give the key
  Okafor  due 13:00   101  ready, hold it            promised 13:00, kept
  Silva   due 13:30   301  ready 13:00, no wait      promised 13:30, kept

Ana: 110 of 120 min
  12:00-12:15  201  finish first
  12:15-12:45  203
  12:45-13:15  202
  13:20-13:50  401  go to floor 4

Ben: 80 of 90 min, REDIRECTED
  12:05-12:50  301  go to floor 3
  13:00-13:30  302
