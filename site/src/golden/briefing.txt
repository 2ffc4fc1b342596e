TYPHOON DRILL BRIEFING (AN EXERCISE)

Stage crews at Galang works. It stays below 70 km/h on all 5 tested tracks and between them. Crews reach the 3 hardest-hit lines by Thu 06:00.

The storm's waypoints
  A  Mon 00:00, at (1080, 650), with 220 km/h
     Reach 100 km north-east, 100 km south-east, 100 km south-west, 100 km north-west
  B  Fri 00:00, at (120, 650), with 220 km/h
     Reach 100 km north-east, 100 km south-east, 100 km south-west, 100 km north-west

Assumptions
  Crews stop at 70 km/h, and ferries at 45 km/h.
  The track may stray 30 km a day to either side.

Safe sites, with average arrival
  Galang works Wed 20:20
  Emba wharf Thu 03:00
  Corvo airfield Thu 04:20
  Jari quarry Thu 04:20
  Aluna yard Thu 06:00

Journeys from the recommended site
  To Osha: Wed 12:00
    Tue 20:00  Drive to Galang, 1 h
    Tue 21:00  Drive to Hinala, 2 h
    Tue 23:00  Ferry to Lomi, 4 h
    Wed 03:00  Ferry to Pandi, 7 h
    Wed 10:00  Drive to Osha, 2 h
  To Mirra: Thu 06:00
    Wed 20:00  Drive to Galang, 1 h
    Wed 21:00  Drive to Iloa, 2 h
    Wed 23:00  Ferry to Nuvo, 5 h
    Thu 04:00  Drive to Mirra, 2 h
  To Nuvo: Wed 19:00
    Wed 08:00  Drive to Galang, 1 h
    Wed 09:00  Drive to Iloa, 2 h
    Wed 14:00  Ferry to Nuvo, 5 h, after waiting 3 h

Repairs
  With 6 crews, all power is back by Sat 06:00. This assumes calm after the forecast ends.
  Pandi: 27 crew-hours, power back Wed 11:00
  Osha: 59 crew-hours, power back Thu 10:00
  Nuvo: 42 crew-hours, power back Fri 04:00
  Mirra: 49 crew-hours, power back Fri 14:00
  Quilo: 34 crew-hours, power back Sat 06:00

Crews' orders
  Crew 1
    Tue 20:00 to Tue 21:00  Drive to Galang, 1 h
    Tue 21:00 to Tue 23:00  Drive to Hinala, 2 h
    Tue 23:00 to Wed 03:00  Ferry to Lomi, 4 h
    Wed 03:00 to Wed 10:00  Ferry to Pandi, 7 h
    Wed 10:00 to Wed 12:00  Drive to Osha, 2 h
    Wed 12:00 to Thu 00:00  Work at Osha, 12 h
    Thu 00:00 to Thu 08:00  Rest at Osha, 8 h
    Thu 08:00 to Thu 10:00  Work at Osha, 2 h
    Thu 10:00 to Thu 13:00  Drive to Nuvo, 3 h
    Thu 13:00 to Thu 23:00  Work at Nuvo, 10 h
    Thu 23:00 to Fri 07:00  Rest at Nuvo, 8 h
    Fri 07:00 to Fri 09:00  Drive to Mirra, 2 h
    Fri 09:00 to Fri 14:00  Ferry to Quilo, 5 h
    Fri 14:00 to Sat 02:00  Work at Quilo, 12 h
    Sat 02:00 to Sat 10:00  Rest at Quilo, 8 h
  Crew 2
    Wed 20:00 to Wed 21:00  Drive to Galang, 1 h
    Wed 21:00 to Wed 23:00  Drive to Iloa, 2 h
    Wed 23:00 to Thu 04:00  Ferry to Nuvo, 5 h
    Thu 04:00 to Thu 06:00  Drive to Mirra, 2 h
    Thu 06:00 to Thu 18:00  Work at Mirra, 12 h
    Thu 18:00 to Fri 02:00  Rest at Mirra, 8 h
    Fri 02:00 to Fri 14:00  Work at Mirra, 12 h
    Fri 14:00 to Fri 22:00  Rest at Mirra, 8 h
  Crew 3
    Wed 08:00 to Wed 09:00  Drive to Galang, 1 h
    Wed 09:00 to Wed 11:00  Drive to Iloa, 2 h
    Wed 14:00 to Wed 19:00  Ferry to Nuvo, 5 h
    Wed 19:00 to Thu 07:00  Work at Nuvo, 12 h
    Thu 07:00 to Thu 15:00  Rest at Nuvo, 8 h
    Thu 15:00 to Fri 03:00  Work at Nuvo, 12 h
    Fri 03:00 to Fri 11:00  Rest at Nuvo, 8 h
    Fri 11:00 to Fri 13:00  Drive to Mirra, 2 h
    Fri 13:00 to Fri 18:00  Ferry to Quilo, 5 h
    Fri 18:00 to Sat 06:00  Work at Quilo, 12 h
    Sat 06:00 to Sat 14:00  Rest at Quilo, 8 h
  Crew 4
    Tue 09:00 to Tue 10:00  Drive to Galang, 1 h
    Tue 10:00 to Tue 12:00  Drive to Hinala, 2 h
    Tue 12:00 to Tue 16:00  Ferry to Lomi, 4 h
    Tue 16:00 to Tue 23:00  Ferry to Pandi, 7 h
    Tue 23:00 to Wed 11:00  Work at Pandi, 12 h
    Wed 11:00 to Wed 19:00  Rest at Pandi, 8 h
    Wed 19:00 to Wed 21:00  Drive to Osha, 2 h
    Wed 21:00 to Thu 09:00  Work at Osha, 12 h
    Thu 09:00 to Thu 17:00  Rest at Osha, 8 h
    Thu 17:00 to Thu 20:00  Drive to Nuvo, 3 h
    Thu 20:00 to Fri 04:00  Work at Nuvo, 8 h
    Fri 04:00 to Fri 06:00  Drive to Mirra, 2 h
    Fri 06:00 to Fri 07:00  Work at Mirra, 1 h
    Fri 07:00 to Fri 12:00  Ferry to Quilo, 5 h
    Fri 12:00 to Fri 15:00  Work at Quilo, 3 h
    Fri 15:00 to Fri 23:00  Rest at Quilo, 8 h
    Fri 23:00 to Sat 06:00  Work at Quilo, 7 h
  Crew 5
    Tue 09:00 to Tue 10:00  Drive to Galang, 1 h
    Tue 10:00 to Tue 12:00  Drive to Hinala, 2 h
    Tue 12:00 to Tue 16:00  Ferry to Lomi, 4 h
    Tue 16:00 to Tue 23:00  Ferry to Pandi, 7 h
    Tue 23:00 to Wed 11:00  Work at Pandi, 12 h
    Wed 11:00 to Wed 19:00  Rest at Pandi, 8 h
    Wed 19:00 to Wed 21:00  Drive to Osha, 2 h
    Wed 21:00 to Thu 09:00  Work at Osha, 12 h
    Thu 09:00 to Thu 17:00  Rest at Osha, 8 h
    Thu 17:00 to Thu 20:00  Drive to Nuvo, 3 h
    Thu 20:00 to Thu 22:00  Drive to Mirra, 2 h
    Thu 22:00 to Fri 10:00  Work at Mirra, 12 h
    Fri 10:00 to Fri 18:00  Rest at Mirra, 8 h
  Crew 6
    Tue 09:00 to Tue 10:00  Drive to Galang, 1 h
    Tue 10:00 to Tue 12:00  Drive to Hinala, 2 h
    Tue 12:00 to Tue 16:00  Ferry to Lomi, 4 h
    Tue 16:00 to Tue 23:00  Ferry to Pandi, 7 h
    Tue 23:00 to Wed 02:00  Work at Pandi, 3 h
    Wed 02:00 to Wed 04:00  Drive to Osha, 2 h
    Wed 04:00 to Wed 13:00  Work at Osha, 9 h
    Wed 13:00 to Wed 21:00  Rest at Osha, 8 h
    Wed 21:00 to Thu 09:00  Work at Osha, 12 h
    Thu 09:00 to Thu 17:00  Rest at Osha, 8 h
    Thu 17:00 to Thu 20:00  Drive to Nuvo, 3 h
    Thu 20:00 to Thu 22:00  Drive to Mirra, 2 h
    Thu 22:00 to Fri 10:00  Work at Mirra, 12 h
    Fri 10:00 to Fri 18:00  Rest at Mirra, 8 h

Closing times, on any tested track
  Aluna                 Stays open
  Bakri                 Stays open
  Corvo                 Stays open
  Dalisa                Stays open
  Emba                  Stays open
  Faro                  Stays open
  Galang                Stays open
  Hinala                Stays open
  Iloa                  Closed Tue 15:00 to Tue 23:00
  Jari                  Stays open
  Kessa                 Stays open
  Lomi                  Stays open
  Mirra                 Closed Tue 21:00 to Thu 02:00
  Nuvo                  Closed Tue 09:00 to Wed 14:00
  Osha                  Closed Mon 22:00 to Wed 02:00
  Pandi                 Closed Mon 13:00 to Tue 15:00
  Quilo                 Closed Wed 17:00 to Thu 20:00
  Aluna yard            Stays open
  Corvo airfield        Stays open
  Emba wharf            Stays open
  Galang works          Stays open
  Jari quarry           Stays open
  Mirra mill            Closed Wed 02:00 to Wed 20:00
  Pandi camp            Closed Mon 20:00 to Tue 06:00
  Quilo school          Closed Thu 03:00 to Thu 20:00
  Aluna–Jari ferry      Stays open
  Corvo–Emba ferry      Stays open
  Dalisa–Faro ferry     Stays open
  Emba–Hinala ferry     Stays open
  Faro–Kessa ferry      Stays open
  Hinala–Lomi ferry     Stays open
  Iloa–Nuvo ferry       Closed Tue 07:00 to Wed 08:00
  Kessa–Quilo ferry     Closed Wed 17:00 to Thu 21:00
  Lomi–Pandi ferry      Closed Mon 06:00 to Tue 10:00
  Mirra–Quilo ferry     Closed Wed 05:00 to Thu 14:00
