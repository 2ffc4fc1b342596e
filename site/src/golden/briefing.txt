TYPHOON DRILL BRIEFING (AN EXERCISE)

Stage crews at Galang works. It stays below 70 km/h on all 5 tested tracks and between them. Crews reach the 3 hardest-hit lines by Thu 06:00.

Assumptions
  Crews stop at 70 km/h, and ferries at 45 km/h.
  The track may stray 30 km a day to either side.

Safe sites, with average arrival
  Galang works Wed 20:20
  Emba wharf Thu 03:00
  Corvo airfield Thu 04:20
  Jari quarry Thu 04:20
  Aluna yard Thu 06:00

Journeys from the recommended site
  To Osha: Wed 12:00
    Tue 20:00  Drive to Galang, 1 h
    Tue 21:00  Drive to Hinala, 2 h
    Tue 23:00  Ferry to Lomi, 4 h
    Wed 03:00  Ferry to Pandi, 7 h
    Wed 10:00  Drive to Osha, 2 h
  To Mirra: Thu 06:00
    Wed 20:00  Drive to Galang, 1 h
    Wed 21:00  Drive to Iloa, 2 h
    Wed 23:00  Ferry to Nuvo, 5 h
    Thu 04:00  Drive to Mirra, 2 h
  To Nuvo: Wed 19:00
    Wed 08:00  Drive to Galang, 1 h
    Wed 09:00  Drive to Iloa, 2 h
    Wed 14:00  Ferry to Nuvo, 5 h, after waiting 3 h

Closing times, on any tested track
  Aluna                 Stays open
  Bakri                 Stays open
  Corvo                 Stays open
  Dalisa                Stays open
  Emba                  Stays open
  Faro                  Stays open
  Galang                Stays open
  Hinala                Stays open
  Iloa                  Closed Tue 15:00 to Tue 23:00
  Jari                  Stays open
  Kessa                 Stays open
  Lomi                  Stays open
  Mirra                 Closed Tue 21:00 to Thu 02:00
  Nuvo                  Closed Tue 09:00 to Wed 14:00
  Osha                  Closed Mon 22:00 to Wed 02:00
  Pandi                 Closed Mon 13:00 to Tue 15:00
  Quilo                 Closed Wed 17:00 to Thu 20:00
  Aluna yard            Stays open
  Corvo airfield        Stays open
  Emba wharf            Stays open
  Galang works          Stays open
  Jari quarry           Stays open
  Mirra mill            Closed Wed 02:00 to Wed 20:00
  Pandi camp            Closed Mon 20:00 to Tue 06:00
  Quilo school          Closed Thu 03:00 to Thu 20:00
  Aluna–Jari ferry      Stays open
  Corvo–Emba ferry      Stays open
  Dalisa–Faro ferry     Stays open
  Emba–Hinala ferry     Stays open
  Faro–Kessa ferry      Stays open
  Hinala–Lomi ferry     Stays open
  Iloa–Nuvo ferry       Closed Tue 07:00 to Wed 08:00
  Kessa–Quilo ferry     Closed Wed 17:00 to Thu 21:00
  Lomi–Pandi ferry      Closed Mon 06:00 to Tue 10:00
  Mirra–Quilo ferry     Closed Wed 05:00 to Thu 14:00
