# Typhoon Track and Crews

A page for a power line repair chief's preparedness drill. Bend a typhoon's track over made-up
islands, see when each district, ferry and depot closes and reopens, and find where to stage crews.
The islands and the wind model are invented, so it's never for a real storm.

It's written in Stet, whose pages are experimental. It has no server, and has only been tried in
Chromium. Running it needs Node 22.15 or later.

    stet run --watch    # serves it at http://127.0.0.1:8080
    stet test           # runs the tests
    stet prove          # proves the claims
    stet release        # writes the site to site/dist

## Using it

- Drag a lettered waypoint to move the track, or a plus to bend it through a new one. The blue
  diamonds set how far gales reach in each quadrant.
- On the timeline, drag a waypoint sideways for its timing, and up or down for its strength.
- Press Play to watch the islands close and the crews follow the storm in.
- **Staging** ranks the depots and lists each journey. **Closing times** has every place, and a
  click on one shows its wind on each track. **Storm and limits** has the forecast error, the wind
  limits, and sliders that also reach a diamond that's off the chart.
- Handles take the arrow keys too. Edits can be undone, the drill is kept in the browser, and the
  plan can be downloaded as a briefing.

## The rules

1. Closing times round earlier and reopening times round later, to whole hours.
2. A staging site is recommended only if it stays below the wind limit on every tested track.
3. No journey uses a closed ferry.

The brief leaves the rest open, and this is what was decided.

- The forecast is 96 hours long, and nothing is known after it. No journey runs past its end, and a
  place that's windy in its last hour reopens "Fri or later".
- Five tracks are tested: the forecast, and two to each side that stray further each day. There's one
  timetable for them all, so a place closes for the earliest and reopens after the latest. It stays
  closed through a lull, and through the eye.
- A wind that's just at the limit closes a place. Depots share the crews' limit, and ferries have
  their own.
- A district is too windy if any of its lines is, and a ferry if any of its route is. The wind is
  taken as the most that it could be in each 10 minutes, within about 5 km of those. That errs on
  the safe side, by about half an hour before rounding for a storm at 10 km/h, and more for a slower
  or very lopsided one.
- The hardest-hit lines are those of the three districts whose wind goes furthest, for longest, over
  their poles' rating, added up over the five tracks.
- A crew sets out once its line's worst wind has passed. It never races the storm: it only takes a
  road or a ferry once that, and both of its ends, have reopened for good.
- A site ranks higher if it reaches more of those lines, and then if its crews arrive sooner on
  average. A tie goes to less travel, and then to less wind.

## What's proved

These hold for every drill, given the winds that the model works out for each 10 minutes. The claims
are in site/src/rules.

- A closure covers every 10 minutes in which any tested track reaches the limit, and its first and
  last hours each have such a wind (closure.stet, exposure.stet).
- Every ranked site stays below the crews' limit on all five tracks, for the whole forecast
  (plan.stet). Every depot that does so is ranked, and the list is in order of the sites' standing
  (staging.stet).
- On every leg of every journey, the ferry and both ends are below their limits on all five tracks
  (plan.stet).
- The journey that the search finds is unbroken, and no journey that keeps those rules arrives
  sooner. If there's such a journey, it finds one (journey.stet).
- No line is left out of the hardest-hit while one with less damage is in (damage.stet).
- However a track is edited, its waypoints stay in order of time and span the forecast (track.stet).

## What's only tested

- The wind model, the shifted tracks, and that the wind for each 10 minutes is never below the real
  one. Those use floats, and are checked against answers worked out by hand, and against the wind
  read minute by minute.
- The islands' data, including that every crossing is marked as a ferry.
- How damage, a crew's starting hour and a site's standing are worked out, and that the search is
  asked for the right journeys.
- All that the page draws and says, and its dragging, keys, undo and saving. The proofs don't show
  that the code never panics or always ends.

## The code

site/src/rules has the model, with no vars or views. The state is in session.stet, editing.stet,
playback.stet and inspection.stet. chart/ draws the map, and panels/ what's beside it.

It uses Stet's look, data_table, zoomable, undo, tabs, dialog, tooltips, shortcuts and icons. It
leaves out extra/panes, since the chart's width follows from the window's height, which keeps the
timeline in view. The ranked sites are a list that opens to show journeys, and so aren't a
data_table, whose sorting would undo the ranking.
