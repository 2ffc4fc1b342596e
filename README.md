# Typhoon Track and Crews

A page for a power line repair chief's preparedness drill. Bend a typhoon's track over made-up
islands, see when each district, ferry and depot closes and reopens, find where to stage crews, and
plan the repairs. The islands and the wind model are invented, so it's never for a real storm.

It's written in Stet, whose pages are experimental. It has no server, and has only been tried in
Chromium. Running it needs Node 22.15 or later.

    stet run --watch    # serves it at http://127.0.0.1:8080
    stet test           # runs the tests
    stet prove          # proves the claims
    stet release        # writes the site to site/dist

## Using it

- Drag a lettered waypoint to move the track, or a plus to bend it through a new one. The blue
  diamonds set how far gales reach in each quadrant.
- On the timeline, drag a waypoint sideways for its timing, and up or down for its strength.
- Press Play to watch the islands close and the crews follow the storm in. The chart's clock stops at
  Fri 00:00, so later repairs can't be watched.
- **Staging** ranks the depots, lists each journey, and lets you choose where to stage. **Closing
  times** has every place, and a click on one shows its wind on each of the five tracks, and the most
  on any track. **Storm and limits** has the forecast error, the wind limits, and sliders that also
  reach a diamond that's off the chart.
- **Repairs** sets the number of crews, and says when each district's power is back. A crew's bar opens
  to show its orders. While that tab is open, the chart shows every crew by number from when it sets
  out, and crews that are together share a mark. The repairs are hidden while the storm is dragged.
- A press on any part of a handle that shows grabs that handle. On the chart, one that just misses grabs
  the nearest.
- A handle or a slider is saved when it's let go. If its touch is interrupted, it goes back to what's
  saved, and so does a slider whose tab or waypoint is changed while it's held.
- Handles take the arrow keys too. A zoomed chart doesn't follow the focus, so Tab can go to a handle
  that's out of view.
- Edits can be undone, the drill is kept in the browser, and the plan can be downloaded as a briefing,
  with the storm's waypoints and every crew's orders.
- In a window of 1000 by 600 or more, the chart, the timeline and the time slider show whole, without
  scrolling. In a wide, low one, the legend moves beside the chart.
- District names and times are drawn over the handles, which can be grabbed through them. As a
  ready-made storm opens, they're clear of the handles altogether, except on a phone, whose handles
  are larger.

## The rules

1. Closing times round earlier and reopening times round later, to whole hours.
2. A staging site is recommended only if it stays below the wind limit on every tested track.
3. No journey uses a closed ferry.
4. A district's power is only called back when its stints add up to exactly its work, and never before
   the last of them ends.
5. Each crew's orders can be followed: it does one thing at a time, starts each where the last left it,
   and never works more than 12 hours between rests.
6. No crew travels, waits, works or rests in a place while it's closed.
7. The verdict, the repairs and the briefing are always about the same site.
8. Choosing a site changes no closing time, no district's work and no site's rank.
9. Once a crew sets out for a line, no tested track brings that line a worse wind, within the forecast,
   than any had brought it before.
10. Whatever the page or the briefing says about a line that crews can't reach is true.
11. A drag changes only what was pressed on, and when nothing is held, the drill that's shown is the one
    that's saved.

The brief leaves the rest open, and this is what was decided.

- The forecast is 96 hours long, and nothing is known after it. No journey that ranks a site runs past
  its end, and a place that's windy in its last hour reopens "Fri or later". Whenever one does, the
  verdict on the page and in the briefing ends by saying that the storm is still over the islands. That
  changes no ranking.
- Five tracks are drawn and played: the forecast, and two to each side that stray further each day.
  Every track from far left to far right is tested, whatever share of the error it's shifted by.
  Closing times, safe sites, journeys, a place's peak wind and the hour when a line's worst wind has
  passed all take in every one of those.
- There's one timetable for them all, so a place closes for the earliest and reopens after the latest.
  It stays closed through a lull, and through the eye. A place that none of the five closes, but
  another does, reads "closed between the tracks".
- At every moment, the shift is across the way that the storm faces. Where it turns faster than 60° an
  hour, the tested tracks swing round at that rate, and so take up to three hours to catch up. A storm
  that stands still faces the way that it last went, or else the way that it will first go, or else west.
- A wind that's just at the limit closes a place. Depots share the crews' limit, and ferries have
  their own.
- A district is too windy if any of its lines is, and a ferry if any of its route is. The wind is
  taken as the most that it could be in each 10 minutes, within about 5 km of those. That errs on
  the safe side, by about half an hour before rounding for a storm at 10 km/h. It can be hours for one
  that's slow, very lopsided or only grazes a place, which may then close without quite getting the
  limit's wind.
- The tracks between the five err in the same way, and by about as much. On the ready-made storms,
  each time is within an hour of that for 41 evenly spaced tracks at 80 km a day, and of that for the
  five alone at 25. Measured by hand against the wind itself, most times err by an hour at most, and a
  few by up to three. The exceptions are districts that a storm only grazes. Jari closes on "Stalling
  in the south" at 25 km a day, and Aluna on "Turning north" at 80, without quite getting the limit's
  wind. In that last drill, Lomi is closed 22 hours too long. On an edited storm, a grazed place can stay
  closed nearly two days too long.
- The hardest-hit lines are those of the three districts whose wind goes furthest, for longest, over
  their poles' rating, added up over the five tracks.
- A crew sets out once its line's worst wind has passed. It never races the storm: it only takes a
  road or a ferry once that, and both of its ends, have reopened for good. Of the ways that arrive
  soonest, it takes the one with least travel.
- A line's worst wind is counted in whole km/h, and hasn't passed while it stays at its worst, or will
  come back to it. The hour when it has passed is never early, but can be late. It's the end of the
  last hour in which the 10-minute figure is at its highest, or the wind itself is at its worst,
  whichever is later. A wind that comes within about 1 km/h of its worst may count too.
- On 1,000 ready-made storms with up to three edits, that hour was right for 88% of the damaged lines,
  at most an hour late for 99%, and 32 hours late at worst. Its only limit is the forecast's end, since
  a storm that stalls or comes back can get its highest figure long after its worst wind. On much
  odder tracks, it was up to 76 hours late.
- A site ranks higher if it reaches more of those lines, and then if its crews arrive sooner on
  average. A tie goes to less travel, and then to less wind. The worst-hit line counts like the other
  two, so the recommended site may not reach it when another site does.
- A line is out of reach if no crew that waits at the site can get there within the forecast. A crew
  that's already out on another repair may be nearer, and still get there. If the site reaches no
  hardest-hit line but such a crew does, the verdict says which and when.
- A closure is only blamed for that if the crew would be in time with everything open. Otherwise the
  line's worst wind is said to pass too late. A site that reaches no line reads "No way through" if a
  closure is blamed for any of them, and otherwise "Not in time".
- There's one saved drill. If its track isn't a ready-made one, choosing a ready-made storm asks
  first. Keep, or Escape, changes nothing. Replace loads the track, and Undo brings the old one back.
  The forecast error, the limits, the number of crews and the chosen site stay as they are.

### Choosing the site

Crews stage at the chief's choice of the safe sites, or else at the recommended one, which ranks first.
A new drill has no choice, and nor does one that was saved before there were choices.

- **Stage here** chooses the site that's open in the list, even if it ranks first. Only opening a site
  chooses nothing. **Follow the ranking** drops the choice, and only shows while there is one.
- The verdict names the chosen site, and its reason begins with its rank. It's never called "simply the
  calmest". The repairs and the briefing's journeys are from there.
- The list marks it "Your choice", and has it open when the page loads. The chart highlights its depot.
- The choice is saved with the drill, and making or dropping it is one step to undo. It stays through
  any change to the storm, the forecast error, the limits or the crews.

The owner's words leave these open, and this is what was decided.

- **If the chosen site is ruled out,** rules 2 and 6 come first, and crews never stage there. The verdict,
  the repairs, the briefing and the chart follow the ranking, and the reason begins "Your choice, Emba
  wharf, is ruled out." The choice is kept, marked under "Ruled out", and used again as soon as the site
  is safe. It can be dropped meanwhile.
- Opening another site still shows its three journeys on the chart, except on the Repairs tab.
- On the site that's already chosen, **Stage here** is dimmed and does nothing. Neither button does
  anything while a handle is held.

### Repairs

Repairs are planned from the site where crews stage, for 3 to 12 crews. A new drill has 6, and so does
one that was saved before there were repairs.

- A district needs one crew-hour for each 30 km/h over its poles' rating for an hour, averaged over the
  five tracks, with the total rounded up. Crews can share a district.
- The work errs high, since it's counted from the most that the wind could be in each 10 minutes.
  "Straight across" needs 127 crew-hours, where the wind itself gives about 110. A small storm that
  stands near a district can give several times too much.
- Crews 1 to 3 first make the Staging tab's journeys, worst line first, and each takes a stint there. A
  crew whose line is out of reach skips this.
- Then stints are handed out one at a time, to the crew and district that can start soonest. A tie goes
  to least travel, then most work still to hand out, then the district's name, then the lowest crew.
- A crew sets out from wherever it is, once it's free and that district's worst wind has passed. Its
  journey keeps the rules above.
- A stint lasts until the district has no work left to hand out, the crew is due a rest, or the plan
  ends. After every 12 hours of work, a crew rests for 8 where it is. Travel and waiting are neither.
- An extra crew can delay a district, though never the whole plan. Of the plans for 3 crews up to the
  chief's number, the one that's used has least work left, then the soonest finish, then the most crews.
  A crew with no stint stands by.
- The plan ends at Sun 24:00, or at Fri 00:00 if any place reopens "Fri or later". If a stint or a
  journey runs past the forecast, the headline says that it assumes calm.

The owner's words leave these open, and this is what was decided.

- A plan finishes when its last stint ends, even if work is left.
- No crew is sent where it would arrive just as the plan ends, even on a Staging tab's journey.
- A crew that's due a rest after its last stint still has it in its orders, up to the plan's end. A rest
  that runs past the forecast doesn't make the headline assume calm.
- Unfinished districts are listed by name, however much is left in each.
- With no damage, or no safe site, every crew stands by.

## What's proved

These hold for the plan of every drill. Most are claims of `Plan` in site/src/rules/plan.stet, or of
`Repairs` in repairs.stet. They share these gaps:

- "The wind" below is the model's figure for the most that a place can get in each 10 minutes, on the
  five tracks and between them. That no tested track brings more is only tested.
- Nothing is proved about the wind after Fri 00:00, when the forecast ends. Repairs and their journeys
  that run later assume calm.
- Damage is only counted on the five tracks, so a district that's hit between them can count as
  undamaged.
- The proofs are about the plan that's worked out. What the page and the briefing say of it is only
  tested, apart from the verdict's headline and a place's status.
- They don't show that the code never panics, or that it always finishes. Only the search for a journey
  is proved to end.

Closures and staging:

- **Closing times.** Every district, ferry and depot is judged by the drill's own track, forecast
  error and limit for that kind of place. The wind is below that limit until the place closes, and from
  when it reopens. It reaches the limit in both the first and the last hour that the place is closed.
- **A place's status** is "closed" from its closing time to its reopening time, and at no other. It's
  never "reopened" with more of the limit's wind to come (site/src/status.stet).
- **Sites.** A depot is ranked if, and only if, its wind stays below the crews' limit. Each is ranked
  once, in the order that "The rules" gives. If any is ranked, one is recommended, and no other is better.
- **The chosen site.** Crews stage at the chief's choice if it's ranked, and otherwise at the recommended
  site, so never at a depot that closes. Choosing changes no closing time, no district's work and no
  site's rank. The verdict's headline names the depot that every repair crew starts from
  (site/src/wording.stet). That the verdict's reason and the briefing are about that site is only tested.
- **Hardest-hit lines.** Each is damaged and listed once, worst first. A damaged line is only left out
  if the list is full of ones that are at least as bad.
- **The Staging tab's journeys.** Each runs unbroken from the depot to a hardest-hit line, sets out no
  sooner than the hour that's found for that line's worst wind, and ends within the forecast. No journey
  that keeps the rules arrives sooner, or as soon with less travel. A line is only out of reach if no
  journey keeps them. A site's average arrival is that of the lines it reaches (journey.stet and
  staging.stet).
- **Why a line is out of reach.** The cause that's found is a closure if, and only if, some journey would
  be in time with everything open (staging.stet). The words for each cause are only tested.
- **Ferries.** A crew only gets to another island on a ferry that runs there, and only once any closure
  of that ferry is over. On every leg, the wind is below the limit at both ends, and on the ferry.

Repairs:

- **When power is back.** Every damaged district is listed, and no other. Its work is its damage in
  crew-hours, rounded up, and its stints never add up to more. If they add up to all of it, its power is
  back when the last one ends. Otherwise it has no time, and the rest of its work is left. The plan only
  has no work left if every district is back, and it never finishes before one of them is. With a crews'
  limit above the poles' rating, power can be called back before the damaging wind is over.
- **A crew's orders** start at the site where crews stage, and are over by the plan's end. Each starts
  where the last left the crew, once that one is over, and each leg gets its full time. No crew works
  more than 12 hours without a rest of 8 (crew.stet).
- **Crews and closures.** A crew only uses a district or a ferry that stays open for the rest of the
  forecast. So it never waits in a closed place either, and never goes to one that reopens "Fri or
  later" (roster.stet).

The islands and the storm:

- **A district's lines** run to each of its piers and depots (islands.stet).
- **A track,** however it's edited, keeps its waypoints in order of time and spans the forecast
  (track.stet).
- **A chief's own storm.** The command that loads a ready-made storm only runs after a yes, or when the
  saved track is a ready-made one (site/src/app.stet). That nothing else replaces the track, and that
  the question is worded and answered as "The rules" says, are only tested.

## What's only tested

- The wind model, and the curves and sideways shifts of straight, bent and stalled tracks. Those use
  floats, and are checked against answers worked out by hand. The shift is also measured in each 10
  minutes of generated tracks.
- That the wind for each 10 minutes is never below the real one, but for a dropped fraction. That's
  checked on generated drills: minute by minute on the five tracks, and once in each 10 minutes on 32
  tracks at drawn shares of the error. The wind between the tracks is worked out in cone.stet.
- That a line's worst wind has really passed at the hour that crews wait for, which peak.stet works out
  with floats. On generated drills, that hour and every crew's setting out are compared with a plain
  model that reads the wind itself (setting_out.tests).
- That the wind is watched along the whole of every line and ferry route, that the network's links are
  just the roads, ferries and depots in the tables, and that those tables match the islands as drawn.
- How a line's damage is added up, and that the list of the hardest-hit holds three.
- Who goes where and when, how long each stint is, that a rest comes no sooner than it's due, when the
  plan ends, and which number of crews is used. The repair proofs would allow a plan that did no work.
  So each stint's crew, district, times and travel are compared with a slow, plain model
  (repairs_model.tests), on the ready-made storms, on generated drills and choices of site, and on
  generated closures. The order of the districts is checked against the owner's cases.
- That the verdict never says that no hardest-hit line can be reached while the repair plan gets to one
  within the forecast (out_of_reach.tests).
- What each edit does to a waypoint.
- All that the page draws and says, and its dragging, keys, undo and saving. For one drill whose five
  tracks differ, the whole briefing is compared with site/src/golden/briefing.txt, and the timetable
  and the chart have to give the same closing times.

## What's checked as it runs

A saved drill is checked when it's read. If its track is out of order, a number is out of range or its
choice isn't a depot, the page opens on the first storm.

## The code

site/src/rules has the model, with no vars or views. For the repairs, atlas.stet finds the journeys,
crew.stet keeps a crew's orders, roster.stet hands out the stints, and repairs.stet chooses the plan.
The state is in session.stet, editing.stet, playback.stet and inspection.stet. chart/ draws the map,
and panels/ what's beside it.

It uses Stet's look, data_table, zoomable, undo, tabs, dialog, tooltips, shortcuts and icons. It
leaves out extra/panes, since the chart's width follows from the window's height, which keeps the
timeline in view. The ranked sites are a list that opens to show journeys, and so aren't a
data_table, whose sorting would undo the ranking. The crews are such a list too, and the damaged
districts are a data_table with its sorting off.
