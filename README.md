# Typhoon Track and Crews

This page is for a power line repair chief's preparedness drill. You bend a typhoon's track over
made-up islands, and it shows when each district, ferry and depot closes and reopens, where to stage
crews, and when the power is back. The wind model is invented too, so it's never for a real storm.

## Running it

The page has no server. It's written in Stet, whose pages are experimental, and has only been tried in
Chromium. Running it needs Node 22.15 or later.

    stet run --watch    # serves it at http://127.0.0.1:8080
    stet test           # runs the tests
    stet prove          # proves the claims
    stet release        # writes the site to site/dist

## A first drill

On a first visit, the page has the storm "Straight across". Its track may be off by 25 km a day, crews
stop at 60 km/h and ferries at 50, and there are 6 crews.

1. Read the verdict, above the tabs. It says "Stage crews at Pandi camp", and gives its reason. The
   **Staging** tab ranks the safe depots, and lists the journeys from that one to the three hardest-hit
   lines. Crews reach Faro on Wed 21:00, Lomi on Wed 01:00 and Galang on Wed 13:00.
2. Open **Closing times**, which lists every place. The Lomi–Pandi ferry closes first, from Mon 10:00
   to Tue 13:00.
3. Click waypoint C on the chart, and press Shift+Down twice, which moves it 100 km south. That ferry
   now reopens on Tue 16:00.
4. Open **Repairs**. It says "With 6 crews, all power is back by Thu 23:00." Slide **Crews** to 9, and
   that becomes Thu 19:00.
5. Press **Download a briefing** to get the plan as text, with the storm's waypoints and every crew's
   orders.

To shape a storm of your own, drag a lettered waypoint, or drag a plus to bend the track through a new
one. The blue diamonds set how far gales reach in each quadrant. On the timeline, drag a waypoint
sideways for its timing, and up or down for its strength. **Storm and limits** has sliders for the
forecast error, the wind limits and the chosen waypoint, which also reach a diamond that's off the
chart. Press **Play** to watch the islands close and the crews follow the storm in.

## What's proved, and what's only tested

Two words are needed from here on. A **figure** is the most that the wind could be at a place in one
10-minute step of the forecast. A **stint** is one crew's unbroken spell of work in one district.

These are proved for every drill. "The rules", below, spells each of them out.

- **Closing times** follow from the drill's own track, forecast error and limits. No figure reaches a
  place's limit while it's open, and one does in both the first and the last hour that it's closed. A
  place's status is "closed" for just those hours, and never "reopened" with such a figure to come.
- **Sites.** Every safe depot is ranked once, in the right order and with the right average arrival,
  and no other depot is. Crews stage where the rules say, and the verdict's headline names the depot
  that they all start from. A choice of site changes no closing time, work or rank.
- **The hardest-hit lines** are damaged, and listed once each, worst first. One is only left out if the
  list is full of lines that are at least as bad.
- **The Staging tab's journeys** run unbroken from the depot to the line, keep clear of every closure,
  set out no sooner than the hour that's found for the line's worst wind, and end within the forecast.
  None that keeps the rules is better, and a line is only out of reach if none keeps them. A closure is
  found at fault just when the rules say. A crew only changes island on a ferry that runs there.
- **Repairs.** Every damaged district is listed with its work, and no other. Its stints never add up to
  more, and its power is called back just when the rules say. The plan only has no work left if every
  district is back, and never finishes before one of them is.
- **Every crew's orders** can be followed, are over by the plan's end, and never have it in a closed
  place. No crew works longer than the rules allow without a whole rest.
- **The islands and the storm.** A district's lines run to each of its piers and depots. An edited
  track stays in order of time and spans the forecast. The command that loads a ready-made storm only
  runs after a yes, or when the saved track is a ready-made one.

The proofs are about the figures, and say nothing of the wind after the forecast. They don't show that
the code never panics, and only the search for a journey is proved to end. The rest is only tested.

- The wind model and the tracks' curves and shifts use floats. They're checked against answers worked
  out by hand, and the shift is also measured on generated tracks.
- That no figure is below the wind itself, but for a dropped fraction, is checked on generated drills:
  in every minute on the five tracks, and once a step on 32 tracks between them.
- That a line's worst wind has really passed when a crew sets out is checked against a plain model
  that reads the wind itself.
- The repair proofs would allow a plan that did no work. So who goes where and when, how long each
  stint is, when rests come, when the plan ends and how many crews are used are compared with a slow,
  plain model, on ready-made and generated drills.
- Tests check that the wind is watched along all of each line and ferry route, that journeys use just
  the roads and ferries that are drawn, how damage is added up, that three lines count as hardest hit,
  and the order in which districts are listed.
- Apart from the verdict's headline and a place's status, all that the page and the briefing draw and
  say is only tested. So are dragging, keys, undo and saving, what each edit does, and that nothing
  else replaces a chief's own storm. One whole briefing is compared with a saved copy, whose times the
  timetable and the chart have to match. On generated drills, the verdict is checked never to deny a
  repair that the plan makes.

## The rules

### The storm and its tracks

- The forecast runs for 96 hours, to Fri 00:00, and nothing is known after it. A track's waypoints span
  it, in order of time.
- Five tracks are drawn and played: the forecast, and two to each side that stray further each day.
  Every track from far left to far right is tested, whatever share of the error it's shifted by.
  Everything but damage takes in all of the tested tracks.
- At every moment, the shift is across the way that the storm faces. Where it turns faster than 60° an
  hour, the tested tracks swing round at that rate, and so take up to three hours to catch up. A storm
  that stands still faces the way that it last went, or else the way that it will first go, or else west.

### Closing times

- A place closes when a figure is at or over its limit. Depots share the crews' limit, and ferries have
  their own. A district is too windy if any of its lines is, and a ferry if any of its route is. A
  district's lines run to each of its piers and depots.
- Closing times round earlier and reopening times round later, to whole hours.
- There's one timetable for all of the tracks, so a place closes for the earliest and reopens after the
  latest. It stays closed through a lull, and through the eye. A place that none of the five closes, but
  another does, reads "closed between the tracks".
- A click on a place shows its wind on each of the five tracks, and the most on any track.
- A place that's windy in the forecast's last hour reopens "Fri or later". The verdict, on the page and
  in the briefing, then ends by saying that the storm is still over the islands. That changes no ranking.
- A figure takes in all that's within about 5 km of the lines or the route, so closures err long. For a
  storm at 10 km/h, that's by about half an hour before rounding. Measured by hand against the wind
  itself, most of the ready-made storms' times err by an hour at most, and a few by up to three.
- The tracks between the five err in the same way, and by about as much. On the ready-made storms, each
  time is within an hour of that for 41 evenly spaced tracks at 80 km a day, and of that for the five
  alone at 25.
- A storm that's slow, very lopsided or only grazes a place can close it for hours too long, or without
  quite bringing the limit's wind. It closes Jari like that on "Stalling in the south" at 25 km a day,
  and Aluna on "Turning north" at 80, where Lomi is also closed 22 hours too long. On an edited storm, a
  grazed place can stay closed nearly two days too long.

### Damage

- A district's damage is how far its figures go over its poles' rating, and for how long, added up over
  the five tracks. So a district that's only hit between them counts as undamaged.
- The hardest-hit lines are those of the three most damaged districts, worst first.
- A district needs one crew-hour of work for each 30 km/h over its rating for an hour, averaged over the
  five tracks, with the total rounded up.
- The work errs high, since it's counted from the figures. "Straight across" needs 127 crew-hours, where
  the wind itself gives about 110. A small storm that stands near a district can give several times too
  much.

### Journeys

- A crew only sets out for a line once its worst wind has passed. From then on, no tested track brings
  that line a worse wind, within the forecast, than any had brought it before. The wind is counted in
  whole km/h, and hasn't passed while it stays at its worst, or will come back to it.
- That hour is never early, but can be late. It's the end of the last hour in which the figure is at its
  highest, or the wind itself is at its worst, whichever is later. A wind that comes within about 1 km/h
  of its worst may count too.
- Only the forecast's end limits how late it is, since a storm that stalls or comes back can get its
  highest figure long after its worst wind. On 1,000 ready-made storms with up to three edits, it was
  right for 88% of the damaged lines, at most an hour late for 99%, and 32 hours late at worst. On much
  odder tracks, it was up to 76 hours late.
- A crew never races the storm. It only takes a road or a ferry once that, and both of its ends, have
  reopened for good. So it never travels, waits, works or rests in a closed place, and never goes to one
  that reopens "Fri or later".
- Of the ways that arrive soonest, a crew takes the one with least travel.

### Ranking the sites

- A depot is a safe site if, and only if, its figures stay below the crews' limit on every tested track.
  Only safe sites are ranked, and the first is the recommended one.
- A site ranks higher if it reaches more of the hardest-hit lines, and then if its crews arrive at those
  sooner on average. A tie goes to less travel, and then to less wind. The worst-hit line counts like
  the other two, so the recommended site may not reach it when another site does.
- A line is out of reach if no crew that waits at the site can get there within the forecast. Whatever
  the page or the briefing says about such a line is true.
- A closure is only blamed for that if the crew would be in time with everything open. Otherwise the
  line's worst wind is said to pass too late. A site that reaches no line reads "No way through" if a
  closure is blamed for any of them, and otherwise "Not in time".
- A crew that's already out on another repair may be nearer, and still get there. If the site reaches no
  hardest-hit line but such a crew does, the verdict says which and when.

### Choosing a site

- Crews stage at the chief's choice if it's a safe site, and otherwise at the recommended one. The
  verdict, the repairs, the briefing and the chart's highlighted depot are always about that same site.
  A choice changes no closing time, no district's work and no site's rank.
- **Stage here** chooses the site that's open in the list, even if it ranks first. On the site that's
  already chosen, it's dimmed and does nothing. **Follow the ranking** drops the choice, and only shows
  while there is one. Each is one step to undo, and neither does anything while a handle is held.
- Only opening a site chooses nothing. It shows that site's three journeys on the chart, except on the
  Repairs tab.
- The list marks the chosen site "Your choice", and has it open when the page loads. The verdict's
  reason begins with its rank, and never calls it "simply the calmest".
- The choice stays through any change to the storm, the forecast error, the limits or the crews. If it's
  ruled out, it's marked under "Ruled out", and the reason begins as in "Your choice, Emba wharf, is
  ruled out." It can be dropped meanwhile, or else is used again as soon as the site is safe.

### Repairs

- Repairs are planned for 3 to 12 crews, which all start at the site where crews stage.
- Crews 1 to 3 first make the Staging tab's journeys, worst line first, and each takes a stint there. A
  crew whose line is out of reach skips this.
- Then stints are handed out one at a time, to the crew and district that can start soonest. A tie goes
  to least travel, then most work still to hand out, then the district's name, then the lowest crew.
  Crews can share a district.
- A crew does one thing at a time. Once it's free, it sets out from where its last order left it, and
  each leg of its journey gets its full time.
- A stint lasts until the district has no work left to hand out, the crew is due a rest, or the plan
  ends. After every 12 hours of work, a crew rests for 8 where it is. Travel and waiting are neither. A
  rest that's due after a crew's last stint is still in its orders, up to the plan's end.
- The plan ends at Sun 24:00, or at Fri 00:00 if any place reopens "Fri or later". No crew is sent where
  it would arrive just as the plan ends, even on a Staging tab's journey.
- The plan assumes calm after the forecast. Its headline says so if a stint or a journey runs past the
  forecast, but not if only a rest does.
- A district's power is back when its stints add up to exactly its work, as the last of them ends. With
  a crews' limit above the poles' rating, that can be before the damaging wind is over. An unfinished
  district has no time, and shows the work that's left. Those are listed by name, however much that is.
- An extra crew can delay a district, though never the whole plan. Of the plans for 3 crews up to the
  chief's number, the one that's used has least work left, then the soonest finish, then the most crews.
  A plan finishes when its last stint ends, even if work is left.
- A crew with no stint stands by. With no damage, or no safe site, they all do.
- On the Repairs tab, a crew's bar opens to show its orders. The chart shows every crew by number from
  when it sets out, and crews that are together share a mark. Its clock stops at Fri 00:00, so later
  repairs can't be watched. The repairs are hidden while the storm is dragged.

### Editing and saving

- A press on any part of a handle that shows grabs that handle, and a drag changes nothing else. On the
  chart, a press that just misses grabs the nearest.
- Handles take the arrow keys too. A zoomed chart doesn't follow the focus, so Tab can go to a handle
  that's out of view.
- There's one saved drill, which is kept in the browser, and edits to it can be undone. When nothing is
  held, the drill that's shown is the one that's saved.
- A handle or a slider is saved when it's let go. If its touch is interrupted, it goes back to what's
  saved, and so does a slider whose tab or waypoint is changed while it's held.
- If the drill's track isn't a ready-made one, choosing a ready-made storm asks first. Keep, or Escape,
  changes nothing. Replace loads the track, and Undo brings the old one back. The forecast error, the
  limits and the number of crews stay as they are.
- The choice of site is saved with the drill. A new drill has no choice and 6 crews, and so does one
  that was saved before those could be set.
- A saved drill is checked when it's read. If its track is out of order, a number is out of range or its
  choice isn't a depot, the page opens on the first storm.

### Layout

- In a window of 1000 by 600 or more, the chart, the timeline and the time slider show whole, without
  scrolling. In a wide, low one, the legend moves beside the chart.
- District names and times are drawn over the handles, which can be grabbed through them. As a
  ready-made storm opens, they're clear of the handles altogether, except on a phone, whose handles are
  larger.

## The code

All of it is in site/src. The model is in rules/, which has no vars or views, and most of the claims are
those of `Plan` and `Repairs` there.

| To find | Read |
|-|-|
| The figures | wind.stet and course.stet for one track, and cone.stet for those between |
| Closing times | closure.stet, exposure.stet for one place, and survey.stet for them all |
| When a line's worst wind has passed | peak.stet, whose answer is `Survey.peak_over` |
| The ranking | damage.stet, journey.stet and staging.stet, which plan.stet puts together |
| The repairs | atlas.stet for journeys, crew.stet for orders, roster.stet for stints, and repairs.stet for the plan that's used |
| The facts behind the verdict | verdict.stet |

Outside rules/, the state is in session.stet, editing.stet, playback.stet and inspection.stet. The words
are in wording.stet, status.stet and briefing.stet. chart/ draws the map, and panels/ what's beside it.

The tests share steps.tests, which drives and reads the page, and rules/samples.tests, which has their
drills. The slow models are rules/wind_model.tests and rules/repairs_model.tests. They and the spec
functions repeat the code on purpose, so don't merge them with it.

The page uses Stet's look, data_table, zoomable, undo, tabs, dialog, tooltips, shortcuts and icons. It
leaves out extra/panes, since the chart's width follows from the window's height, which keeps the
timeline in view. The ranked sites are a list that opens to show journeys, and so aren't a data_table,
whose sorting would undo the ranking. The crews are such a list too, and the damaged districts are a
data_table with its sorting off.
