# Reviews

## 2027-01-09, at e97e6ab

I drove the built page in Chromium, by mouse, keys and touch. The error is 25 km a day, the limits are
60 and 50 km/h, and there are 6 crews, unless a case says otherwise.

- I checked the briefings of 3,042 generated drills, with and without a chosen site, against a separate
  model of the wind on 41 tracks. No place was open in its limit's wind, no crew used a closed place or
  missed a rest, the stints added up, and the verdict and the repairs' headline matched the page's.
- In about 5,600 random clicks, drags, keys, undos and changes of storm, nothing panicked, and the
  briefing always matched the saved drill.
- I also tried damaged saves, keys in the middle of a drag or a dialog, six sizes of window, and nine
  waypoints at full strength. Nothing was slow.

### Bugs

**1. The verdict says that no damaged line can be reached, while the plan repairs two.**

- Input: pick "Turning north", drag waypoint E to (700, 150), and open Repairs.
- Right answer: a reason that's true. Only the three hardest-hit lines, Hinala, Emba and Corvo, are out
  of reach. Galang and Lomi are damaged too, and crews can get there two days before the forecast ends.
- What it did: the verdict reads "No site can reach a damaged line before the forecast ends, so this is
  simply the calmest." Just below, crews from that same site have Galang's power back on Wed 08:00, and
  Lomi's on Wed 19:00. The briefing has both too, so a chief who goes by its first paragraph would hold
  the crews back. Of 195 places for E, 50 km apart, 15 do this, and so do 10 on "Super typhoon".

**2. A slider whose touch is interrupted shows a number that isn't saved, and the repairs stay hidden.**

- Input: on a touch screen, slide "Crews and depots" from 60 to 100 km/h, and have the system cancel the
  touch, as it may for an incoming call. I sent Chromium a `touchCancel`.
- Right answer: the slider goes back to 60, as an interrupted handle does, or else 100 is saved. README.md
  says that the drill is kept in the browser, and that the repairs are hidden while the storm is dragged.
- What it did: with no finger down, the slider and the verdict go on saying 100 km/h, and Repairs only
  says "The repairs are planned again when you let go." A reload, or a tap on the "Ferries" slider, puts
  the limit back to 60 without a word. "Sideways shift" is left unsaved in the same way.

### For the owner to decide

Each of these follows the rules as they're written.

1. **Should power be called back while the wind is still breaking poles?** On "Straight across", drag E
   to (470, 410), and set both limits to 120 km/h. Faro is back on Thu 13:00, though its wind is over its
   poles' rating of 80 as late as Thursday's last hour. So crews repair damage that hasn't happened yet.
   The storm is also still over the islands when the forecast ends, but no place is closed, so the
   verdict gives no warning, and the repairs assume calm. It takes a crews' limit above 80.
2. **Should the page say that nothing is damaged when the eye can cross a district between the five
   tracks?** Take two waypoints, (1180, 70) at Mon 00:00 and (880, 70) at Fri 00:00, each with 200 km/h
   and a reach of 30 km, at 80 km a day. The page says "No line gets more wind than its poles can take."
   and "No repairs are needed." Yet Closing times gives Emba, whose poles are rated 80, a peak of 200 km/h.
3. **Should the work err high, as the closing times do?** It's counted from the most that the wind could
   be in each 10 minutes, and README.md only says what that does to the times. "Straight across" needs 127
   crew-hours, where the wind itself gives about 110, and Lomi needs 32 for 28. A small storm that stands
   near a district can give several times too much.

## 2027-01-09, at c7c30cc

I drove the built page in Chromium, and looked where the review above didn't. Its two bugs are still
open, and its settings hold here too.

- In 750 drills, each a ready-made storm with up to three edits, all 13,055 stints matched a separate
  planner that I wrote from README.md. That took the page's own closures, work and hours of worst wind.
- I compared those hours with a separate model of the wind, which found bug 1.
- No saved edit was lost with two tabs, even when one was frozen or came back by Back. Full and
  blocked storage leave the page working, and the blocked page says that it couldn't save.
- I also tried drags on a zoomed chart, double clicks, shortcuts from several controls, sorting, a press
  on the middle of each ready-made storm's handles, and the layout in 108 sizes of window.

### Bugs

**1. A crew can be sent out hours before its line's worst wind, and that can change the recommended site.**

- Input: pick "Stalling in the south", drag waypoint D to (700, 600), and open "To Osha".
- Right answer: the crew sets out no sooner than Tue 23:00. README.md says that it waits until its line's
  worst wind has passed, and that the wind's figures err on the safe side. On 201 tracks, Osha gets at most
  167 km/h until Tue 08:00, and 175 at Tue 22:30. Leaving after that, Emba wharf's average arrival ties
  with Pandi camp's, at Wed 20:00. So Pandi camp ranks first, with 20 hours of travel against 57.
- What it did: the crew sets out on Tue 08:00, and the verdict is "Stage crews at Emba wharf", with an
  average of Wed 19:40. In 27 of the 750 drills, the page had some damaged district's worst wind over more
  than three hours too soon. No closing time was unsafe in any of them.

**2. Dragging a blue diamond that's beside a plus bends the track, and leaves the reach as it was.**

- Input: at 1280 by 720, pick "Turning north", and drag C's south-east diamond in from 130 to 115 km. Then
  press on the middle of that diamond, which is in plain view, and drag it 30 pixels right and down. On a
  phone that's 390 wide, the very first drag of that diamond does it.
- Right answer: the reach grows, and the track stays put. README.md says that the diamonds set the reach.
- What it did: it added and saved a sixth waypoint, at (919, 591), and C's reach didn't change. Undo takes
  the waypoint away, and the slider still sets the reach.

**3. A line that's too far away is said to be cut off by a closure.**

- Input: pick "Stalling in the south", set F's strength to 210 km/h, open Corvo airfield, and open "To
  Quilo".
- Right answer: a reason that's true. Quilo's worst wind passes on Thu 08:00, and the shortest way takes
  20 hours, so the crew would be too late with everything open. The way does reopen in time for a crew
  that had left earlier to arrive on Thu 20:00.
- What it did: it says "The way there doesn't reopen in time for a crew to arrive before the forecast
  ends." It says that even when no place ever closes. Take two waypoints, (20, 780) at Mon 00:00 and
  (350, 640) at Fri 00:00, each with 100 km/h and a reach of 100 km, and set both limits to 105.

### For the owner to decide

1. **May an extra crew delay a district?** README.md says that one "never makes things worse", and goes by
   the plan as a whole. On "Super typhoon", drag D to (1070, 340), and set the ferries' limit to 110. Going
   from 6 crews to 7 ends the plan 13 hours sooner, but moves Galang from Thu 16:00 to Fri 08:00.
2. **Should a place that's only grazed say so?** README.md names this gap, and its worst case is 22 hours.
   On "Stalling in the south", drag B to (60, 430). Jari is closed until Wed 20:00, though its last wind of
   60 km/h is before Tue 01:00, and the storm's second pass only brings 59. In 59 of the 750 drills, some
   place stayed closed over 12 hours too long.
3. **Should the chart play the repairs to their end?** Its clock stops at Fri 00:00. So on "Straight
   across", the crews are never seen to finish at Kessa and Jari, and on "Super typhoon" three days of the
   plan can't be watched.
4. **Should a zoomed chart follow the keyboard's focus?** Zoomed in, Tab goes to handles that are out of
   view, and the chart stays where it is, so there's no focus to be seen.
