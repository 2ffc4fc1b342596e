# Reviews

## 2027-01-09, at e97e6ab

I drove the built page in Chromium, by mouse, keys and touch. The error is 25 km a day, the limits are
60 and 50 km/h, and there are 6 crews, unless a case says otherwise.

- I checked the briefings of 3,042 generated drills, with and without a chosen site, against a separate
  model of the wind on 41 tracks. No place was open in its limit's wind, no crew used a closed place or
  missed a rest, the stints added up, and the verdict and the repairs' headline matched the page's.
- In about 5,600 random clicks, drags, keys, undos and changes of storm, nothing panicked, and the
  briefing always matched the saved drill.
- I also tried damaged saves, keys in the middle of a drag or a dialog, six sizes of window, and nine
  waypoints at full strength. Nothing was slow.

### Bugs

**1. The verdict says that no damaged line can be reached, while the plan repairs two.**

- Input: pick "Turning north", drag waypoint E to (700, 150), and open Repairs.
- Right answer: a reason that's true. Only the three hardest-hit lines, Hinala, Emba and Corvo, are out
  of reach. Galang and Lomi are damaged too, and crews can get there two days before the forecast ends.
- What it did: the verdict reads "No site can reach a damaged line before the forecast ends, so this is
  simply the calmest." Just below, crews from that same site have Galang's power back on Wed 08:00, and
  Lomi's on Wed 19:00. The briefing has both too, so a chief who goes by its first paragraph would hold
  the crews back. Of 195 places for E, 50 km apart, 15 do this, and so do 10 on "Super typhoon".

**2. A slider whose touch is interrupted shows a number that isn't saved, and the repairs stay hidden.**

- Input: on a touch screen, slide "Crews and depots" from 60 to 100 km/h, and have the system cancel the
  touch, as it may for an incoming call. I sent Chromium a `touchCancel`.
- Right answer: the slider goes back to 60, as an interrupted handle does, or else 100 is saved. README.md
  says that the drill is kept in the browser, and that the repairs are hidden while the storm is dragged.
- What it did: with no finger down, the slider and the verdict go on saying 100 km/h, and Repairs only
  says "The repairs are planned again when you let go." A reload, or a tap on the "Ferries" slider, puts
  the limit back to 60 without a word. "Sideways shift" is left unsaved in the same way.

### For the owner to decide

Each of these follows the rules as they're written.

1. **Should power be called back while the wind is still breaking poles?** On "Straight across", drag E
   to (470, 410), and set both limits to 120 km/h. Faro is back on Thu 13:00, though its wind is over its
   poles' rating of 80 as late as Thursday's last hour. So crews repair damage that hasn't happened yet.
   The storm is also still over the islands when the forecast ends, but no place is closed, so the
   verdict gives no warning, and the repairs assume calm. It takes a crews' limit above 80.
2. **Should the page say that nothing is damaged when the eye can cross a district between the five
   tracks?** Take two waypoints, (1180, 70) at Mon 00:00 and (880, 70) at Fri 00:00, each with 200 km/h
   and a reach of 30 km, at 80 km a day. The page says "No line gets more wind than its poles can take."
   and "No repairs are needed." Yet Closing times gives Emba, whose poles are rated 80, a peak of 200 km/h.
3. **Should the work err high, as the closing times do?** It's counted from the most that the wind could
   be in each 10 minutes, and README.md only says what that does to the times. "Straight across" needs 127
   crew-hours, where the wind itself gives about 110, and Lomi needs 32 for 28. A small storm that stands
   near a district can give several times too much.
