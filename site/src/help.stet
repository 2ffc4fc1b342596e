// How to use the page, and how it works out its answers.
import widgets/dialog
import widgets/shortcuts
import ./commands { commands }

pub view Help(on.close) {
  <dialog.Dialog class="help" aria-label="How it works" on.close={on.close()}>
    <h2 tabindex="-1" autofocus>"How it works"</h2>
    <h3>"Shape the storm"</h3>
    <ul>
      <li>"Drag a lettered waypoint to move the track, or a plus to bend it through a new one."</li>
      <li>"Drag the chosen waypoint's blue diamonds to set how far its gales reach each way."</li>
      <li>
        "On the timeline, drag a waypoint sideways for its timing, and up or down for its strength."
      </li>
      <li>"Click a district, a ferry or a depot to see its wind."</li>
    </ul>
    <h3>"Read the plan"</h3>
    <ul>
      <li>
        "Five tracks are drawn: the forecast, and two to each side. Those are tested, and so is every "
        "track between them. A place closes when any track brings the limit's wind to any of its lines "
        "or its route, and reopens after the last has gone. "
        "So a place can be closed while the storm that you see is still some way off."
      </li>
      <li>"Closing times round earlier and reopening times round later, to whole hours."</li>
      <li>
        "The hardest-hit lines are those that spend longest, and go furthest, over their poles' rating."
      </li>
      <li>
        "A crew sets out once its line's worst wind has passed. It never races the storm, and only "
        "uses a road or a ferry that will stay open for the rest of the forecast."
      </li>
      <li>
        "Only a depot that stays below the limit on every track is ranked. The one that reaches the "
        "most lines soonest comes first. A tie goes to less travel, and then to less wind."
      </li>
      <li>
        "To stage at a site of your choice, open it and press Stage here. It stays chosen until you "
        "press Follow the ranking. While a storm rules it out, crews stage at the site that ranks first."
      </li>
    </ul>
    <h3>"Plan the repairs"</h3>
    <ul>
      <li>
        "A district needs one crew-hour for each 30 km/h over its poles' rating for an hour, averaged "
        "over the five tracks."
      </li>
      <li>
        "From the staging site, crews 1 to 3 go to the hardest-hit lines. Then each stint goes to "
        "the crew that can start soonest. A crew rests for 8 hours after every 12 of work, and stands "
        "by if the plan is better without it."
      </li>
      <li>"While the Repairs tab is open, the chart shows each crew by its number."</li>
    </ul>
    <h3>"Keys"</h3>
    <p>"Tab to any handle, and move it with the arrow keys. Hold Shift to go further."</p>
    <shortcuts.Sheet commands={commands()}/>
    <footer>
      <small>
        "The islands and the wind model are made up. This is for drills, and never for a real storm."
      </small>
      <button class="primary" on.click={on.close()}>"Close"</button>
    </footer>
  </dialog.Dialog>
}
