// A bar for each crew across the week, which opens to show its orders.
import ../playback
import ../rules/clock { day_name, week_hours }
import ../rules/crew { Duty, Order }
import ../rules/repairs { Repairs }
import ../wording

table class_of(duty: Duty) -> Literal {
  :travel(_) => "travel"
  :work(_)   => "work"
  :rest(_)   => "rest"
}

pub view CrewBars(repairs: Repairs) {
  <h3>
    "Crews' orders"
    <span class="key">
      <span><i class="travel"></i>"Travel"</span>
      <span><i class="work"></i>"Work"</span>
      <span><i class="rest"></i>"Rest"</span>
    </span>
  </h3>
  <div class="days" aria-hidden="true">
    for hour in 0..week_hours by 24 { <span>{day_name(hour)}</span> }
  </div>
  for crew in 0..repairs.crew_count {
    <CrewRow number={crew + 1} orders={repairs.orders(crew)}/>
  }
}

view CrewRow(number: Int, orders: [Order]) {
  if orders.is_empty() {
    <p class="idle" data-crew={number}>
      <b>"Crew {number}"</b><span class="muted">{wording.stands_by}</span>
    </p>
  } else {
    <details class="crew" name="crew" data-crew={number}>
      <summary><b>"Crew {number}"</b><Bar orders={orders}/></summary>
      <ol class="orders">
        for i, order in orders key i {
          <li><time>{wording.order_times(order)}</time><span>{wording.order_text(order)}</span></li>
        }
      </ol>
    </details>
  }
}

view Bar(orders: [Order]) {
  <span class="week" aria-hidden="true">
    for i, order in orders key i {
      <i
        class={class_of(order.duty)}
        style.left="{percent_of_week(order.starts * 60)}%"
        style.width="{percent_of_week(order.hours() * 60)}%"
      ></i>
    }
    <span class="now" style.left="{percent_of_week(playback.minute)}%"></span>
  </span>
}

fn percent_of_week(minutes: Int) -> F64 { (F64(minutes * 100) / F64(week_hours * 60)).round_to(2) }
