// One crew's orders: its legs, its stints of repair work and its rests.
import ./clock { WeekHour }
import ./islands { Depot, District, Place }
import ./journey { Journey, Leg, Link }

pub const hours_between_rests = 12
pub const rest_hours = 8

pub type Duty = travel(Link) | work(District) | rest(District)
pub data Order { duty: Duty, starts: WeekHour, ends: WeekHour } where starts < ends

pub fn Order.hours(self) -> Int { @ends - @starts }

pub fn Order.from(self) -> Place {
  match @duty {
    :travel(link) => link.from
    :work(district) | :rest(district) => :district(district)
  }
}

pub fn Order.to(self) -> Place {
  match @duty {
    :travel(link) => link.to
    :work(district) | :rest(district) => :district(district)
  }
}

// Between two orders, a crew waits where it is.
pub type Crew {
  pub readonly base: Depot,
  pub readonly deadline: WeekHour,
  pub readonly orders: List<Order> = [],
  // The hours of work since its last rest.
  worked: Int = 0,
}
  claim can_be_followed(@orders, @base)
  claim is_never_overworked(@orders)
  claim every order in @orders { order.ends <= @deadline }
  claim has_worked_at_most(@orders, @worked)
  claim 0 <= @worked and (@worked < hours_between_rests or @orders.last()?.ends == @deadline)

// One thing is done at a time, each starts where the last left off, and each leg gets all its time.
pub spec fn can_be_followed(orders: [Order], base: Depot) -> Bool {
  every i, order in orders {
    (if order.duty is :travel(link) { order.ends - order.starts == link.hours })
      and (if i == 0 {
        order.from() == :depot(base)
      } else {
        order.from() == orders[i - 1].to() and order.starts >= orders[i - 1].ends
      })
  }
}

// No run of orders has over 12 hours of work, unless it has a rest of 8. The figures are spelled
// out, so that a slip in the constants can't change this too.
pub spec fn is_never_overworked(orders: [Order]) -> Bool {
  every until in 0..=orders.size { has_worked_at_most(orders[..until], 12) }
}

spec fn has_worked_at_most(orders: [Order], hours: Int) -> Bool {
  every from in 0..=orders.size {
    orders[from..].any(order => order.duty is :rest(_) and order.ends - order.starts >= 8)
      or orders[from..].sum(order => if order.duty is :work(_) {
        order.ends - order.starts
      } else {
        0
      }) <= hours
  }
}

pub fn Crew.new(base: Depot, deadline: WeekHour) -> Crew { Crew { base, deadline } }

// Where and when its orders so far leave it.
pub fn Crew.place(self) -> Place { @orders.last()?.to() else :depot(@base) }
pub fn Crew.free_from(self) -> WeekHour { @orders.last()?.ends else 0 }

// The crew makes the journey, and works at its end until `wanted` hours are done, a rest is due or
// the plan ends. Returns the hours that it worked.
pub fn Crew.take_stint(edit self, journey: Journey, district: District, wanted: Int) -> Int {
  require journey.start == @place() and journey.ready >= @free_from()
  require journey.end() == :district(district) and journey.arrives() < @deadline
  require wanted > 0

  @orders.extend(journey.legs.map(travel_order))
  starts = journey.arrives()
  hours = min(wanted, min(hours_between_rests - @worked, @deadline - starts))
  ends = starts + hours
  @orders.push(Order { duty: :work(district), starts, ends })
  @worked += hours
  if @worked == hours_between_rests and ends < @deadline {
    @orders.push(Order {
      duty: :rest(district),
      starts: ends,
      ends: min(ends + rest_hours, @deadline),
    })

    // A rest that the plan's end cuts short isn't a whole one.
    if ends + rest_hours <= @deadline { @worked = 0 }
  }

  hours
}

fn travel_order(leg: Leg) -> Order {
  Order { duty: :travel(leg.link), starts: leg.departs, ends: leg.arrives }
}
