// One crew's orders: its legs, its stints of repair work and its rests.
import ./clock { WeekHour }
import ./islands { Depot, District, Place }
import ./journey { Journey, Leg, Link }

pub const hours_between_rests = 12
pub const rest_hours = 8

pub type Duty = travel(Link) | work(District) | rest(District)
pub data Order { duty: Duty, starts: WeekHour, ends: WeekHour } where starts < ends

pub fn Order.hours(self) -> Int { @ends - @starts }

pub fn Order.from(self) -> Place {
  match @duty {
    :travel(link) => link.from
    :work(district) | :rest(district) => :district(district)
  }
}

pub fn Order.to(self) -> Place {
  match @duty {
    :travel(link) => link.to
    :work(district) | :rest(district) => :district(district)
  }
}

// Between two orders, a crew waits where it is.
pub type Crew {
  pub readonly base: Depot,
  pub readonly deadline: WeekHour,
  pub readonly orders: List<Order> = [],
  // The hours of work since its last rest.
  worked: Int = 0,
}
  claim can_be_followed(@orders, @base)
  claim is_never_overworked(@orders)
  claim every order in @orders { order.ends <= @deadline }
  claim @worked == worked_since_rest(@orders)

// One thing is done at a time, each starts where the last left off, and each leg gets all its time.
spec fn can_be_followed(orders: [Order], base: Depot) -> Bool {
  every i, order in orders {
    (if order.duty is :travel(link) { order.ends - order.starts == link.hours })
      and (if i == 0 {
        order.from() == :depot(base)
      } else {
        order.from() == orders[i - 1].to() and order.starts >= orders[i - 1].ends
      })
  }
}

// The 12 and the 8 are spelled out, so that a slip in the constants can't change these too.
spec fn is_never_overworked(orders: [Order]) -> Bool {
  every count in 0..=orders.size { worked_since_rest(orders[..count]) <= 12 }
}

spec fn worked_since_rest(orders: [Order]) -> Int {
  order = orders.last() else return 0
  earlier = worked_since_rest(orders[..orders.size - 1])
  match order.duty {
    :work(_) => earlier + order.ends - order.starts
    :rest(_) if order.ends - order.starts >= 8 => 0
    else => earlier
  }
}

pub spec fn Crew.hours_at(self, district: District) -> Int {
  @orders.sum(order => if order.duty == :work(district) { order.ends - order.starts } else { 0 })
}

pub fn Crew.new(base: Depot, deadline: WeekHour) -> Crew { Crew { base, deadline } }

// Where and when its orders so far leave it.
pub fn Crew.place(self) -> Place { @orders.last()?.to() else :depot(@base) }
pub fn Crew.free_from(self) -> WeekHour { @orders.last()?.ends else 0 }

pub fn Crew.hours_done_at(self, district: District) -> Int {
  claim result == @hours_at(district)

  @orders.sum(order => if order.duty == :work(district) { order.hours() } else { 0 })
}

// When its last stint in the district ends, if it has one there.
pub fn Crew.leaves_off_at(self, district: District) -> WeekHour? {
  claim every order in @orders {
    if order.duty == :work(district) { result is some(last) and order.ends <= last }
  }

  claim if result is some(last) {
    @orders.any(order => order.duty == :work(district) and order.ends == last)
  }

  @orders.filter(order => order.duty == :work(district)).map(order => order.ends).max()
}

// The crew makes the journey, and works at its end until `wanted` hours are done, a rest is due or
// the plan ends. Returns the hours that it worked.
pub fn Crew.take_stint(edit self, journey: Journey, district: District, wanted: Int) -> Int {
  require journey.start == @place() and journey.ready >= @free_from()
  require journey.end() == :district(district) and journey.arrives() < @deadline
  require wanted > 0
  claim 0 < result <= wanted and @base == old @base and @deadline == old @deadline
  claim every other: District {
    @hours_at(other) == (old self).hours_at(other) + if other == district { result } else { 0 }
  }

  claim every order in @orders {
    (old @orders).has(order)
      or journey.legs.any(leg => order == travel_order(leg))
      or ((order.duty == :work(district) or order.duty == :rest(district))
        and order.starts >= journey.arrives())
  }

  for at, leg in journey.legs {
    invariant @base == old @base and @deadline == old @deadline
    invariant @orders == old @orders + journey.legs[..at].map(travel_order)
    invariant every other: District { @hours_at(other) == (old self).hours_at(other) }

    @add(travel_order(leg))
  }

  starts = journey.arrives()
  hours = min(wanted, min(hours_between_rests - @worked, @deadline - starts))
  ends = starts + hours
  @add(Order { duty: :work(district), starts, ends })
  if @worked == hours_between_rests and ends < @deadline {
    @add(Order { duty: :rest(district), starts: ends, ends: min(ends + rest_hours, @deadline) })
  }

  hours
}

fn Crew.add(edit self, order: Order) {
  proved require order.from() == @place() and order.starts >= @free_from()
  proved require if order.duty is :travel(link) { order.hours() == link.hours }
  proved require if order.duty is :work(_) { @worked + order.hours() <= hours_between_rests }
  require order.ends <= @deadline
  claim every district: District {
    @hours_at(district)
      == (old self).hours_at(district)
        + if order.duty == :work(district) { order.hours() } else { 0 }
  }

  @orders.push(order)
  if order.duty is :work(_) { @worked += order.hours() }

  // A rest that the plan's end cuts short isn't a whole one.
  if order.duty is :rest(_) and order.hours() >= rest_hours { @worked = 0 }
}

pub fn travel_order(leg: Leg) -> Order {
  Order { duty: :travel(leg.link), starts: leg.departs, ends: leg.arrives }
}
