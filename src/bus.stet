// One minibus: who sits in it, where it is, and what it has earned.
import ./calls { Fare }
import ./passengers { Passenger }
import ./routes { Stop, route }

pub const seats = 8

// `fare` is what was being called when she boarded.
pub data Rider { passenger: Passenger, fare: Fare, boarded_in_round: Int }

pub type Bus {
  pub readonly riders: List<Rider> = [],
  pub readonly sign: Stop? = none,  // the destination that was last called for this load
  pub readonly is_on_road: Bool = false,
  pub readonly stops_made: Size = 0,
  pub readonly takings: Int = 0,
}
  claim @riders.size <= seats

  // A bus that has just left is full.
  claim if @is_on_road and @stops_made == 0 { @riders.size == seats }

  // Every rider's stop is still ahead of the bus, so nobody is carried past it or down the wrong
  // road.
  claim every rider in @riders {
    @sign is some(destination)
      and route(destination).has(rider.passenger.stop)
      and rider.passenger.stop.distance > @stops_made
  }
  claim if @is_on_road {
    @sign is some(destination) and @stops_made < destination.distance
  } else {
    @stops_made == 0
  }

pub fn Bus.new() -> Bus { Bus {} }

// The seats that a passenger in the park could take.
pub fn Bus.empty_seats(self) -> Size {
  if @is_on_road { 0 } else { seats - @riders.size }
}

// Puts up a new destination. Returns the riders whose stops aren't on its route, who climb off.
pub fn Bus.set_sign(edit self, destination: Stop) -> List<Rider> {
  proved require not @is_on_road
  claim @sign == destination and not @is_on_road and @takings == old @takings
  claim @riders == (old @riders).filter(rider => route(destination).has(rider.passenger.stop))
  claim result.size + @riders.size == old @riders.size

  stranded = @riders.filter(rider => not route(destination).has(rider.passenger.stop))
  @riders.retain(rider => route(destination).has(rider.passenger.stop))
  @sign = destination
  stranded
}

pub fn Bus.admit(edit self, rider: Rider) {
  proved require @empty_seats() > 0
  proved require @sign is some(destination) and route(destination).has(rider.passenger.stop)

  @riders.push(rider)
}

pub fn Rider.is_fed_up(self, round: Int) -> Bool {
  round - @boarded_in_round >= @passenger.patience
}

// Returns the riders who have sat in the park for as long as they will, who climb off unpaid.
pub fn Bus.lose_impatient(edit self, round: Int) -> List<Rider> {
  claim @takings == old @takings
  claim if @is_on_road { @riders == old @riders }
  claim result.size + @riders.size == old @riders.size

  if @is_on_road { return [] }
  fed_up = @riders.filter(rider => rider.is_fed_up(round))
  @riders.retain(rider => not rider.is_fed_up(round))
  fed_up
}

// Returns the destination if the bus sets off.
pub fn Bus.leave_if_full(edit self) -> Stop? {
  claim (result is not none) == (not old @is_on_road and @riders.size == seats)
  claim @is_on_road == (old @is_on_road or @riders.size == seats)
  claim @riders == old @riders and @takings == old @takings

  if @is_on_road or @riders.size < seats { return none }
  @is_on_road = true
  @sign
}

// What a round does to a bus's place and takings.
pub spec fn has_moved_on(before: Bus, after: Bus) -> Bool {
  if not before.is_on_road {
    return after.takings == before.takings
      and after.stops_made == 0
      and after.is_on_road == (after.riders.size == seats)
  }

  destination = before.sign else return false
  stop = route(destination).get(before.stops_made) else return false
  paying = before.riders.filter(rider => rider.passenger.stop == stop)
  after.takings == before.takings + paying.sum(rider => rider.fare)
    and after.riders == before.riders.filter(rider => rider.passenger.stop != stop)
    and after.is_on_road == (stop != destination)
    and if after.is_on_road {
      after.sign == destination and after.stops_made == before.stops_made + 1
    }
}

pub data Arrival { stop: Stop, rider_count: Size, fares: Int }

// Drives to the next stop, where those who wanted it pay and get off. From its destination, the bus
// comes straight back to the park.
pub fn Bus.drive(edit self) -> Arrival {
  proved require @is_on_road
  claim old @sign is some(destination) and result.stop == route(destination)[old @stops_made]
  claim @riders == (old @riders).filter(rider => rider.passenger.stop != result.stop)
  claim result.fares
    == (old @riders).filter(rider => rider.passenger.stop == result.stop).sum(rider => rider.fare)
  claim @takings == old @takings + result.fares

  // No fare is lost or paid twice.
  claim @takings + @riders.sum(rider => rider.fare)
    == old @takings + (old @riders).sum(rider => rider.fare)

  destination = @sign else panic("a bus on the road has a destination")
  stop = route(destination)[@stops_made]
  arriving = @riders.filter(rider => rider.passenger.stop == stop)
  fares = arriving.sum(rider => Int(rider.fare))
  @riders.retain(rider => rider.passenger.stop != stop)
  @takings += fares
  if stop == destination {
    @is_on_road = false
    @sign = none
    @stops_made = 0
  } else {
    @stops_made += 1
  }

  Arrival { stop, rider_count: arriving.size, fares }
}
