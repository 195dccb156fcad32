// The map. Two roads leave the park, and each forks after its first stop.

// `distance` is how many rounds the drive from the park takes, and `popularity` is the stop's
// relative share of the passengers.
pub table Stop | distance: Int | popularity: Size {
  nakawa       | 1             | 4
  ntinda       | 2             | 3
  kireka       | 2             | 2
  mukono       | 3             | 2
  kibuye       | 1             | 4
  nateete      | 2             | 3
  kajjansi     | 2             | 2
  entebbe      | 3             | 2
}

// The stops that a bus makes on its way to a destination, in order.
pub table route(destination: Stop) -> List<Stop> {
  :nakawa   => [:nakawa]
  :ntinda   => [:nakawa, :ntinda]
  :kireka   => [:nakawa, :kireka]
  :mukono   => [:nakawa, :kireka, :mukono]
  :kibuye   => [:kibuye]
  :nateete  => [:kibuye, :nateete]
  :kajjansi => [:kibuye, :kajjansi]
  :entebbe  => [:kibuye, :kajjansi, :entebbe]
}

// A route ends at its destination, and each stop is equally far away on every route.
claim every destination: Stop {
  route(destination).size == destination.distance
    and route(destination).last() == destination
    and every at, stop in route(destination) { stop.distance == at + 1 }
}

pub fn describe_routes() -> Text {
  var text = "A bus makes one stop each round:\n"
  for destination in Stop.all {
    text.add(
      "  {destination.name.pad_end(9)} {route(destination).map(stop => stop.name).join(" > ")}\n"
    )
  }

  text
}
