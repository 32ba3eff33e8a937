// Two flocks cross a field, and five workers share the birds. Each picture shows a worker's cell by
// its number and its borders, and each bird as a dot.
import bisect { Capacity, Layout, Point, Region, Worker }
import random

const field = Region<2> { low: [0, 0], high: [720, 400] }
const capacities: List<Capacity> = [2, 1, 1, 1, 1]

// How much of the field one character covers.
const character_width = 10
const character_height = 20

fn flock(size: Size, x: Int, y: Int, edit rng: random.Rng) -> List<Point<2>> {
  List.filled_by(size, _ => Point { at: [x + scatter(edit rng), y + scatter(edit rng)] })
}

fn scatter(edit rng: random.Rng) -> Int { rng.below(90) - rng.below(90) }

fn main() {
  var rng = random.new(1)
  var birds = flock(80, 130, 110, edit rng) + flock(40, 590, 290, edit rng)
  var layout = bisect.divide(field, birds, capacities), owners = layout.owners(birds)
  Console.print("Fresh cuts")
  show(layout, birds, owners)

  for _ in 0..2 {
    // The large flock flies southeast and the small one north, and each bird strays a little.
    for index in 0..birds.size {
      (east, south) = if index < 80 { (70, 60) } else { (0, -70) }
      [x, y] = birds[index].at
      birds[index].at = [x + east + rng.between(-20, 20), y + south + rng.between(-20, 20)]
    }

    // A real program would now send each of these birds to its new owner.
    migrations = layout.rebalance(birds, edit owners, tolerance: 10)
    Console.print("\nThe flocks fly on, and {migrations.size} birds change owner")
    show(layout, birds, owners)
  }
}

fn show(layout: Layout<2>, birds: [Point<2>], owners: [Worker]) {
  for row in 0..field.high[1] / character_height {
    var line = ""
    for column in 0..field.high[0] / character_width {
      line.add(character(layout, birds, column * character_width, row * character_height))
    }

    Console.print("{line}|")
  }

  Console.print("-".repeat(field.high[0] / character_width + 1))
  for worker, capacity in capacities {
    load = owners.count(owner => owner == worker)
    Console.print(
      "worker {worker}: capacity {capacity}, {load} birds, neighbors {layout.neighbors(worker)}"
    )
  }
}

// Returns what to draw for the patch of the field that starts at x and y.
fn character(layout: Layout<2>, birds: [Point<2>], x: Int, y: Int) -> Text {
  owner = layout.owner([x, y]) else panic("every patch is in the field")
  corner = layout.cell(owner).low
  is_left = x - corner[0] < character_width
  is_top = y - corner[1] < character_height
  patch = Region<2> { low: [x, y], high: [x + character_width, y + character_height] }
  if is_left and is_top { return "{owner}" }
  if is_left { return "|" }
  if is_top { return "-" }
  if birds.any(bird => patch.contains(bird.at)) { "." } else { " " }
}
