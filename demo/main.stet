// Plans one line of stations for four products, plans it again when the products change, and then
// pieces a phrase together from scraps.
import supersequence { find, replan }

table Station | cost: Int {
  cut         | 4
  drill       | 3
  weld        | 9
  sand        | 2
  paint       | 12
  pack        | 1
}

data Product { name: Text, steps: List<Station> }

const first_products: List<Product> = [
  Product { name: "shelf", steps: [:cut, :sand, :paint, :drill, :pack] },
  Product { name: "gate", steps: [:cut, :drill, :weld, :sand, :paint] },
  Product { name: "stool", steps: [:weld, :cut, :sand, :paint, :pack] },
  Product { name: "sign", steps: [:sand, :paint, :cut, :drill, :pack] },
]

fn plan_line() -> List<Station> {
  line = find(first_products.map(product => product.steps), station => station.cost, :with_gaps)

  print_line(line.symbols, first_products, line.positions)
  Console.print("The line costs {line.cost}, and none costs less than {line.lower_bound}.")
  line.symbols
}

// The shop gives up welding, and starts to make trays.
fn replan_line(standing: [Station]) {
  var products = first_products.filter(product => not product.steps.has(:weld))
  products.push(Product { name: "tray", steps: [:cut, :drill, :paint, :sand, :pack] })
  steps = products.map(product => product.steps)
  plan = replan(standing, steps, station => station.cost, :with_gaps)

  print_line(plan.symbols, products, plan.positions)
  for station in plan.taken_out {
    Console.print("Take out station {station} ({standing[station].name}).")
  }

  for at, origin in plan.origins {
    if origin == :new {
      Console.print("Buy a station for position {at} ({plan.symbols[at].name}).")
    }
  }

  Console.print("That adds {plan.added_cost}, and no plan adds less than {plan.added_lower_bound}.")
}

fn print_line(stations: [Station], products: [Product], positions: [List<Int>]) {
  print_row("", stations.map(station => station.name))
  for i, product in products {
    print_row(product.name, List.filled_by(stations.size, at => mark(positions[i].has(at))))
  }
}

fn mark(does_stop: Bool) -> Str {
  if does_stop { "x" } else { "." }
}

fn print_row(title: Str, cells: [Str]) {
  row = title.pad_end(7) + cells.map(cell => cell.pad_end(6)).join("")
  Console.print(row.trim_end())
}

fn join_scraps() {
  scraps = ["serving all", "one sequ", "uence serv", "sequen", "ving"]
  phrase = find(scraps.map(scrap => scrap.char_list()), _ => 1, :unbroken)

  Console.print(phrase.symbols.map(letter => "{letter}").join(""))
  for i, scrap in scraps { Console.print(" ".repeat(phrase.positions[i][0]) + scrap) }
}

fn main() {
  standing = plan_line()
  Console.print("")
  replan_line(standing)
  Console.print("")
  join_scraps()
}
