// Plans one line of stations for four products, and then pieces a phrase together from scraps.
import supersequence { find }

table Station | cost: Int {
  cut         | 4
  drill       | 3
  weld        | 9
  sand        | 2
  paint       | 12
  pack        | 1
}

data Product { name: Text, steps: List<Station> }

fn plan_line() {
  products = [
    Product { name: "shelf", steps: [:cut, :sand, :paint, :drill, :pack] },
    Product { name: "gate", steps: [:cut, :drill, :weld, :sand, :paint] },
    Product { name: "stool", steps: [:weld, :cut, :sand, :paint, :pack] },
    Product { name: "sign", steps: [:sand, :paint, :cut, :drill, :pack] },
  ]

  line = find(products.map(product => product.steps), station => station.cost, :with_gaps)

  print_row("", line.symbols.map(station => station.name))
  for i, product in products {
    stops = line.positions[i]
    print_row(product.name, List.filled_by(line.symbols.size, at => mark(stops.has(at))))
  }

  Console.print("The line costs {line.cost}, and none costs less than {line.lower_bound}.")
}

fn mark(does_stop: Bool) -> Str {
  if does_stop { "x" } else { "." }
}

fn print_row(title: Str, cells: [Str]) {
  row = title.pad_end(7) + cells.map(cell => cell.pad_end(6)).join("")
  Console.print(row.trim_end())
}

fn join_scraps() {
  scraps = ["serving all", "one sequ", "uence serv", "sequen", "ving"]
  phrase = find(scraps.map(scrap => scrap.char_list()), _ => 1, :unbroken)

  Console.print(phrase.symbols.map(letter => "{letter}").join(""))
  for i, scrap in scraps { Console.print(" ".repeat(phrase.positions[i][0]) + scrap) }
}

fn main() {
  plan_line()
  Console.print("")
  join_scraps()
}
