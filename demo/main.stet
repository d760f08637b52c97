// A shop's stock, in a catalog where tomatoes are both fruit and salad ingredients.
import catalog { Catalog }

// Categories and entries are both known by a Text here.
type Stock = Catalog<Text, Text>

fn print_totals(stock: Stock) {
  for category in ["fruit", "salad", "food"] {
    items = stock.entries_under(category).map(entry => entry.key).sorted().join(", ")
    Console.print("  {category}: {stock.total(category)} ({items})")
  }
}

fn main() {
  var stock = Stock.new()
  stock.add_category("food")
  stock.add_category("fruit", ["food"])
  stock.add_category("salad", ["food"])
  stock.add_category("tomatoes", ["fruit", "salad"])

  stock.put("apple", 40, ["fruit"])
  stock.put("lettuce", 15, ["salad"])
  stock.put("roma", 30, ["tomatoes"])
  stock.put("avocado", 8, ["fruit", "salad"])

  Console.print("Food counts the romas and avocados once, though two routes lead to each:")
  print_totals(stock)

  Console.print("\nEach category has a number, and ranges that cover its descendants:")
  for category in stock.categories_under("food") {
    ranges = stock.ranges(category).map(range => "{range.first} to {range.last}").join(", ")
    Console.print("  {category} is {stock.number(category)}, and covers {ranges}")
  }

  stock.link("food", "tomatoes") catch problem { Console.print("\nRefused: {problem}") }

  stock.unlink("tomatoes", "fruit")
  Console.print("\nOnce tomatoes are no longer fruit:")
  print_totals(stock)
}
