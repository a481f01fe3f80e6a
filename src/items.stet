// What a slip lists, and what differs between two such lists.
import json { Json }
import ./code_page
import ./order { Dish, Name, Phrase }

// Dishes are alike if they have the same recipe.
pub data Recipe { name: Phrase, station: Name, allergy: Phrase? = none, notes: List<Phrase> = [] }

// The quantities of like dishes may add up to more than an Int holds.
pub type Total = i128 where it >= 1

pub data Item { recipe: Recipe, quantity: Total = 1 }

pub Item is Json

pub fn of_dish(dish: Dish) -> Item {
  Item {
    recipe: Recipe {
      name: dish.name,
      station: dish.station,
      allergy: dish.allergy,
      notes: dish.notes,
    },
    quantity: dish.quantity,
  }
}

pub fn of_station(dishes: [Dish], station: Name) -> List<Item> {
  claim lists(result, dishes.filter(dish => dish.station == station))

  dishes.filter(dish => dish.station == station).map(dish => of_dish(dish))
}

spec fn lists(items: [Item], dishes: [Dish]) -> Bool {
  items.size == dishes.size and every at, dish in dishes {
    Item { recipe, quantity } = items[at]
    quantity == dish.quantity
      and (recipe.name, recipe.station, recipe.allergy, recipe.notes)
        == (dish.name, dish.station, dish.allergy, dish.notes)
  }
}

pub fn Recipe.has_inexact_allergy(self) -> Bool {
  @allergy is some(note) and not code_page.is_exact(note)
}

pub spec fn total(items: [Item], recipe: Recipe) -> Int {
  items.sum(item => if item.recipe == recipe { item.quantity } else { 0 })
}

// What `these` have more of than `those`. Like dishes are listed once, where they first appear.
pub fn excess(these: [Item], those: [Item]) -> List<Item> {
  claim every recipe: Recipe {
    total(result, recipe) == max(total(these, recipe) - total(those, recipe), 0)
  }

  var balances = Map<Recipe, i128>()
  for at, item in these {
    invariant every recipe: Recipe { (balances.get(recipe) else 0) == total(these[..at], recipe) }

    balances.get_or_insert(item.recipe, 0) += item.quantity
  }

  for at, item in those {
    invariant every recipe: Recipe {
      (balances.get(recipe) else 0) == total(these, recipe) - total(those[..at], recipe)
    }

    balances.get_or_insert(item.recipe, 0) -= item.quantity
  }

  var listed = List<Item>()
  for recipe, quantity in balances {
    invariant every other: Recipe {
      total(listed, other) == if _rest.has(other) { 0 } else { max(balances.get(other) else 0, 0) }
    }

    if quantity > 0 { listed.push(Item { recipe, quantity }) }
  }

  listed
}
