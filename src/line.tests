// Plays random mornings on the server and on a plain model of the ticket's words, and compares them
// after each step. Whether an order or a host's edit is accepted is left to the server.
import calls { Edit, ExportCall, Seen }
import server/scenarios { TestClient, checkpoint, wait }
import ./classic_dishes
import ./helpers {
  Guest, asking, at_the_desk, book, booking_for, chicken, coming_in, confirming, dish_named,
  eat_out, edit_dish, editing_dish, editing_stay, fish, going_out, host_with_menu, lamb,
  listed_for_seats, listed_seats, march, menu_for, offer_dish, seat_mails_to, starting, withdrawing,
}
import ./kitchen
import ./main { play }
import ./night
import ./orders
import ./pot_counts
import ./stays { Booking }

type Who = ann | bo | cy | dee | eve

table Food | title: Str {
  mutton   | lamb
  poultry  | chicken
  bream    | fish
}

type Few = Int where 1 <= it <= 5

type Step =
  | ask(Who, Few, Food, Food)
  | withdraw(Who)
  | confirm(Who)
  | start(Who, Food, Few)
  | take_one_less(Who)
  | resize_party(Who, Few)
  | set_pots(Few)
  | edit_dish(Food, has_nuts: Bool, size: Few)
  | offer(Food, Bool)
  | eat_out(Who)
  | come_in(Who)

data Recipe { has_nuts: Bool = false, size: Int, is_offered: Bool = true }
data ModelPot { food: Food, plates: List<Who> }
data Wish { who: Who, portions: Int, read: List<(Food, Bool)> }

data Model {
  people: List<Int> = [5, 5, 2, 3, 4],
  recipes: List<Recipe> = [Recipe { size: 6 }, Recipe { size: 6 }, Recipe { size: 4 }],
  pot_count: Int = 2,
  pots: List<ModelPot> = [],
  line: List<Wish> = [],
  told: List<(Who, Food)> = [],
  is_out: List<Bool> = [false, false, false, false, false],
}

fn Model.hungry(self, who: Who) -> Int {
  @people[Int(who)] - @pots.sum(pot => pot.plates.count(it => it == who))
}

fn Model.to_choose(self, who: Who) -> Int {
  @hungry(who) - @line.sum(it => if it.who == who { it.portions } else { 0 })
}

// Each seat to tell of, with all the portions of its dish that the party now has.
fn Model.seats(self) -> List<(Who, Int, Food)> {
  @told
    .map(((who, food)) => {
      pots = @pots.filter(pot => pot.food == food)
      (who, pots.sum(pot => pot.plates.count(it => it == who)), food)
    })
    .filter(seat => seat.1 > 0)
}

fn Model.put(edit self, who: Who, food: Food, portions: Int) -> Bool {
  recipe = copy @recipes[Int(food)]
  plates = List.filled(portions, who)
  if @pots.find_where(it => it.food == food and it.plates.size + portions <= recipe.size)
      is some(i) {
    @pots[i].plates.append(plates)
  } else if @pots.size < @pot_count and recipe.is_offered and portions <= recipe.size {
    @pots.push(ModelPot { food, plates })
  } else {
    return false
  }

  true
}

// Starts again from the front after each party that's seated, which the server doesn't need to.
fn Model.settle(edit self, asker: Who?) {
  @line = @line.map(it => Wish { ..it, portions: min(it.portions, @hungry(it.who)) })
  @line.retain(it => it.portions > 0)
  for i, wish in copy @line {
    for (food, had_nuts) in wish.read {
      if had_nuts == @recipes[Int(food)].has_nuts and @put(wish.who, food, wish.portions) {
        _ = @line.remove(i)
        if asker != wish.who { @told.push((wish.who, food)) }
        return @settle(asker)
      }
    }
  }
}

fn Model.ask(edit self, who: Who, portions: Int, foods: [Food]) -> Bool {
  can_have = foods.all(food => {
    recipe = @recipes[Int(food)]
    portions <= recipe.size and (recipe.is_offered or @pots.any(it => it.food == food))
  })

  if not can_have or portions > @hungry(who) { return false }
  wish = Wish { who, portions, read: foods.map(it => (it, @recipes[Int(it)].has_nuts)) }
  @line.retain(it => it.who != who or portions <= it.portions)
  if @line.find_where(it => it.who == who) is some(i) { @line[i] = wish } else { @line.push(wish) }
  @is_out[Int(who)] = false
  true
}

fn accepts<T: Owned>(host: TestClient, call: ExportCall<T>) -> Bool {
  status = host.post_call(call).status()
  expect status < 500
  status == 200
}

// Takes the step in both, up to the serving of the line. Returns whose request it saved.
fn take_step(edit model: Model, host: TestClient, guests: [Guest], step: Step) -> Who? {
  match step {
    :ask(who, portions, first, second) => {
      foods: List<Food> = if first == second { [first] } else { [first, second] }
      call = asking(guests[Int(who)], portions, foods.map(it => it.title))
      expect accepts(host, call) == model.ask(who, portions, foods)
      return who
    }
    :withdraw(who) => {
      host.send(withdrawing(guests[Int(who)]))
      model.line.retain(it => it.who != who)
    }
    :confirm(who) => {
      i = try model.line.find_where(it => it.who == who)
      stale = try model.line[i].read.find_where(it => it.1 != model.recipes[Int(it.0)].has_nuts)
      host.send(confirming(guests[Int(who)]))
      model.line[i].read[stale].1 = not model.line[i].read[stale].1
      return who
    }
    :start(who, food, portions) => {
      if accepts(host, starting(guests[Int(who)], dish_named(host, food.title), portions)) {
        expect model.put(who, food, portions)
        model.is_out[Int(who)] = false
      }
    }
    :take_one_less(who) => {
      i = try model.pots.find_where(it => it.plates.has(who))
      (id, pot) = (guests[Int(who)].stay_id, copy menu_for(guests[Int(who)]).pots[i])
      (order, left) = (Seen.of(pot.order), pot.order.portions - 1)
      host.send(
        if left == 0 {
          Server.orders.leave(id, march(1), order)
        } else {
          Server.orders.set_portions(id, march(1), order, Seen.of(pot.dish.description), left)
        }
      )

      _ = model.pots[i].plates.remove(try model.pots[i].plates.find(who))
      model.pots.retain(it => not it.plates.is_empty())
    }
    :resize_party(who, party_size) => {
      call = editing_stay(host, guests[Int(who)], it => Booking { ..it, party_size })
      if accepts(host, call) { model.people[Int(who)] = party_size }
    }
    :set_pots(few) => {
      change = Edit.of(night.PotCount(model.pot_count), night.PotCount(few % 4))
      if accepts(host, Server.pot_counts.set_usual(change)) { model.pot_count = few % 4 }
    }
    :edit_dish(food, has_nuts, few) => {
      size = few + 2
      plain = try classic_dishes.classic_dishes.first_where(it => it.name == food.title)
      description = if has_nuts { Description("With nuts") } else { plain.description }
      call =
        editing_dish(host, food.title, it => Dish { ..it, description, portions_per_pot: size })
      if accepts(host, call) {
        model.recipes[Int(food)] = Recipe { ..model.recipes[Int(food)], has_nuts, size }
      }
    }
    :offer(food, is_offered) => {
      offer_dish(host, food.title, is_offered)
      model.recipes[Int(food)].is_offered = is_offered
    }
    :eat_out(who) => {
      host.send(going_out(guests[Int(who)]))
      for edit pot in model.pots { pot.plates.retain(it => it != who) }
      model.pots.retain(it => not it.plates.is_empty())
      model.line.retain(it => it.who != who)
      model.is_out[Int(who)] = true
    }
    :come_in(who) => {
      host.send(coming_in(guests[Int(who)]))
      model.is_out[Int(who)] = false
    }
  }

  none
}

// Both pots are full and three parties are waiting, so that most steps matter.
const opening: List<Step> = [
  :start(:ann, :mutton, 5),
  :start(:bo, :bream, 4),
  :ask(:dee, 3, :mutton, :poultry),
  :ask(:cy, 2, :bream, :mutton),
  :ask(:eve, 1, :poultry, :bream),
]

type Steps = List<Step> where it.size <= 25

test "the line agrees with a plain model" (steps: Steps) with scenarios {
  set_time_limit(2m)
  play(() => {
    var model = Model {}
    host = host_with_menu()
    guests = Who.all.map(who => at_the_desk(host, who.name, model.people[Int(who)]))
    for step in opening + steps {
      asker = take_step(edit model, host, guests, step)
      model.settle(asker)

      sheet = host.send(Server.kitchen.sheet(none))
      expect sheet.pots.map(pot => {
        plates = pot.diners.flat_map(it => List.filled(it.people, it.name))
        (Text(pot.dish.name), plates.sorted())
      })
        == model.pots.map(
          pot => (Text(pot.food.title), pot.plates.map(it => Text(it.name)).sorted())
        )

      expect sheet.line.map(it => (it.diners.name, it.diners.people, it.to_confirm.size))
        == model.line.map(wish => {
          stale = wish.read.count(it => it.1 != model.recipes[Int(it.0)].has_nuts)
          (Text(wish.who.name), wish.portions, stale)
        })

      expect sheet.eating_out.map(it => (it.name, it.people))
        == Who.all
          .filter(who => model.is_out[Int(who)])
          .map(who => (Text(who.name), model.people[Int(who)]))
      expect sheet.without_dinner.map(it => (it.name, it.people))
        == Who.all
          .filter(who => not model.is_out[Int(who)] and model.to_choose(who) > 0)
          .map(who => (Text(who.name), model.to_choose(who)))

      var larger = Model { ..model, pot_count: model.pot_count + 1 }
      larger.settle(none)
      expect sheet.one_more_pot_seats == Who.all.sum(who => model.hungry(who) - larger.hungry(who))
      expect listed_seats(host)
        == model.seats().map(((who, plates, food)) => (Text(who.name), plates, Text(food.title)))
    }
  })
}

test "mail that's held up through a morning agrees with the model as it's sent" (steps: Steps)
    with scenarios {
  set_time_limit(2m)
  play(() => {
    var model = Model {}
    host = host_with_menu()
    guests = Who.all.map(who => book(host, booking_for(who.name, model.people[Int(who)])))
    wait(5s)
    scenarios.set_peer("smtp", :down)
    since = checkpoint()

    // A third pot seats Dee and Cy.
    for step in opening + [:set_pots(3)] + steps {
      asker = take_step(edit model, host, guests, step)
      model.settle(asker)
    }

    scenarios.set_peer("smtp", :ok)
    wait(15m)
    for who in Who.all {
      expected = model.seats().filter(seat => seat.0 == who).map(((_, plates, food)) => {
        "You now have {plates.with_noun("portion", "portions")} of {food.title}."
      })

      expect seat_mails_to(who.name, since).sorted() == expected.sorted()
    }

    expect listed_for_seats(host).is_empty()
  })
}
