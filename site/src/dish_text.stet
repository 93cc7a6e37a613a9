import icons { Icon }
import ../../src/dish { Dish }

// A dish as a menu would print it.
pub view DishText(dish: Dish) {
  <div class="dish-text">
    <div class="row">
      <h3>{dish.name}</h3>
      if dish.is_vegetarian {
        <span class="badge success"><Icon name={icons.leaf}/>"Vegetarian"</span>
      }
    </div>
    if not dish.description.is_blank() { <p class="muted">{dish.description}</p> }
  </div>
}
