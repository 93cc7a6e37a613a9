// The cards that show a night's pots.
import ../../share/descriptions { quoted }
import ../../src/dish { Dish }
import ./dish_text { DishText }
import ./tagine { Glaze, Tagine }

// `own` is how many of the portions are the viewer's.
pub view PotCard(
  dish: Dish,
  menu_now_says: Text?,
  portions: Int,
  own: Int = 0,
  glaze: Glaze,
  is_open: Bool,
  children: view(),
) {
  <article class="card pot" class.is-own={own > 0} aria-label={dish.name}>
    <Tagine glaze={glaze} is_steaming={true}/>
    <div class="about">
      <DishText dish={dish}/>
      if menu_now_says is some(latest) {
        <p class="alert warning" role="status">
          <span><strong>"The menu now says:"</strong> " {quoted(latest)}"</span>
        </p>
      }
      <Plates places={dish.portions_per_pot} portions={portions} own={own} is_open={is_open}/>
    </div>
    <div class="below">children()</div>
  </article>
}

// Draws a plate for each portion that the pot holds.
view Plates(places: Int, portions: Int, own: Int, is_open: Bool) {
  <div class="plates" aria-hidden="true">
    for i in 0..places {
      <span class="plate" class.is-taken={i < portions} class.is-own={i < own}></span>
    }
  </div>
  <small class="fullness">
    "{portions} of {places} taken"
    if portions == places { ", so it's full" } else if is_open { ", room for {places - portions}" }
  </small>
}

pub view FreePot(count: Int, children: view()) {
  <div class="pot free">
    <Tagine glaze={:unclaimed}/>
    <div class="about">
      <h3>{count.with_noun("free pot", "free pots")}</h3>
      <p class="muted">children()</p>
    </div>
  </div>
}
