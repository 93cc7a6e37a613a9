// The latest change to a dish's description, and who has to hear of it.
import time { Date }
import ./dish { Description, DishName }

// `parties` goes by stay id, and is emptied once a host has seen to them. The rest stays, so that a
// dish that's removed and added again can be compared with what its diners last heard.
pub data Notice { dish_name: DishName, description: Description, parties: Map<Text, Telling> }

// The nights on which a party has the dish. If they aren't mailed, the host tells them in person.
pub data Telling { nights: List<Date>, is_mailed: Bool }
