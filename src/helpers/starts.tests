// The points that most scenes start from. Each returns the caterer, Ann, and the id of her wedding.
import server/scenarios { TestClient }
import ../../share/details { Meal }
import ../bookings
import ./accounts { joined, signed_in }
import ./steps { send_count, wait_until }
import ./wedding { choosing, march, wedding_for, with_menu }

pub fn anns_wedding() -> (TestClient, TestClient, Text) {
  (caterer, ann) = (signed_in("admin"), joined("ann"))
  id = caterer.send(Server.bookings.book(wedding_for("ann")))
  (caterer, ann, id)
}

// Ann has 100 guests and a range of 80 to 120, and has asked for 140.
pub fn ann_has_asked() -> (TestClient, TestClient, Text) {
  (caterer, ann, id) = anns_wedding()
  wait_until(march(6, 9))
  send_count(ann, id, 140, note: "The cousins are coming")
  (caterer, ann, id)
}

// Her menu has Beef, Fish and Child.
pub fn anns_menu(also: List<Meal> = []) -> (TestClient, TestClient, Text) {
  (caterer, ann) = (signed_in("admin"), joined("ann"))
  var booking = wedding_for("ann")
  booking.terms.details = with_menu(booking.terms.details)
  booking.terms.details.other_meals.extend(also)
  id = caterer.send(Server.bookings.book(booking))
  (caterer, ann, id)
}

// It's March 2, and Ann has saved 100 guests, with 20 Fish and 10 Child.
pub fn ann_has_chosen(also: List<Meal> = []) -> (TestClient, TestClient, Text) {
  (caterer, ann, id) = anns_menu(also)
  wait_until(march(2, 9))
  send_count(ann, id, 100, choices: choosing(20, 10))
  (caterer, ann, id)
}
