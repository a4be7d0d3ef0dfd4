// Booking an event, which only the caterer does.
import calls
import codec
import tzdata
import server/backend { After, Staff, Tx }
import server/members
import server/password_reset
import ../share/range { Guests, Standing }
import ../share/terms { Terms }
import ./access { Found }
import ./account { UserName }
import ./account_mail
import ./alarms
import ./event { Event }
import ./ledger
import ./menus
import ./prices { PriceList }
import ./roles
import ./schedule { Schedule }
import ./state { database, State }

pub data Booking { host_name: UserName, host_email: Text, guests: Guests, terms: Terms }

export query time_zones(_: Staff) -> List<Text> { tzdata.names() }

// Returns the new event's id. That's random, so it doesn't tell a host how many others there are.
export mutation book(_: Staff, booking: Booking) -> After<NewEvent, Text> {
  can_invite = account_mail.can_send()
  After(NewEvent { id: codec.hex(Random.bytes(16)), booking, can_invite })
}

data NewEvent { id: Text, booking: Booking, can_invite: Bool }

NewEvent is backend.Change {
  fn save(self, staff: Staff, edit db: State, edit tx: Tx) -> Text {
    if db.events.has(@id) { panic("a random id is never drawn twice") }

    Booking { guests, terms, .. } = @booking
    Schedule { starts, upcoming } = schedule.plan(terms, [], tx.now)
    menus.check(terms.details)
    host_id = @find_or_invite_host(staff, edit db, edit tx)
    event = Event {
      details: terms.details,
      starts,
      upcoming,
      standing: Standing { count: guests },
      prices: PriceList(terms.details),
    }

    found = Found { id: @id, host_id, event }
    found.check_side(tx.user_id, :caterer)
    ledger.record(edit db, edit tx, found, :booked)
    alarms.set(edit db, found, tx.now)
    @id
  }
}

// Someone who hasn't used their invitation gets a new one, since it may have expired.
fn NewEvent.find_or_invite_host(self, staff: Staff, edit db: State, edit tx: Tx) -> Text {
  email = @booking.host_email.trim()
  if tx.members.by_name(email) is some(known) {
    if roles.is_caterer(known.role) {
      fail calls.invalid("That address is on your staff. Enter the client's own.")
    }

    if known.disabled {
      fail calls.invalid("That host is disabled. Enable them under People.")
    }

    if not known.invited { return known.id }
  }

  if not @can_invite {
    fail calls.invalid("This site can't send email yet, so it can't invite a new host.")
  }

  host = password_reset.invite(edit tx, email, members.as_staff(staff), database)
  db.names.put(host.id, @booking.host_name)
  host.id
}
