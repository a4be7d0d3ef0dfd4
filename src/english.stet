// The server has no reader's language to go by, so its refusals and its mail are in English.
import locale
import messages { Intl }
import ../share/details { Currency, Money }

pub fn money(amount: Money, currency: Currency) -> Text {
  with Intl = messages.English {} { locale.money(amount, currency.code) }
}
