// A link that invites someone else to play the same eight rugs.
import browser
import router
import ./rules/game { Market }

// The market that this page's address names, if it names one.
pub live market: Market? = parse(router.query("market"))

fn parse(text: Text?) -> Market? { Market.of(try (try text).to_int()) }

pub fn link_to(market: Market) -> Text { "{window.location.origin}/?market={market}" }

// Takes the market out of the address, so that the game after this one has new rugs.
pub fn dismiss() {
  if @market is not none { router.replace("/") }
}
