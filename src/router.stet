// Asks Python which credit should go to which requirement. router.py answers the port.
import ./fraction { Fraction }

// A course's credit, and the positions of the needs that it may go to. Unless it may be split, it
// goes to one at most.
pub data Offer { credits: Fraction, toward: List<Size>, may_split: Bool }

// What a requirement asks for. An earlier need has priority over a later one.
pub data Need { credits: Fraction, max_waiver: Fraction }

pub data Match { offer: Size, need: Size, credits: Fraction }

pub port Router {
  route(offers: [Offer], needs: [Need]) readonly -> List<Match>
}
