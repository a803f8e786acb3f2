// Asks Python which credit should go to which requirement. router.py answers the port.
import ./fraction { Fraction }

// A course's credit, and the positions of the needs that it may go to. Unless it may be split, it
// goes to one at most. What it gives counts against each of its limits, which are positions too.
pub data Offer { credits: Fraction, toward: List<Size>, may_split: Bool, limits: List<Size> }

// What a requirement asks for. An earlier need has priority over a later one.
pub data Need { credits: Fraction, max_waiver: Fraction }

pub data Match { offer: Size, need: Size, credits: Fraction }

pub port Router {
  // Any two limits have to share no offer, or else one has to have all of the other's.
  route(offers: [Offer], needs: [Need], limits: [Fraction]) readonly -> List<Match>
}
