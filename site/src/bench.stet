// What the page knows, and everything that the player can do to it.
import ./commissions { Place }
import ./dealing { deal }
import ./game { Game }
import ./light { daylight }

pub var place = Place.porch
pub var game = Game(deal(Place.porch.commission(), Random.below(1_000_000)))

pub live commission = @place.commission()
pub live by_day = @game.puzzle.floor(daylight)
pub live shown_lamp = daylight
pub live floor = @game.puzzle.floor(@shown_lamp)
