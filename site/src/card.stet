// What a trip's card says.
import ./body { Role }
import ./canal
import ./colony { Colony }
import ./gut { Flavor, Morsel, capacity }
import ./trip { Trip }

pub type News =
  | swimming
  | pinched
  | stalled
  | crowded
  | unwanted
  | moving
  | eaten_by(Role)
  | freed_medusa
  | got_away

table words_of(news: News) -> Str {
  :swimming          => "Swimming to a mouth."
  :pinched           => "Stuck at a pinch."
  :stalled           => "Two waves met head-on."
  :crowded           => "Waiting for room."
  :unwanted          => "Nobody's hungry yet."
  :moving            => "Heading for the hungriest."
  :eaten_by(:bell)   => "A swimming bell ate it."
  :eaten_by(:shield) => "A shield ate it."
  :eaten_by(:bud)    => "A bud ate it."
  :eaten_by(:float)  => "The float ate it."
  :eaten_by(:mouth)  => panic("a mouth is never hungry")
  :freed_medusa      => "A bud ate it, and let a jellyfish go."
  :got_away          => "It got away."
}

pub data Card { key number: Int, flavor: Flavor, squeezes: Int, news: News }

pub fn Card.new(number: Int, trip: Trip, colony: Colony) -> Card {
  news: News = match trip.stage {
    :swimming => :swimming
    :in_gut(morsel) => news_from(colony, morsel.chamber)
    :eaten(meal) => news_of_meal(colony, meal)
    :got_away => :got_away
  }

  Card { number, flavor: trip.food.flavor, squeezes: trip.squeezes, news }
}

pub fn Card.words(self) -> Str { words_of(@news) }

fn news_from(colony: Colony, at: Size) -> News {
  gut = colony.gut
  side = canal.hungrier_side(gut.chambers, at)
  if gut.chambers[at].is_pinched { return :pinched }
  if side is some(to) and gut.chambers[to].is_pinched { return :pinched }
  if colony.waves.stalled.has(at) { return :stalled }
  if side is some(to) and gut.load(to) == capacity { return :crowded }
  if gut.chambers[at].signal == 0 { :unwanted } else { :moving }
}

fn news_of_meal(colony: Colony, meal: Morsel) -> News {
  if colony.medusa_from(meal) is not none { return :freed_medusa }
  :eaten_by(colony.gut.chambers[meal.chamber].body?.role else panic("only a body digests"))
}
