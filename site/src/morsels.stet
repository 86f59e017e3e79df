// Where morsels are seen. In the gut they jump from chamber to chamber, and here they slide.
import shading { Rgb, Vec2, direction }
import ./gut { Gut }
import ./look { color_of }
import ./pose { Joint }

// `lag` is how far a morsel still is from the middle of the chamber that it's now in.
data Slide { chamber: Size, lag: Vec2 }

// `slides` is keyed by a morsel's id.
pub type Morsels { slides: Map<Size, Slide> = Map() }

pub data Seen { at: Vec2, color: Rgb }

pub fn Morsels.new() -> Morsels { Morsels {} }

// A morsel that's just been swallowed starts at the lips.
pub fn Morsels.follow(edit self, gut: Gut, joints: [Joint], seconds: F32) {
  var slides = Map<Size, Slide>()
  for morsel in gut.morsels {
    here = joints[morsel.chamber]
    lag = match @slides.get(morsel.id) {
      some(was) => joints[was.chamber].at + was.lag - here.at
      none => here.lips() - here.at
    }

    slides[morsel.id] = Slide { chamber: morsel.chamber, lag: lag * (1 - seconds * 8) }
  }

  @slides = slides
}

// Morsels tumble around the middle of their chamber, so that each one in a crowd can be seen.
pub fn Morsels.seen(self, gut: Gut, joints: [Joint], time: F32) -> List<Seen> {
  gut.morsels.map(morsel => {
    slide = @slides.get(morsel.id) else panic("each step ends by following every morsel")
    tumble = direction(F32(morsel.id % 21) * 2.4 + time * 1.5) * 0.55
    Seen { at: joints[slide.chamber].at + slide.lag + tumble, color: color_of(morsel.flavor) }
  })
}
