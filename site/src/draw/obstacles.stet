// The obstacles' own hardware, and the cards that hang over them.
import shading { Rgb, srgb }
import ../body { Body, Pose }
import ../breeds { outline_of }
import ../cards
import ../deck
import ../factory { Factory }
import ../gauges { Gauge, Outcome }
import ../geometry { heading, vec }
import ../track { Kind, Obstacle }
import ./ankylosaur { Figure }
import ./pieces { Piece, block, brass, charcoal, cream, disc, iron, rod, scarlet, steel }

// style.css has these same colors for the page, as `.kind-ledge` and so on. Change both together.
table color_of_kind(kind: Kind) -> Rgb {
  :ledge => srgb(0x7cc4ff)
  :notch => srgb(0xff9ecb)
  :wiper => srgb(0xffd23f)
}

// These are in style.css too, as `.outcome-passed` and so on.
table color_of_outcome(outcome: Outcome) -> Rgb {
  :passed  => srgb(0x1f8a4c)
  :flipped => srgb(0x2f6fd0)
  :fell    => srgb(0xc63d2b)
}

// `preview` is an obstacle that isn't there yet, but would be after a click.
pub fn parts(factory: Factory, selected: Obstacle?, preview: Obstacle?) -> List<Piece> {
  var all: List<Piece> = [rod(vec(218.0, cards.top - 3.0), vec(794.0, cards.top - 3.0), 1.8, brass)]
  if selected is some(obstacle) { all.push(halo(obstacle)) }
  if preview is some(obstacle) { all.append(chalk_marks(obstacle, factory)) }
  for _, obstacle in factory.track.obstacles {
    gauge = factory.card(obstacle)
    all.append(hardware(obstacle, gauge, factory) + card(obstacle, gauge, factory.time))
  }

  all
}

// The little green toy that heads each card's row for the pose that's wanted.
pub fn icons(factory: Factory) -> List<Figure> {
  factory.track.in_order().map(obstacle => {
    at = cards.heading_of(obstacle, :marching)
    Figure.centered(at, Body.posed(:marching, at), outline_of(factory.breed), srgb(0x6fcf4a), 0.53)
  })
}

fn hardware(obstacle: Obstacle, gauge: Gauge, factory: Factory) -> List<Piece> {
  (x, size, color) = (F64(obstacle.at), F64(obstacle.size), color_of_kind(obstacle.kind))
  site = vec(x, deck.level_at(factory.track, x) + deck.radius)
  shaken = site + deck.shake(factory.time)
  plumb_line = rod(vec(x, cards.top + 4.0), site - vec(0.0, 6.0), 0.4, color, :flat).faded(0.5)
  match obstacle.kind {
    :ledge => [plumb_line, rod(shaken, shaken + vec(0.0, size), deck.radius + 0.4, color)]
    :notch => {
      reach = size / 2.0 + deck.radius
      lips = [vec(-reach, 0.0), vec(reach, deck.lip_droop)]
      [plumb_line] + lips.map(lip => disc(shaken + lip, deck.radius + 0.6, color))
    }
    :wiper => {
      blade = deck.blade(factory.track, obstacle)
      tip = blade.from + (blade.to - blade.from).rotate(heading(swing(gauge, factory.time)))
      [
        rod(vec(x, cards.top + 4.0), blade.from, 1.6, steel * 0.7),
        rod(blade.from, tip, blade.radius + 0.4, color, :stripes),
        disc(blade.from, 4.0, color),
      ]
    }
  }
}

fn halo(obstacle: Obstacle) -> Piece {
  bounds = cards.bounds(obstacle)
  block(bounds.center(), bounds.size() + 4.0, 5.5, scarlet, :flat)
}

fn chalk_marks(obstacle: Obstacle, factory: Factory) -> List<Piece> {
  var marks = hardware(obstacle, Gauge(), factory)
  if obstacle.kind == :notch {
    gap = vec(F64(obstacle.at), deck.level_at(factory.track, F64(obstacle.at)) + 6.0)
    marks.push(block(gap, vec(F64(obstacle.size), 14.0), 1.0, charcoal, :flat))
  }

  marks.map(mark => mark.faded(0.7))
}

// A wiper twangs when it has knocked a toy off.
fn swing(gauge: Gauge, time: F64) -> F64 {
  latest = gauge.latest else return 0.0
  age = time - latest.time
  if latest.outcome == :fell { (age * 20.0).sin() * (-6.0 * age).exp() * 0.7 } else { 0.0 }
}

fn card(obstacle: Obstacle, gauge: Gauge, time: F64) -> List<Piece> {
  (x, bounds) = (F64(obstacle.at), cards.bounds(obstacle))
  width = bounds.size().x
  title = vec(x, cards.top + cards.title_height / 2.0)
  var all =
    [x - 30.0, x + 30.0].map(hook => block(vec(hook, cards.top - 2.0), vec(4.0, 8.0), 2.0, iron))
  all.push(block(bounds.center(), bounds.size(), 3.5, cream, :paper))
  all.push(block(title, vec(width, cards.title_height), 3.5, color_of_kind(obstacle.kind), :flat))
  if gauge.latest is some(latest) {
    row = vec(x, cards.row_of(latest.pose))
    flash = block(row, vec(width, cards.row_height), 2.0, color_of_outcome(latest.outcome), :flat)
    all.push(flash.faded(0.7 - (time - latest.time) * 0.7))
  }

  for bar in Pose.all.flat_map(pose => cards.bars(obstacle, gauge, pose)) {
    all.push(
      block(bar.bounds.center(), bar.bounds.size() - 0.6, 2.5, color_of_outcome(bar.outcome), :flat)
    )
  }

  all
}
