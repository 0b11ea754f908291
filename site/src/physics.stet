// Moves rigid toys under gravity, with friction, by the method of sequential impulses.
import ./body { Body, gravity }
import ./breeds { Outline }
import ./contacts { Solid, Touch }
import ./geometry { Capsule, Vec }

// The factory and a trial both go forward by this much at a time.
pub const step_seconds = 1.0 / 120.0

const solver_rounds = 5

// Any faster, and a toy could pass through a wall between two steps.
const fastest_fall = 520.0

// Overlaps up to `slop` are left alone, so that a resting toy keeps its contacts. Deeper ones are
// undone at `recovery_rate` times their depth each second, but never so fast as to throw a toy.
const slop = 0.15
const recovery_rate = 50.0
const fastest_recovery = 40.0

// A part of the machine. It may be moving, but toys don't move it.
pub data Surface { rails: List<Capsule>, velocity: Vec = Vec.zero(), friction: F64 }

// `other` is none where the toy touches the surface. `push` and `drag` are the impulses given so
// far, along the normal and across it. Each toy has a mass of 1.
type Contact { toy: Int, other: Int?, touch: Touch, push: F64 = 0.0, drag: F64 = 0.0 }

pub fn step(edit bodies: [Body], outline: Outline, surface: Surface, seconds: F64) {
  for edit toy in bodies {
    toy.velocity.y = min(toy.velocity.y + gravity * seconds, fastest_fall)
  }

  inertia = outline.gyration * outline.gyration
  var found = find_contacts(bodies, outline, surface)
  for _ in 0..solver_rounds {
    for edit contact in found { contact.resolve(edit bodies, surface, inertia) }
  }

  for edit toy in bodies { toy.coast(seconds) }
}

// Whether two toys are further into each other than they'd be if one only rested against the other.
pub fn are_overlapping(a: Body, b: Body, outline: Outline) -> Bool {
  others = b.parts(outline)
  a.parts(outline).any(part => others.any(other => part.gap_to(other) < -slop))
}

fn find_contacts(bodies: [Body], outline: Outline, surface: Surface) -> List<Contact> {
  ground = Solid(surface.rails)
  solids = bodies.map(toy => Solid(toy.parts(outline)))
  var found = List<Contact>()
  for toy, solid in solids {
    solid.for_each_touch(ground, touch => found.push(Contact { toy, other: none, touch }))
    for other in 0..toy {
      solid.for_each_touch(solids[other], touch => found.push(Contact { toy, other, touch }))
    }
  }

  found
}

// A contact can push but never pull, and can only drag in proportion to how hard it pushes.
fn Contact.resolve(edit self, edit bodies: [Body], surface: Surface, inertia: F64) {
  normal = @touch.normal
  recovery = ((@touch.depth - slop) * recovery_rate).clamp(0.0, fastest_recovery)
  push = max(@push + @impulse_for(recovery, normal, bodies, surface, inertia), 0.0)
  @apply(normal * (push - @push), edit bodies, inertia)
  @push = push

  (tangent, grip) = (normal.perpendicular(), surface.friction * push)
  drag = (@drag + @impulse_for(0.0, tangent, bodies, surface, inertia)).clamp(-grip, grip)
  @apply(tangent * (drag - @drag), edit bodies, inertia)
  @drag = drag
}

// The impulse that would have the two sides part at `speed`, in the direction `along`.
fn Contact.impulse_for(
  self,
  speed: F64,
  along: Vec,
  bodies: [Body],
  surface: Surface,
  inertia: F64,
) -> F64 {
  toy = bodies[@toy]
  (own_speed, own_give) = (speed_at(toy, @touch.at, along), give_at(toy, @touch.at, along, inertia))
  index = @other else return (speed - own_speed + surface.velocity.dot(along)) / own_give
  other = bodies[index]
  (speed - own_speed + speed_at(other, @touch.at, along))
    / (own_give + give_at(other, @touch.at, along, inertia))
}

fn Contact.apply(self, impulse: Vec, edit bodies: [Body], inertia: F64) {
  kick(edit bodies[@toy], @touch.at, impulse, inertia)
  if @other is some(other) { kick(edit bodies[other], @touch.at, impulse * -1.0, inertia) }
}

fn speed_at(toy: Body, point: Vec, along: Vec) -> F64 {
  toy.velocity.dot(along) + (point - toy.at).cross(along) * toy.spin
}

// How much speed a point of the toy gains from an impulse of 1 there.
fn give_at(toy: Body, point: Vec, along: Vec, inertia: F64) -> F64 {
  lever = (point - toy.at).cross(along)
  1.0 + lever * lever / inertia
}

fn kick(edit toy: Body, point: Vec, impulse: Vec, inertia: F64) {
  toy.velocity += impulse
  toy.spin += (point - toy.at).cross(impulse) / inertia
}
