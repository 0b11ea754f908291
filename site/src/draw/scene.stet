// Draws the factory, from the back of the room to the front.
import browser
import graphics { Frame }
import shading { Camera2d, black }
import ../breeds { outline_of }
import ../factory { Factory }
import ../geometry { Rect, vec }
import ../track { Obstacle }
import ./ankylosaur { Figure, plastic_of }
import ./blueprint
import ./boxes
import ./glassware
import ./inspector
import ./machine
import ./obstacles
import ./pieces
import ./room

// `shown` is the part of the factory that the canvas shows.
pub fn draw(
  canvas: HTMLCanvasElement,
  shown: Rect,
  factory: Factory,
  selected: Obstacle?,
  preview: Obstacle?,
) {
  frame = Frame.new(canvas)
  pixel_size = F32(shown.size().x) / F32(frame.width)
  (outline, parcels) = (outline_of(factory.breed), boxes.parcels(factory))
  cartons = parcels.flat_map(parcel => parcel.carton())
  behind = boxes.shelves() + blueprint.sheet() + machine.back(factory) + cartons

  // These are in front of the floating boxes, as the words that the page writes on them are.
  instruments = inspector.parts(factory) + obstacles.parts(factory, selected, preview)
  figures = [blueprint.figure(outline)] + obstacles.icons(factory) + loose_toys(factory)
  top_left = vec(shown.left, shown.top).to_f32()
  frame.render_to_screen(black, (edit pass) => {
    pass.camera = Camera2d { top_left, size: shown.size().to_f32() }
    room.draw(edit pass, factory.time, pixel_size)
    pieces.draw(edit pass, behind, pixel_size)
    ankylosaur.draw(edit pass, parcels.map(parcel => parcel.toy), outline, pixel_size)
    pieces.draw(edit pass, instruments, pixel_size)
    ankylosaur.draw(edit pass, figures, outline, pixel_size)
    glassware.draw(edit pass, factory.time, pixel_size)
    pieces.draw(edit pass, machine.front() + blueprint.plumb_line(outline), pixel_size)
  })
}

fn loose_toys(factory: Factory) -> List<Figure> {
  var figures = List<Figure>()
  for id, toy in factory.toys {
    if factory.ledger.places[id] != :box { figures.push(Figure(toy.body, plastic_of(id))) }
  }

  figures
}
