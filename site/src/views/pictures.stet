// Pictures of products, and of a packed box with its front cut away.
import icons { Icon }
import ../rules/catalog { Id, Picture }
import ../rules/isometric { Face, polygon }
import ../rules/measures { Dimensions }
import ../rules/parcels { Parcel }
import ../rules/spots { Spot }

table drawing(picture: Picture) -> icons.Drawing {
  :parcel  => icons.package
  :feather => icons.feather
  :pan     => icons.cooking_pot
  :bottle  => icons.bottle_wine
  :mug     => icons.coffee
  :book    => icons.book_open
  :shirt   => icons.shirt
  :lamp    => icons.lamp
  :plant   => icons.sprout
  :candle  => icons.flame
  :jewel   => icons.gem
  :rug     => icons.scroll
}

pub view Swatch(picture: Picture) {
  <span class="swatch picture-{picture.name}"><Icon name={drawing(picture)}/></span>
}

// `largest` is the extent of the order's largest box. A smaller box is drawn smaller, but not fully
// to scale, or nobody could see what's in it. With a `spotlight`, the other products fade, which
// shows one that lies underneath.
pub view ParcelPicture(parcel: Parcel, largest: F64, spotlight: Id?) {
  live spots = parcel.spots()

  size = parcel.carton.size
  side = (2.0 * isometric.extent(size) + largest) / 3.0
  whole = Spot { x: 0, y: 0, z: 0, size }

  <svg class="parcel-picture" viewBox={isometric.frame(size, side)} aria-hidden="true">
    <BackOfBox size={size}/>
    for i in isometric.painting_order(@spots) {
      unit = parcel.units[i]
      is_faded = spotlight is some(id) and id != unit.id
      <Block spot={@spots[i]} picture={unit.picture} is_faded={is_faded}/>
    }
    <polygon class="front" points={Face.left.outline(whole)}/>
    <polygon class="front" points={Face.right.outline(whole)}/>
  </svg>
}

view BackOfBox(size: Dimensions) {
  (x, y, z) = (size.length, size.width, size.height)

  <g class="cardboard">
    for i, flap in isometric.flaps(size) key i { <polygon class="flap" points={flap}/> }
    <polygon class="floor" points={polygon([(0, 0, 0), (x, 0, 0), (x, y, 0), (0, y, 0)])}/>
    <polygon class="lit" points={polygon([(0, 0, 0), (x, 0, 0), (x, 0, z), (0, 0, z)])}/>
    <polygon class="shaded" points={polygon([(0, 0, 0), (0, y, 0), (0, y, z), (0, 0, z)])}/>
  </g>
}

view Block(spot: Spot, picture: Picture, is_faded: Bool) {
  stamp = isometric.stamp_for(spot)

  <g class="block picture-{picture.name}" class.faded={is_faded}>
    for face in Face.all { <polygon class={face.name} points={face.outline(spot)}/> }
    <g transform="matrix({stamp.face.skew} {stamp.x} {stamp.y}) scale({stamp.side / 24.0})">
      <Icon name={drawing(picture)} x="-12" y="-12" width="24" height="24"/>
    </g>
  </g>
}
