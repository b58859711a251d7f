// An order's parcels, and the units that didn't get into one.
import icons { Icon }
import ../rules/billing { Charge }
import ../rules/catalog { Id }
import ../rules/checkout { Checkout }
import ../rules/isometric
import ../rules/measures { Kilograms, kg }
import ../rules/notes { notes_for }
import ../rules/parcels { Parcel }
import ../rules/quotes { Offer }
import ../rules/reasons { why_unshippable }
import ../rules/tallies { tally }
import ../state
import ./catalog_forms { open_form }
import ./pictures { ParcelPicture, Swatch }

// Shows the parcels that `offer` bills, or with no offer, those that are packed for no service.
pub view ParcelList(checkout: Checkout, offer: Offer?) {
  live parcels = offer?.parcels else checkout.packing.parcels
  live packed = @parcels.sum(parcel => Int(parcel.units.size))
  live largest = @parcels.map(parcel => isometric.extent(parcel.carton.size)).max() else 0.0
  live notes = notes_for(checkout, offer, state.shop.rules())

  <section class="packed" aria-label="Parcels">
    <h3 class="eyebrow">
      "{@packed.with_noun("unit", "units")} in {@parcels.size.with_noun("parcel", "parcels")}"
      if offer is some(picked) { " by {picked.service.name}" }
      if not checkout.packing.unshippable.is_empty() {
        ", and {checkout.packing.unshippable.size} unshippable"
      }
    </h3>
    for left in tally(checkout.packing.unshippable) key left.product.id {
      <div class="unshippable">
        <Icon name={icons.package_x}/>
        <p>
          <strong>"Unshippable: {left.count} × {left.product.name}. "</strong>
          {why_unshippable(state.shop, checkout, left.product)}
        </p>
        <button class="small" on.click={open_form(:carton, state.new_id())}>"Add a box"</button>
      </div>
    }
    <ol class="parcels" class.few={@parcels.size < 3}>
      for i, parcel in @parcels key i {
        <ParcelCard
          parcel={parcel}
          number={i + 1}
          charge={offer?.charges.get(i)}
          largest={@largest}
          note={@notes[i]}
        />
      }
    </ol>
  </section>
}

view ParcelCard(parcel: Parcel, number: Int, charge: Charge?, largest: F64, note: Text?) {
  var pointed_at: Id? = none

  // A row that goes from under the pointer never hears it leave.
  live spotlight = parcel.units.first_where(unit => unit.id == @pointed_at)?.id

  <li class="parcel">
    <div class="stage">
      <span class="parcel-number"><span class="sr-only">"Parcel "</span>"{number}"</span>
      if note is some(text) { <span class="note">{text}</span> }
      <ParcelPicture parcel={parcel} largest={largest} spotlight={@spotlight}/>
    </div>
    <div class="about">
      <h4>{parcel.carton.name}</h4>
      <ul class="contents">
        for held in tally(parcel.units) key held.product.id {
          <li
            tabindex={if held.count < parcel.units.size { some(0) } else { none }}
            on.pointerenter={@pointed_at = held.product.id}
            on.pointerleave={@pointed_at = none}
            on.focus={@pointed_at = held.product.id}
            on.blur={@pointed_at = none}
          >
            <Swatch picture={held.product.picture}/>
            "{held.count} × {held.product.name}"
          </li>
        }
      </ul>
    </div>
    if charge is some(bill) {
      <Bill weight={parcel.weight()} charge={bill}/>
    } else {
      <p class="bill muted">"Weighs {kg(parcel.weight())}"</p>
    }
  </li>
}

view Bill(weight: Kilograms, charge: Charge) {
  <dl class="bill">
    <Measure label="Weight" amount={weight} billed={charge.billed}/>
    <Measure label="Bulk" amount={charge.bulk} billed={charge.billed}/>
    <div class="band">
      <dt>"Up to {kg(charge.band.up_to)}"</dt>
      <dd>{state.shop.money(charge.band.price)}</dd>
    </div>
    if charge.surcharge > 0 {
      <div><dt>"Surcharge"</dt><dd>{state.shop.money(charge.surcharge)}</dd></div>
    }
  </dl>
}

view Measure(label: Str, amount: Kilograms, billed: Kilograms) {
  <div
    class="measure"
    class.billed={amount == billed}
    style.--share="{amount.units * 100 / billed.units}%"
  >
    <dt>
      {label} if amount == billed { ", billed" }
    </dt>
    <dd>{kg(amount)}</dd>
  </div>
}
