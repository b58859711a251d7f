// The dialogs that add something to the catalog, or change it.
import calls
import ../rules/catalog { Carton, Destination, Id, Picture, Product, Service }
import ../rules/changes { Change, repeats_a_name }
import ../rules/measures { Dimensions, Kilograms, kg_figure }
import ../state
import ./controls { FormDialog }
import ./pictures { Swatch }

pub table Category | noun: Str {
  product          | "product"
  carton           | "box"
  service          | "service"
  destination      | "destination"
}

var editing: (Category, Id)? = none

// An id that the shop doesn't have yet gives a blank form.
pub fn open_form(category: Category, id: Id) { @editing = (category, id) }

fn save(change: Change) {
  if repeats_a_name(state.shop, change) { fail calls.invalid("That name is taken.", field: "name") }
  if state.make(change) { @editing = none }
}

pub view CatalogEditor() {
  if @editing is some((category, id)) {
    shop = state.shop
    <FormDialog key={id} title="About this {category.noun}" on.close={@editing = none}>
      match category {
        :product => <ProductForm id={id} saved={shop.products.first_where(it => it.id == id)}/>
        :carton => <CartonForm id={id} saved={shop.cartons.first_where(it => it.id == id)}/>
        :service => <ServiceForm id={id} saved={shop.services.first_where(it => it.id == id)}/>
        :destination => <PlaceForm
          id={id}
          saved={shop.destinations.first_where(it => it.id == id)}
        />
      }
    </FormDialog>
  }
}

view ProductForm(id: Id, saved: Product?) {
  fn submit(product: Product) { save(:product(product)) }

  <form on.submit={submit(form)}>
    <NameField id={id} name={saved?.name else ""}/>
    <div class="pictures" role="radiogroup" aria-label="Picture">
      for picture in Picture.all {
        <label>
          <input
            type="radio"
            name="picture"
            aria-label={picture.name}
            value={picture.name}
            checked={picture == (saved?.picture else :parcel)}
          />
          <Swatch picture={picture}/>
        </label>
      }
    </div>
    <SizeFields size={saved?.size}/>
    <div class="fields">
      <WeightField label="Weight (kg)" name="weight" weight={saved?.weight}/>
      <NumberField label="Price ({state.shop.currency.sign})" name="price" value={saved?.price}/>
    </div>
    <Buttons/>
  </form>
}

view CartonForm(id: Id, saved: Carton?) {
  fn submit(carton: Carton) { save(:carton(carton)) }

  <form on.submit={submit(form)}>
    <NameField id={id} name={saved?.name else ""}/>
    <SizeFields size={saved?.size}/>
    <div class="fields">
      <WeightField label="Empty weight (kg)" name="tare" weight={saved?.tare}/>
      <WeightField label="Carries up to (kg)" name="max_load" weight={saved?.max_load}/>
    </div>
    <Buttons/>
  </form>
}

view ServiceForm(id: Id, saved: Service?) {
  fn submit(service: Service) { save(:service(service)) }

  <form on.submit={submit(form)}>
    <NameField id={id} name={saved?.name else ""}/>
    <label>
      "Arrives" <input name="arrives" placeholder="3 to 5 days" value={saved?.arrives else ""}/>
    </label>
    <div class="fields">
      <WeightField label="Heaviest parcel (kg)" name="max_weight" weight={saved?.max_weight}/>
      <NumberField label="Longest side (cm)" name="max_length" value={saved?.max_length}/>
    </div>
    <label>
      "Bulk per kg (cm³)"
      <input name="divisor" inputmode="numeric" value={saved?.divisor else 5000}/>
      <small>
        "Carriers call this the volumetric divisor. At 5,000, a 50 × 40 × 25 cm box counts as 10 kg."
      </small>
    </label>
    <Buttons/>
  </form>
}

view PlaceForm(id: Id, saved: Destination?) {
  fn submit(destination: Destination) { save(:destination(destination)) }

  <form on.submit={submit(form)}>
    <NameField id={id} name={saved?.name else ""}/>
    <Buttons/>
  </form>
}

view NameField(id: Id, name: Str) {
  <input type="hidden" name="id" value={id}/>
  <label>"Name" <input name="name" autocomplete="off" value={name}/></label>
}

view SizeFields(size: Dimensions?) {
  <div class="fields">
    <NumberField label="Length (cm)" name="size.length" value={size?.length}/>
    <NumberField label="Width (cm)" name="size.width" value={size?.width}/>
    <NumberField label="Height (cm)" name="size.height" value={size?.height}/>
  </div>
}

// This only gives the field its first text. The form reads it by its name, at Save.
view WeightField(label: Str, weight: Kilograms?, ...input) {
  <NumberField label={label} value={weight.map(kg_figure)} .../>
}

// The form puts a field's message after its label, and the wrapper keeps the two in one column.
view NumberField(label: Str, ...input) {
  <div><label>{label}<input inputmode="decimal" .../></label></div>
}

view Buttons() {
  <footer>
    <button type="button" on.click={@editing = none}>"Cancel"</button>
    <button class="primary">"Save"</button>
  </footer>
}
