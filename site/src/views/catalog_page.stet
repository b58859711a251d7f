// The shop's products, boxes, services and destinations.
import fields { Fields }
import icons { Icon }
import extra/data_table { Column, actions_column, column }
import widgets/dialog
import ../rules/catalog { Id }
import ../rules/losses { losses }
import ../rules/measures { kg }
import ../state
import ./catalog_forms { Category, open_form }
import ./controls { IconButton }
import ./pictures { Swatch }

pub view CatalogPage() {
  <div class="sheet">
    <Products/>
    <Cartons/>
    <Services/>
    <Destinations/>
  </div>
}

view Products() {
  <Shelf
    category={:product}
    title="Products"
    about="Measure each one as it's wrapped for the box."
    rows={state.shop.products}
    label_of={it => (it.id, Text(it.name))}
    columns={[
      column("size", "Size", has_data: false),
      column("weight", "Weight"),
      column("price", "Price"),
    ]}
  >
    view detail(product, field) {
      match field {
        "size" => "{product.size.label()}"
        "weight" => "{kg(product.weight)}"
        "price" => "{state.shop.money(product.price)}"
        else => <span><Swatch picture={product.picture}/>" {product.name}"</span>
      }
    }
  </Shelf>
}

view Cartons() {
  <Shelf
    category={:carton}
    title="Boxes"
    about="Each parcel gets the smallest box that its contents stack into."
    rows={state.shop.cartons}
    label_of={it => (it.id, Text(it.name))}
    columns={[
      column("size", "Size", has_data: false),
      column("tare", "Empty weight"),
      column("max_load", "Carries up to"),
    ]}
  >
    view detail(carton, field) {
      match field {
        "size" => "{carton.size.label()}"
        "tare" => "{kg(carton.tare)}"
        "max_load" => "{kg(carton.max_load)}"
        else => "{carton.name}"
      }
    }
  </Shelf>
}

view Services() {
  <Shelf
    category={:service}
    title="Services"
    about="These are each carrier's own limits. Your clauses say where it goes and what it costs."
    rows={state.shop.services}
    label_of={it => (it.id, Text(it.name))}
    columns={[
      column("arrives", "Arrives"), column("max_weight", "Heaviest parcel"),
      column("max_length", "Longest side"), column("divisor", "Bulk per kg"),
    ]}
  >
    view detail(service, field) {
      match field {
        "arrives" => "{service.arrives}"
        "max_weight" => "{kg(service.max_weight)}"
        "max_length" => "{service.max_length} cm"
        "divisor" => "{service.divisor.with_commas()} cm³"
        else => "{service.name}"
      }
    }
  </Shelf>
}

view Destinations() {
  <Shelf
    category={:destination}
    title="Destinations"
    about="One can be as small as your street, or as large as the rest of the world."
    rows={state.shop.destinations}
    label_of={it => (it.id, Text(it.name))}
    columns={[]}
  >
    view detail(destination, _field) { "{destination.name}" }
  </Shelf>
}

// A table of one kind of thing. It has a column for the name, then `columns`, and then buttons.
view Shelf<T: Fields + Owned + Copy>(
  category: Category,
  title: Str,
  about: Str,
  rows: List<T>,
  label_of: fn(T) -> (Id, Text),
  columns: [Column],
  detail: view(T, Text),
) {
  live all_columns =
    [column("name", "Name", cell_class: "wrap")] + columns + [actions_column("Actions", width: 96)]
  live table = data_table.table(rows, row => "{label_of(row).0}", @all_columns, is_paged: false)

  <section class="panel stack" aria-label={title}>
    <header class="row">
      <hgroup><h2>{title}</h2><p>{about}</p></hgroup>
      <button class="end" on.click={open_form(category, state.new_id())}>
        <Icon name={icons.plus}/>"Add a {category.noun}"
      </button>
    </header>
    <data_table.Table table={@table} label={title} empty="There are none yet.">
      view cell(row, field) {
        (id, name) = label_of(row)
        if field == "actions" {
          <RowButtons category={category} id={id} name={name}/>
        } else {
          detail(row, field)
        }
      }
    </data_table.Table>
  </section>
}

view RowButtons(category: Category, id: Id, name: Str) {
  <span>
    <IconButton
      icon={icons.pencil}
      label="Edit {name}"
      tip="Edit"
      on.click={open_form(category, id)}
    />
    <IconButton
      icon={icons.trash_2}
      label="Remove {name}"
      tip="Remove"
      on.click={remove(id, name)}
    />
  </span>
}

// Asks first if clauses or orders would be affected, since those are out of sight here.
action remove(id: Id, name: Text) {
  skip if running

  if losses(state.shop, id) is some(detail) {
    is_sure =
      await dialog.confirm("Remove {name}?", detail: detail, accept: "Remove", is_destructive: true)
    if not is_sure { return }
  }

  state.remove(id, name)
}
