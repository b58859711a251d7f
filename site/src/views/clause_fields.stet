// Draws the blanks of a clause's form.
import icons { Icon }
import text_search
import widgets/combobox { MultiSelect, Option }
import ../rules/blanks { Blanks, NameBlank }
import ../rules/catalog { Id }
import ../rules/clauses { Subject }
import ../rules/measures { FloatWeight, Price, Weight, as_float, as_weight }
import ../state
import ./controls { IconButton }

pub view ClauseFields(edit blanks: Blanks) {
  for (label, blank) in @blanks.kind.form() key blank {
    match blank {
      :products => <Picker label={label} subject={:product} names={edit @blanks.products}/>
      :others => <Picker label={label} subject={:product} names={edit @blanks.others}/>
      :services => <Picker label={label} subject={:service} names={edit @blanks.services}/>
      :places => <Picker label={label} subject={:destination} names={edit @blanks.places}/>
      :count => <label>{label}<input inputmode="numeric" value={edit @blanks.count}/></label>
      :limit => <label>{label}<WeightBlank label="Weight" weight={edit @blanks.limit}/></label>
      :amount => <label>{label}<MoneyBlank label="Amount" amount={edit @blanks.amount}/></label>
      :rows => <BandRows label={label} blanks={edit @blanks}/>
    }
  }
}

fn option_for(id: Id) -> Option { Option { value: "{id}", label: state.shop.name_of(id) } }

view Picker(label: Str, subject: Subject, edit names: NameBlank) {
  live options = state.shop.ids_of(subject).map(id => option_for(id))
  live found = @options.filter(option => text_search.contains(option.label, @names.typed))

  <div class="blank">
    <span aria-hidden="true">{label}</span>
    <MultiSelect
      aria-label={label}
      placeholder="Choose a {subject.name}…"
      chosen={@names.picked.map(id => option_for(id))}
      options={@found}
      no_options="There's no other {subject.name} like that in your catalog."
      on.search={@names.typed = value}
      on.change={@names.picked = value.filter_map(option => option.value.to_int())}
    />
  </div>
}

// The preview follows each digit, so this changes `weight` as she types. `typed` is a float only so
// that it's shown without trailing zeros.
view WeightBlank(label: Str, edit weight: Weight?) {
  var typed: FloatWeight? = @weight.map(as_float)

  <span class="input">
    <input
      aria-label={label}
      inputmode="decimal"
      value={edit @typed}
      on.input={@weight = if @typed is some(kilos) { as_weight(kilos) } else { none }}
    />
    <span>"kg"</span>
  </span>
}

view MoneyBlank(label: Str, edit amount: Price?) {
  <span class="input">
    <span>{state.shop.currency.sign}</span>
    <input aria-label={label} inputmode="decimal" value={edit @amount}/>
  </span>
}

view BandRows(label: Str, edit blanks: Blanks) {
  <div class="blank" role="group" aria-label="Weight bands">
    <span>{label}</span>
    for i, _row in @blanks.rows {
      <div class="band-row">
        "Up to"
        <WeightBlank label="Weight of band {i + 1}" weight={edit @blanks.rows[i].up_to}/>
        <span class="wide-only">"costs"</span>
        <MoneyBlank label="Price of band {i + 1}" amount={edit @blanks.rows[i].price}/>
        <IconButton
          icon={icons.x}
          label="Remove band {i + 1}"
          on.click={_ = @blanks.rows.remove(i)}
        />
      </div>
    }
    <button type="button" class="small ghost" on.click={@blanks.add_row()}>
      <Icon name={icons.plus}/>"Add a band"
    </button>
  </div>
}
