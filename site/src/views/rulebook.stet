// The shop's clauses, as sentences under three headings.
import icons { Icon }
import extra/sortable { Sortable }
import widgets/menus
import ../rules/blanks { Blanks, Kind }
import ../rules/catalog { Id }
import ../rules/clauses { Clause, Rule }
import ../rules/measures { kg }
import ../rules/sentences { Topic, pieces, sentence, separator, topic_of }
import ../state
import ./clause_editor { edit_clause, write_clause }
import ./controls { IconButton }
import ./overruled { Overruled }
import ./pictures { Swatch }

pub view Rulebook() {
  <section id="clauses" class="rulebook" aria-label="Clauses" tabindex="-1">
    <header>
      <h2>"Your clauses"</h2>
      if state.current is some(checkout) {
        <small class="legend muted">"Affects “{checkout.order.name}”"</small>
      }
    </header>
    <p class="lead muted">"Add one or switch one off, and the orders repack."</p>
    for topic in Topic.all { <Chapter topic={topic}/> }
  </section>
}

data Entry { key id: Id, text: Text, clause: Clause }

view Chapter(topic: Topic) {
  live entries = state.shop.clauses
    .filter(clause => topic_of(clause.rule) == topic)
    .map(clause => Entry { id: clause.id, text: sentence(state.shop, clause.rule), clause })

  <section class="chapter topic-{topic.name}">
    <header>
      <h3>"{topic.title} "<small class="muted">{topic.about}</small></h3>
      <AddMenu topic={topic}/>
    </header>
    if @entries.is_empty() {
      <p class="muted">{topic.when_empty}</p>
    } else if topic == :pricing {
      // Only prices depend on their order.
      <Sortable
        class="clauses"
        items={@entries}
        id={entry => entry.id}
        name={entry => entry.text}
        label="Pricing clauses"
        by_handle_only={true}
        on.move={state.make(:move_clause(value.id, value.before))}
      >
        view row(entry) { <ClauseCard clause={entry.clause} text={entry.text}/> }
      </Sortable>
    } else {
      <ul class="clauses">
        for entry in @entries {
          <li><ClauseCard clause={entry.clause} text={entry.text}/></li>
        }
      </ul>
    }
  </section>
}

view AddMenu(topic: Topic) {
  <menus.Menu class="small" aria-label="Add a {topic.name} clause">
    view label() { <Icon name={icons.plus}/>"Add" }
    for kind in Kind.all.filter(it => it.topic == topic) {
      <menus.MenuItem on.click={write_clause(Blanks { kind })}>{kind.title}</menus.MenuItem>
    }
  </menus.Menu>
}

view ClauseCard(clause: Clause, text: Str) {
  live is_shaping = state.shaping.has(clause.id)

  <div class="clause" class.shaping={@is_shaping} class.off={not clause.is_on}>
    <input
      type="checkbox"
      role="switch"
      aria-label="Use: {text}"
      checked={clause.is_on}
      on.change={state.make(:clause(Clause { ..clause, is_on: checked }))}
    />
    <Sentence rule={clause.rule}/>
    <div class="buttons">
      if @is_shaping { <span class="sr-only">"This shapes the order."</span> }
      <IconButton
        icon={icons.pencil}
        label="Edit: {text}"
        tip="Edit"
        on.click={edit_clause(clause)}
      />
      <IconButton
        icon={icons.trash_2}
        label="Remove: {text}"
        tip="Remove"
        on.click={state.remove(clause.id, "the clause")}
      />
    </div>
    if clause.rule is :rates(_, _, bands) {
      <div class="bands">
        for band in bands key band.up_to.units {
          <span><small>"to {kg(band.up_to)} "</small>{state.shop.money(band.price)}</span>
        }
      </div>
      <Overruled clause={clause}/>
    }
  </div>
}

view Sentence(rule: Rule) {
  <p class="sentence">
    for i, piece in pieces(state.shop, rule) key i {
      match piece {
        :words(text) => "{text}"
        :figure(text) => <strong>{text}</strong>
        :all_of(ids) => <TermList ids={ids} conjunction="and"/>
        :any_of(ids) => <TermList ids={ids} conjunction="or"/>
      }
    }
  </p>
}

// The products, services or destinations that a sentence names, as in "a, b and c".
view TermList(ids: [Id], conjunction: Str) {
  for i, id in ids key id {
    {separator(i, ids.size, conjunction)}
    if state.shop.products.first_where(it => it.id == id) is some(product) {
      <span class="term"><Swatch picture={product.picture}/>{product.name}</span>
    } else {
      is_service = state.shop.ids_of(:service).has(id)
      <span class={if is_service { "term carrier" } else { "term place" }}>
        {state.shop.name_of(id)}
      </span>
    }
  }
}
