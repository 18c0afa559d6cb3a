// The parts that the forms for writing and editing a ticket share.
import unicode
import ./rules/rail { Refusal }
import ./rules/slip { Flaw }

pub fn grams_in(typed: Str) -> Int? { unicode.trim(typed).to_int() }

pub table Kind | flaw: Flaw {
  title        | :title
  order        | :order
  margin       | :margin
}

pub fn Kind.accepts(self, typed: Str) -> Bool {
  match self {
    :title => slip.is_title(unicode.trim(typed))
    :order => grams_in(typed) is some(grams) and slip.is_order(grams)
    :margin => grams_in(typed) is some(grams) and slip.is_margin(grams)
  }
}

// Nothing is marked as wrong until the form has been sent once.
pub view Field(label: Str, id: Str, kind: Kind, was_sent: Bool, edit typed: Text) {
  is_wrong = was_sent and not kind.accepts(@typed)

  <div class="field">
    <label for="slip-{id}">{label}</label>
    <div class="input">
      <input
        id="slip-{id}"
        inputmode={if kind == :title { "text" } else { "numeric" }}
        autocomplete="off"
        aria-invalid={is_wrong}
        aria-describedby="mistake-{id}"
        value={edit @typed}
      />
      if kind != :title { <span>"g"</span> }
    </div>
    <small id="mistake-{id}" class="danger">
      if is_wrong { {kind.flaw.rule} }
    </small>
  </div>
}

pub fn focus_first_mistake() {
  await next_draw()
  Window.focus_match("[aria-invalid=true]", 0)
}

pub view Refused(why: Refusal) {
  <p class="alert danger" role="alert" tabindex="-1" autofocus>{why.reason()}</p>
}
