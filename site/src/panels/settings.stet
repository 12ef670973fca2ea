// The set-up's fields, each with the reason beside it if it's refused.
import icons { Icon }
import unicode
import ../rules/form { Field, Form, number_fields }
import ../rules/parts { Label }
import ../rules/setup { standard }

pub table label_of(field: Field) -> Text {
  :students   => "Students"
  :part(at)   => "Part {at + 1}"
  :group_size => "Group size"
  :seats      => "Seats per room"
  :assistants => "Assistants"
  :lecture    => "Lecture (minutes)"
  :exercise   => "Exercise (m:ss)"
}

pub view SettingsFields(form: Form, on.revise: Form) {
  <section id="settings" class="settings" tabindex="-1" aria-label="Set-up">
    <header>
      <h3>"Your set-up"</h3>
      <button type="button" class="small" on.click={on.revise(Form(standard))}>
        "Restore standard"
      </button>
    </header>
    <div class="fields">
      for at, field in number_fields key at {
        <div class="field">
          <label>
            {label_of(field)}
            <Entry form={form} field={field} on.revise={on.revise(value)}/>
          </label>
          <Problem form={form} field={field}/>
        </div>
      }
    </div>
    <header>
      <h3>"Parts"</h3>
      <button
        type="button"
        class="small"
        disabled={form.parts.size >= 6}
        on.click={
          added = form.fields().size
          on.revise(Form { ..form, parts: form.parts + [""] })
          Window.focus("setting-{added}")
        }
      >
        <Icon name={icons.plus}/>"Add a part"
      </button>
    </header>
    <div class="fields" tabindex="-1">
      for at, name in form.parts key at {
        <div class="field">
          <div class="part">
            <span class="token part-{at}" aria-hidden="true">{Label(unicode.trim(name)).mark}</span>
            <Entry form={form} field={:part(at)} on.revise={on.revise(value)}/>
            <button
              type="button"
              class="ghost icon small"
              aria-label="Remove part {at + 1}"
              disabled={form.parts.size <= 2}
              on.click={on.revise(Form { ..form, parts: form.parts[..at] + form.parts[at + 1..] })}
            >
              <Icon name={icons.x}/>
            </button>
          </div>
          <Problem form={form} field={:part(at)}/>
        </div>
      }
    </div>
  </section>
}

// Tells the fields apart in their elements' ids.
fn position(form: Form, field: Field) -> Size {
  form.fields().find(field) else panic("the form has this field")
}

view Entry(form: Form, field: Field, on.revise: Form) {
  <input
    id="setting-{position(form, field)}"
    aria-label={label_of(field)}
    aria-invalid={form.problem(field) is not none}
    aria-describedby="problem-{position(form, field)}"
    inputmode={if field is :part(_) | :exercise { "text" } else { "numeric" }}
    autocomplete="off"
    value={form.text(field)}
    on.input={on.revise(form.with_text(field, value))}
  />
}

view Problem(form: Form, field: Field) {
  if form.problem(field) is some(reason) {
    <small id="problem-{position(form, field)}" class="problem">{reason}</small>
  }
}
