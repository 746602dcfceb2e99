// A field that holds as many characters as a name may have. The browser's own `maxlength` would
// count most emoji as two.
import browser
import ../rules/atlas

pub view NameField(typed: Str, on.retype: Text, ...input) {
  <input
    autocomplete="off"
    value={typed}
    on.input={
      field =
        browser.event_of(event.handle)?.target?.as<HTMLInputElement>() else panic("it's an input")
      on.retype(cut_to_fit(field))
    }
    ...
  />
}

// What was just put in ends at the caret, so that's where any excess is cut from.
fn cut_to_fit(field: HTMLInputElement) -> Text {
  text = field.value
  if text.char_count() <= atlas.longest_name { return text }
  caret = String.slice(text, 0, field.selection_end else panic("a text field has a caret")).size
  after = text[caret..].first_chars(atlas.longest_name)
  before = text[..caret].first_chars(atlas.longest_name - after.char_count())
  field.value = before + after
  field.set_selection_range(before.utf16_size(), before.utf16_size())
  field.value
}
