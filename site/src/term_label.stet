// The only ways to put an option after its clause's title. share/words.stet says which to use.
import browser
import ../../share/clauses { Term }
import ../../share/words { single_spaced, without_newlines }

// A title that ends in Hebrew or Arabic would turn the option's figures round, so the option is
// laid out by itself, from left to right as in the list of clauses.
pub view TermLabel(term: Term) { "{term.title}: " <bdi dir="ltr">{term.wording}</bdi> }

// Unicode's marks for what that tag does.
const isolate_start = "\u{2066}"
const isolate_end = "\u{2069}"

pub fn plain_label(term: Term) -> Text {
  // An option's own line breaks could pass for a confirmation's paragraphs.
  wording = without_newlines(term.wording)
  if not "{term.title}{wording}".chars.any(may_run_right_to_left) {
    return "{term.title}: {wording}"
  }

  "{term.title}: {isolate_start}{wording}{isolate_end}"
}

// These are the blocks that Unicode sets aside for such scripts.
fn may_run_right_to_left(character: Char) -> Bool {
  character is '\u{590}'..='\u{8ff}' | '\u{fb1d}'..='\u{fdff}' | '\u{fe70}'..='\u{fefe}'
    | '\u{10800}'..='\u{10fff}' | '\u{1e800}'..='\u{1efff}'
}

pub fn copied_label(term: Term) -> Text {
  // An option's second line would pass for a clause of its own.
  "{single_spaced(term.title)}: {single_spaced(term.wording)}"
}

pub fn spoken_label(term: Term) -> Text { "{term.title}: {term.wording}" }

// For the `on.mount` of whatever shows a plain label that can be selected.
pub fn keep_marks_out_of_copies() {
  // A dialog doesn't let the event bubble.
  document.on_copy(event => copy_without_marks(event), capture: true)
}

fn copy_without_marks(copying: ClipboardEvent) {
  selected = document.get_selection()?.to_string() else return
  unmarked = selected.replace(isolate_start, "").replace(isolate_end, "")
  if unmarked != selected and copying.clipboard_data is some(clipboard) {
    clipboard.set_data("text/plain", unmarked)
    copying.prevent_default()
  }
}
