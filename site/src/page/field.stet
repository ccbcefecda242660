// The rule of the guest's field. A word goes into the soup once there's a space after it, or on
// Enter, but not while the text is too long, or is being composed or cut down.

pub const most_characters = 1000

// An edit, in the same terms for every browser. What an input method commits is an `insertion`, as
// a paste is, and until then it's a `composition`. An `unknown` edit has no text to go by, as a
// paste may not.
pub type Change = insertion(Text) | composition(Text) | deletion | unknown

// What's in the field. `composed` is the part of it that an input method has yet to commit.
pub type Draft { pub readonly text: Text = "", composed: Text = "" }

pub fn Draft.new() -> Draft { Draft {} }

pub fn Draft.is_too_long(self) -> Bool { @text.char_count() > most_characters }

// A text that's being cut down may reach the limit halfway through a word, which the soup would
// take for a slip. So nothing is sent by a deletion, or by a key that isn't a space.
fn Change.sends_words(self) -> Bool {
  match self {
    :insertion(text) => text.bytes.any(byte => byte.is_space())
    :unknown => true
    :composition(_) | :deletion => false
  }
}

// Takes the field's `text` after a change, and returns any of it that goes into the soup.
pub fn Draft.change_to(edit self, text: Str, change: Change) -> Text? {
  // All of the text is either sent or left in the field, and none of it is both.
  claim text == if result is some(sent) { "{sent} {@text}" } else { @text }

  (@text, @composed) = (text, if change is :composition(part) { part } else { "" })
  if @is_too_long() or not change.sends_words() { return none }
  (finished, some(rest)) = text.cut_last(' ') else return none
  @text = rest
  finished
}

// Enter sends it all. A keyboard that composes one word at a time may leave the last to be
// committed by Enter, but more words than that have to be committed first.
pub fn Draft.enter(edit self) -> Text? {
  claim if result is some(sent) { sent == old @text and @text == "" } else { @text == old @text }

  if @is_too_long() or @composed.words().list().size > 1 { return none }
  replace(edit self, Draft.new()).text
}

// What a browser's `input` event means. This is none if the draft has to be put back over it.
pub fn Change.of_input(event: TextEvent) -> Change? {
  match event.input_type {
    // An Undo that an extension asks for can't be prevented.
    _ if is_undo_or_redo(event) => none
    _ if event.is_composing => :composition(event.text)

    // A browser may report a commit again as an edit, whose text still has the words that went in.
    "insertCompositionText" => none
    kind if kind.starts_with("delete") => :deletion
    _ if event.text.is_empty() => :unknown
    else => :insertion(event.text)
  }
}

// These are refused, since the browser's history still has the words that were sent or taken back.
pub fn is_undo_or_redo(event: TextEvent) -> Bool { event.input_type.starts_with("history") }
